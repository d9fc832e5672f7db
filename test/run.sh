#!/bin/sh
# Runs the built program, $PROGRAM, on what only a real file system has. It starts in an empty folder.
set -eu

# Surveys with the given arguments, saves the report in the file out, and checks the exit code.
survey() {
  expected_code=$1
  shift
  code=0
  "$PROGRAM" "$@" > out 2> err || code=$?
  if [ "$code" != "$expected_code" ]; then
    echo "$*: expected exit code $expected_code, but got $code: $(cat out err)"
    exit 1
  fi
}

expect_text() {
  grep -qF -- "$1" out || { echo "expected '$1', but got: $(cat out)"; exit 1; }
}

# A sparse file counts at its full length, and once, through any kind of link.
mkdir -p shared w/0_0 w/1_0 w/2_0
truncate -s 8G shared/terrain
ln -s ../../shared/terrain w/0_0/relative
ln -s "$PWD/shared" w/1_0/folder
ln shared/terrain w/2_0/hard
survey 0 w -r 1 -b 8G
expect_text '3 squares, 1 distinct asset, 8.0 GiB'
survey 1 w -r 1 -b 8589934591
expect_text '3 over budget'

# The world itself may be a link, and links between folders may form a cycle.
ln -s w linked
ln -s . w/0_0/self
survey 0 linked/ -r 1 -b 8G

# Names needn't be UTF-8.
odd=$(printf 'odd\377\033\nname')
mkdir "$odd"
printf x > "$odd/$odd"
ln -s "../../$odd" "w/0_0/$odd"
survey 1 w -r 0 -b 8G
expect_text '1 over budget, 0 unverified, 2 within'
rm "w/0_0/$odd"

# Nothing that can't be measured passes, and a pipe doesn't stall the survey.
for make in 'ln -s gone' 'ln -s bad' 'ln -s /dev/zero' mkfifo; do
  $make w/0_0/bad
  survey 1 w -r 1 -b 1T
  expect_text '0 over budget, 2 unverified, 1 within'
  rm w/0_0/bad
done

# A report that's lost isn't a pass.
code=0
"$PROGRAM" w -r 1 -b 8G > /dev/full 2> err || code=$?
[ "$code" = 3 ]
