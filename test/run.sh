#!/bin/sh
# Runs the built program, $PROGRAM, on what only a real file system has. It starts in an empty folder.
set -eu

# Surveys with the given arguments, saves the report in the file out, and checks the exit code.
survey() {
  expected_code=$1
  shift
  code=0
  "$PROGRAM" "$@" > out 2> err || code=$?
  if [ "$code" != "$expected_code" ]; then
    echo "$*: expected exit code $expected_code, but got $code: $(cat out err)"
    exit 1
  fi
}

expect_text() {
  grep -qF -- "$1" out || { echo "expected '$1', but got: $(cat out)"; exit 1; }
}

# A sparse file counts at its full length, and once, through any kind of link.
mkdir -p shared w/0_0 w/1_0 w/2_0
truncate -s 8G shared/terrain
ln -s ../../shared/terrain w/0_0/relative
ln -s "$PWD/shared" w/1_0/folder
ln shared/terrain w/2_0/hard
survey 0 w -r 1 -b 8G
expect_text '3 squares, 1 distinct asset, 8.0 GiB'
survey 1 w -r 1 -b 8589934591
expect_text '3 over budget'

# A length doesn't have to fit in 32 bits, or even in 40.
mkdir -p huge/0_0
truncate -s $(((1 << 41) + 1)) huge/0_0/terrain
survey 1 huge -r 0 -b 2T
expect_text '(2,199,023,255,553 bytes), over budget by 1 B'

# The world itself may be a link, and links between folders may form a cycle.
ln -s w linked
ln -s . w/0_0/self
survey 0 linked/ -r 1 -b 8G

# Names needn't be UTF-8.
odd=$(printf 'odd\377\033\nname')
mkdir "$odd"
printf x > "$odd/$odd"
ln -s "../../$odd" "w/0_0/$odd"
survey 1 w -r 0 -b 8G
expect_text '1 over budget, 0 unverified, 2 within'
survey 1 w -r 0 -b 8G --cuts 1 --keep "../$odd/$odd"
expect_text 'cut 8.0 GiB'
survey 0 w -r 0 -b 8G --ignore "$(printf '*\377*')"
survey 1 w -r 0 -b 8G --ignore "$(printf '*\376*')"
rm "w/0_0/$odd"

# Nothing that can't be measured passes, and a pipe doesn't stall the survey.
for make in 'ln -s gone' 'ln -s bad' 'ln -s /dev/zero' mkfifo; do
  $make w/0_0/bad
  survey 1 w -r 1 -b 1T
  expect_text '0 over budget, 2 unverified, 1 within'
  survey 1 w -r 1 -b 1T --ignore bad
  expect_text '0 over budget, 2 unverified, 1 within'
  rm w/0_0/bad
done

# A folder of 20,000 files, at the end of a chain of 300 links, is counted in full.
mkdir -p big/0_0 big/p300
ln -s ../p0 big/0_0/next
for i in $(seq 0 299); do
  mkdir "big/p$i"
  ln -s "../p$((i + 1))" "big/p$i/next"
done
(cd big/p300 && truncate -s 1 $(seq 20000))
survey 0 big -r 0 -b 20000
expect_text '0_0: 19.5 KiB (20,000 bytes), within budget by 0 B'

# Many stars don't make a long name slow to match.
mkdir -p stars/0_0
truncate -s 1 "stars/0_0/$(printf '%0255d' 0)"
survey 1 stars -r 0 -b 0 --ignore "$(printf '*0%.0s' $(seq 100))*1*"
survey 0 stars -r 0 -b 0 --ignore "$(printf '*0%.0s' $(seq 255))"

# A path that's too long for the system can't be measured.
long=$(printf '%0250d' 0)
mkdir -p "deep/0_0/$(for i in $(seq 17); do printf '%s/' "$long"; done)"
survey 1 deep -r 0 -b 1T
expect_text 'the path is too long'
expect_text '0 over budget, 1 unverified, 0 within'
survey 2 deep -r 0 -b 1T --cuts 1 --keep 0_0
rm -r deep

# Neither the survey nor planning cuts changes anything, or fills in a sparse file.
describe() { ls -lRAis --time=ctime --time-style=full-iso w shared; }
ln -s gone w/0_0/bad
before=$(describe)
survey 1 w -r 1 -b 1T
survey 1 w -r 1 -b 1G --cuts 5 --keep /dev/null
expect_text 'cut 8.0 GiB'
survey 1 w -r 1 -b 1G --cuts 5 --keep "$PWD/shared"
expect_text 'kept assets alone are over budget at 0_0, 1_0, 2_0'
[ "$(describe)" = "$before" ] || { echo "the survey changed the world"; exit 1; }
rm w/0_0/bad

# A report that's lost isn't a pass.
code=0
"$PROGRAM" w -r 1 -b 8G > /dev/full 2> err || code=$?
[ "$code" = 3 ]
