// Runs the real main on a simulated machine. The tests here are of the command line and the exit
// code, and those in end_to_end/ share the helpers.
import server/scenarios { CommandResult, run_command }
import ./trees { make_tree }

pub fn with_world(tree: [Str], scene: fn()) {
  scenarios.run(main, autostart: false, () => {
    make_tree(tree)
    scene()
  })
}

pub fn refusal(message: Str) -> CommandResult {
  CommandResult { exit_code: 2, stderr: "heaviest-spot: {message}\n" }
}

// Returns the lines under a title in the report, without their indentation.
pub fn section(result: CommandResult, title: Str) -> List<Text> {
  (_, some(rest)) = result.stdout.cut_text("\n{title}\n") else return []
  rest.cut_text("\n\n").0.lines().map(line => "{line.trim()}")
}

pub fn listed_problems(result: CommandResult) -> List<Text> {
  section(result, "Couldn't be measured").map(line => "{line.cut_text(": broken link").0}")
}

// Returns the section that `cut_options` add, having checked that they change nothing else.
pub fn areas_section(options: Str, cut_options: Str) -> Text {
  plain = run_command("w {options}")
  result = run_command("w {options} {cut_options}")
  expect result.exit_code == 1 and plain.exit_code == 1 and result.stderr == ""

  (before, some(rest)) = result.stdout.cut_text("Areas over budget") else panic("no section")
  (added, some(after)) = rest.cut_text("\n\n") else panic("no blank line")
  expect "{before}{after}" == plain.stdout
  expect after.starts_with("Couldn't be measured\n") or after.starts_with("Spots: ")
  expect not before.contains("Couldn't be measured")
  "Areas over budget{added}"
}

pub const legend = """
  within budget:  . up to 20%   : 40%   - 60%   = 80%   + 100%
  over budget:    # up to 125%  @ more  ! over, and something couldn't be measured
  unverified:     ? something couldn't be measured
  """

pub const street: List<Str> = [
  "w/shared/tree 300",
  "w/0_0/tree -> ../shared/tree",
  "w/1_0/tree -> ../shared/tree",
  "w/1_0/hut 100",
  "w/2_0/",
  "w/3_0/castle 700",
  "w/4_0/",
]

test "one byte decides the exit code" with scenarios {
  with_world(street, () => {
    expect run_command("w -r 1 -b 1100").exit_code == 0
    expect run_command("w -r 1 -b 1099").exit_code == 1
  })
}

test "a world that can't be surveyed is refused" with scenarios {
  with_world(["empty/", "twice/0_0/", "twice/00_0/", "far/9999999999_0/"], () => {
    expect run_command("gone -r 1 -b 1") == refusal("gone: no such file or folder")
    expect run_command("empty -r 1 -b 1")
      == refusal("empty: no folder is named as a square, like 3_-4")
    expect run_command("twice -r 1 -b 1") == refusal("00_0 and 0_0 name the same square")
    expect run_command("far -r 1 -b 1")
      == refusal("9999999999_0: a coordinate has to fit in 32 bits")
  })
}

test "a world is refused for what its names say, even if it has assets" with scenarios {
  tree: List<Str> = [
    "twice/1_2/a 1",
    "twice/01_2/b 1",
    "typo/shared/oak 5",
    "typo/3-4/typo 5",
    "far/0_0/a 1",
    "far/2147483648_0/b 1",
  ]
  with_world(tree, () => {
    expect run_command("twice -r 1 -b 100") == refusal("01_2 and 1_2 name the same square")
    expect run_command("typo -r 1 -b 100")
      == refusal("typo: no folder is named as a square, like 3_-4")
    expect run_command("far -r 1 -b 100")
      == refusal("2147483648_0: a coordinate has to fit in 32 bits")
  })
}

test "a bad option is refused" with scenarios {
  options = each(
    "-r 1",
    "-b 1",
    "-r -1 -b 1",
    "-r 1 -b lots",
    "-r 1 -b 1 --shape star",
    "-r 1 -b 1 --cuts -1",
  )
  with_world(street, () => {
    result = run_command("w {options}")
    expect result.exit_code == 2 and result.stdout == ""
  })
}
