// These tests run the real main on a simulated machine.
import file_details
import sim
import server/scenarios { CommandResult, run_command }
import ./trees { finish_saving, make_tree, save, start_saving }

fn with_world(tree: [Str], scene: fn()) {
  scenarios.run(main, autostart: false, () => {
    make_tree(tree)
    scene()
  })
}

fn refusal(message: Str) -> CommandResult {
  CommandResult { exit_code: 2, stderr: "heaviest-spot: {message}\n" }
}

// Returns the lines under a title in the report, without their indentation.
fn section(result: CommandResult, title: Str) -> List<Text> {
  (_, some(rest)) = result.stdout.cut_text("\n{title}\n") else return []
  rest.cut_text("\n\n").0.lines().map(line => "{line.trim()}")
}

const legend = """
  within budget:  . up to 20%   : 40%   - 60%   = 80%   + 100%
  over budget:    # up to 125%  @ more  ! over, and something couldn't be measured
  unverified:     ? something couldn't be measured
  """

const street: List<Str> = [
  "w/shared/tree 300",
  "w/0_0/tree -> ../shared/tree",
  "w/1_0/tree -> ../shared/tree",
  "w/1_0/hut 100",
  "w/2_0/",
  "w/3_0/castle 700",
  "w/4_0/",
]

test "the report on a small world" with scenarios {
  with_world(street, () => {
    result = run_command("w --radius 1 --budget 750 --top 3 --assets 2")
    expect result.exit_code == 1 and result.stderr == ""
    expect result.stdout == """
      World:   5 squares, 3 distinct assets, 1.1 KiB
      Radius:  1 (square)
      Budget:  750 B
      Folders that aren't squares: shared

         0 1 2 3 4

      0  - - @ + +

      {legend}

      Heaviest spots
        2_0: 1.1 KiB (1,100 bytes), over budget by 350 B
               700 B  64%  3_0/castle
               300 B  27%  shared/tree
               100 B   9%  (1 more)
        3_0: 700 B, within budget by 50 B
               700 B 100%  3_0/castle
        4_0: 700 B, within budget by 50 B
               700 B 100%  3_0/castle

      Worst crossings
        1_0 -> 2_0: 700 B to load
               700 B 100%  3_0/castle
        3_0 -> 2_0: 400 B to load
               300 B  75%  shared/tree
               100 B  25%  1_0/hut

      Spots: 1 over budget, 0 unverified, 4 within budget

      """
  })
}

test "one byte decides the exit code" with scenarios {
  with_world(street, () => {
    expect run_command("w -r 1 -b 1100").exit_code == 0
    expect run_command("w -r 1 -b 1099").exit_code == 1
  })
}

test "a broken link fails the spots that load it, whatever the budget" with scenarios {
  with_world(street + ["w/0_0/bad -> gone"], () => {
    result = run_command("w -r 1 -b 1G")
    expect result.exit_code == 1
    expect result.stdout.contains("\n0  ? ? . . .\n")
    expect result.stdout.ends_with("Spots: 0 over budget, 2 unverified, 3 within budget\n")
  })
}

test "the lists say what rests on a broken link" with scenarios {
  with_world(street + ["w/1_0/bad -> gone"], () => {
    report = run_command("w -r 1 -b 750 --assets 0").stdout
    expect report.ends_with("""
      Heaviest spots
        2_0: 1.1 KiB (1,100 bytes), over budget by at least 350 B
        3_0: 700 B, within budget by 50 B
        4_0: 700 B, within budget by 50 B
        0_0: 400 B, unverified
        1_0: 400 B, unverified

      Worst crossings
        1_0 -> 2_0: 700 B to load, unverified
        3_0 -> 2_0: 400 B to load, unverified

      Couldn't be measured
        1_0/bad: broken link to gone: no such file or folder

      Spots: 1 over budget, 2 unverified, 2 within budget

      """)
  })
}

test "a world of empty files has nothing to blame" with scenarios {
  with_world(["w/0_0/a 0", "w/0_1/"], () => {
    result = run_command("w -r 0 -b 0")
    expect result.exit_code == 0
    expect result.stdout.contains("  0_0: 0 B, within budget by 0 B\n  0_1: 0 B")
    expect not result.stdout.contains("Worst crossings")
  })
}

test "a name can't send escape codes to the terminal" with scenarios {
  with_world(["w/0_0/a\u{1b}b 5", "w/0_0/c -> \u{1b}", "w/\u{1b}/"], () => {
    report = run_command("w -r 0 -b 9").stdout
    expect report.contains("0_0/a\u{fffd}b") and not report.contains("\u{1b}")
  })
}

test "a circle leaves out the corners" with scenarios {
  with_world(["w/0_0/a 1024", "w/1_1/b 1024"], () => {
    expect run_command("w -r 1 -b 1K").exit_code == 1
    expect run_command("w -r 1 -b 1K --shape circle").exit_code == 0
  })
}

test "a circle of radius 1 loads just the squares that share a side" with scenarios {
  tree: List<Str> = ["w/0_0/hut 10", "w/1_0/inn 20", "w/0_1/mill 30", "w/1_1/keep 40"]
  with_world(tree, () => {
    result = run_command("w --radius 1 --budget 75 --shape circle --top 2")
    expect result.exit_code == 1 and result.stderr == ""
    expect result.stdout == """
      World:   4 squares, 4 distinct assets, 100 B
      Radius:  1 (circle)
      Budget:  75 B

         0 1

      0  = +
      1  # #

      {legend}

      Heaviest spots
        1_1: 90 B, over budget by 15 B
                40 B  44%  1_1/keep
                30 B  33%  0_1/mill
                20 B  22%  1_0/inn
        0_1: 80 B, over budget by 5 B
                40 B  50%  1_1/keep
                30 B  38%  0_1/mill
                10 B  12%  0_0/hut

      Worst crossings
        0_0 -> 1_0: 40 B to load
                40 B 100%  1_1/keep
        0_0 -> 0_1: 40 B to load
                40 B 100%  1_1/keep

      Spots: 2 over budget, 0 unverified, 2 within budget

      """
  })
}

test "a budget may have a fraction, and the assets that aren't named are summed up" with scenarios {
  tree: List<Str> = [
    "w/0_0/wall 768", "w/0_0/b/door 256", "w/0_0/a 256", "w/0_0/.hidden 128", "w/0_0/z 128",
  ]
  with_world(tree, () => {
    result = run_command("w -r 0 -b 1.5K")
    expect result.exit_code == 0 and result.stderr == ""
    expect result.stdout == """
      World:   1 square, 5 distinct assets, 1.5 KiB
      Radius:  0 (square)
      Budget:  1.5 KiB (1,536 bytes)

         0

      0  +

      {legend}

      Heaviest spots
        0_0: 1.5 KiB (1,536 bytes), within budget by 0 B
               768 B  50%  0_0/wall
               256 B  17%  0_0/a
               256 B  17%  0_0/b/door
               256 B  17%  (2 more)

      Spots: 0 over budget, 0 unverified, 1 within budget

      """
  })
}

test "coordinates may be negative or have leading zeros, and a gap is drawn as a tilde"
    with scenarios {
  tree: List<Str> = [
    "w/-1_0/pier 15", "w/00_00/town 45", "w/012_3/isle 130", "w/3-4/typo 500", "w/notes.txt 9",
  ]
  with_world(tree, () => {
    result = run_command("w --radius 1 --budget 100 --top 3 --assets 1")
    expect result.exit_code == 1 and result.stderr == ""
    expect result.stdout == """
      World:   3 squares, 3 distinct assets, 190 B
      Radius:  1 (square)
      Budget:  100 B
      Folders that aren't squares: 3-4

         -     1
         1 0 ~ 2

      0  - -
      ~
      3        @

      {legend}

      Heaviest spots
        12_3: 130 B, over budget by 30 B
               130 B 100%  012_3/isle
        -1_0: 60 B, within budget by 40 B
                45 B  75%  00_00/town
                15 B  25%  (1 more)
        0_0: 60 B, within budget by 40 B
                45 B  75%  00_00/town
                15 B  25%  (1 more)

      Spots: 1 over budget, 0 unverified, 2 within budget

      """
  })
}

test "a crossing from a square that isn't a folder is unverified" with scenarios {
  tree: List<Str> = ["w/1_0/a 25", "w/0_1/a 25", "w/1_1/a 0", "w/2_1/a 25", "w/1_2/a 25", "w/2_2 3"]
  with_world(tree, () => {
    result = run_command("w --radius 0 --budget 50 --top 9 --assets 0")
    expect result.exit_code == 1 and result.stderr == ""
    expect result.stdout == """
      World:   6 squares, 5 distinct assets, 100 B
      Radius:  0 (square)
      Budget:  50 B

         0 1 2

      0    -
      1  - . -
      2    - ?

      {legend}

      Heaviest spots
        1_0: 25 B, within budget by 25 B
        0_1: 25 B, within budget by 25 B
        2_1: 25 B, within budget by 25 B
        1_2: 25 B, within budget by 25 B
        1_1: 0 B, within budget by 50 B
        2_2: 0 B, unverified

      Worst crossings
        1_1 -> 0_1: 25 B to load
        1_1 -> 2_1: 25 B to load
        1_1 -> 1_0: 25 B to load
        1_1 -> 1_2: 25 B to load
        2_2 -> 1_2: 25 B to load, unverified
        2_2 -> 2_1: 25 B to load, unverified

      Couldn't be measured
        2_2: a square has to be a folder

      Spots: 0 over budget, 1 unverified, 5 within budget

      """
  })
}

test "a world that can't be surveyed is refused" with scenarios {
  with_world(["empty/", "twice/0_0/", "twice/00_0/", "far/9999999999_0/"], () => {
    expect run_command("gone -r 1 -b 1") == refusal("gone: no such file or folder")
    expect run_command("empty -r 1 -b 1")
      == refusal("empty: no folder is named as a square, like 3_-4")
    expect run_command("twice -r 1 -b 1") == refusal("00_0 and 0_0 name the same square")
    expect run_command("far -r 1 -b 1")
      == refusal("9999999999_0: a coordinate has to fit in 32 bits")
  })
}

test "a world is refused for what its names say, even if it has assets" with scenarios {
  tree: List<Str> = [
    "twice/1_2/a 1",
    "twice/01_2/b 1",
    "typo/shared/oak 5",
    "typo/3-4/typo 5",
    "far/0_0/a 1",
    "far/2147483648_0/b 1",
  ]
  with_world(tree, () => {
    expect run_command("twice -r 1 -b 100") == refusal("01_2 and 1_2 name the same square")
    expect run_command("typo -r 1 -b 100")
      == refusal("typo: no folder is named as a square, like 3_-4")
    expect run_command("far -r 1 -b 100")
      == refusal("2147483648_0: a coordinate has to fit in 32 bits")
  })
}

test "a bad option is refused" with scenarios {
  options = each(
    "-r 1",
    "-b 1",
    "-r -1 -b 1",
    "-r 1 -b lots",
    "-r 1 -b 1 --shape star",
    "-r 1 -b 1 --cuts -1",
  )
  with_world(street, () => {
    result = run_command("w {options}")
    expect result.exit_code == 2 and result.stdout == ""
  })
}

test "equal spots go row by row, and equal assets by path" with scenarios {
  tree: List<Str> = [
    "w/0_1/z 5",
    "w/0_1/deep/a 5",
    "w/1_0/link -> ../0_1",
    "w/-1_10/link -> ../0_1",
    "w/0_2/link -> ../0_1",
  ]
  with_world(tree, () => {
    expect section(run_command("w -r 0 -b 10 --top 3 --assets 1"), "Heaviest spots") == [
      "1_0: 10 B, within budget by 0 B",
      "5 B  50%  0_1/deep/a",
      "5 B  50%  (1 more)",
      "0_1: 10 B, within budget by 0 B",
      "5 B  50%  0_1/deep/a",
      "5 B  50%  (1 more)",
      "0_2: 10 B, within budget by 0 B",
      "5 B  50%  0_1/deep/a",
      "5 B  50%  (1 more)",
    ]
  })
}

test "equal crossings go row by row, and then left, right, up and down" with scenarios {
  with_world(["w/1_0/a 5", "w/0_1/a 5", "w/1_1/a 5", "w/2_1/a 5", "w/1_2/a 5"], () => {
    expect section(run_command("w -r 0 -b 5 --top 7 --assets 0"), "Worst crossings") == [
      "1_0 -> 1_1: 5 B to load",
      "0_1 -> 1_1: 5 B to load",
      "1_1 -> 0_1: 5 B to load",
      "1_1 -> 2_1: 5 B to load",
      "1_1 -> 1_0: 5 B to load",
      "1_1 -> 1_2: 5 B to load",
      "2_1 -> 1_1: 5 B to load",
    ]
  })
}

test "everything that couldn't be measured is listed, in order of path" with scenarios {
  tree: List<Str> = [
    "w/0_0/c -> gone",
    "w/0_0/b/inner -> gone",
    "w/0_0/a -> lost",
    "w/0_0/pack -> ../pack",
    "w/0_1/pack -> ../pack",
    "w/pack/bad -> gone",
    "w/0_2 5",
  ]
  with_world(tree, () => {
    expect section(run_command("w -r 0 -b 9 --top 1 --assets 1"), "Couldn't be measured") == [
      "0_0/a: broken link to lost: no such file or folder",
      "0_0/b/inner: broken link to gone: no such file or folder",
      "0_0/c: broken link to gone: no such file or folder",
      "0_2: a square has to be a folder",
      "pack/bad: broken link to gone: no such file or folder",
    ]
  })
}

test "a broken square is listed once, even if another square links to the world" with scenarios {
  with_world(["w/0_0/up -> ..", "w/9_9 -> gone"], () => {
    expect section(run_command("w -r 0 -b 9"), "Couldn't be measured")
      == ["9_9: broken link to gone: no such file or folder"]
  })
}

test "five spots and three assets are listed unless more are asked for" with scenarios {
  tree: List<Str> = ["w/0_0/a 4", "w/0_0/b 3", "w/0_0/c 2", "w/0_0/d 1"]
  with_world(tree + ["w/1_0/", "w/2_0/", "w/3_0/", "w/4_0/", "w/5_0/"], () => {
    expect section(run_command("w -r 0 -b 10"), "Heaviest spots") == [
      "0_0: 10 B, within budget by 0 B",
      "4 B  40%  0_0/a",
      "3 B  30%  0_0/b",
      "2 B  20%  0_0/c",
      "1 B  10%  (1 more)",
      "1_0: 0 B, within budget by 10 B",
      "2_0: 0 B, within budget by 10 B",
      "3_0: 0 B, within budget by 10 B",
      "4_0: 0 B, within budget by 10 B",
    ]
  })
}

test "the heading gives the options, and every folder that isn't a square" with scenarios {
  with_world(["w/0_0/", "w/0-1 -> 0_0", "w/shared/"], () => {
    expect run_command("w -r 2 -b 1.5K --shape circle").stdout.lines()[..4] == [
      "World:   1 square, 0 distinct assets, 0 B",
      "Radius:  2 (circle)",
      "Budget:  1.5 KiB (1,536 bytes)",
      "Folders that aren't squares: 0-1, shared",
    ]
  })
}

// Ways in which a build might publish v2 while the world is being surveyed.
type Update = repoint_link | swap_folders | repoint_world

fn repoint(link: Path, target: Path) {
  io.remove(link)
  file_details.make_symlink(target, link)
}

fn publish(update: Update) {
  match update {
    :repoint_link => repoint("one/current", "v2")
    :swap_folders => {
      io.rename("one/v1", "one/retired")
      io.rename("one/v2", "one/v1")
      repoint("one/stable", "retired")
    }
    :repoint_world => repoint("w", "two")
  }
}

// Before and after each update, some square loads an asset that's over the budget.
const worlds_being_published: List<Str> = [
  "w -> one",
  "one/v1/big 50",
  "one/v2/small 1",
  "one/current -> v1",
  "one/stable -> v1",
  "one/0_0/",
  "one/1_1/pack -> ../current",
  "one/9_9/deep/down/pack -> ../../../stable",
  "two/0_0/big 50",
]

test "switching two folders at any moment can't pass a world that's over budget" with scenarios {
  update = each(Update.all)
  operation = each(1..=70)
  with_world(worlds_being_published, () => {
    (result, published) = sim.pause_at_file_operation(
      operation,
      1s,
      () => run_command("w -r 0 -b 10"),
      _ => publish(update),
    )

    expect result.exit_code == 1
    if operation == 70 { expect published is none }  // So no moment was left out.
  })
}

test "a broken link comes before one whose path continues its own" with scenarios {
  with_world(["w/0_0/rock -> gone", "w/0_0/rock.lod -> gone", "w/0_0/rock2 -> gone"], () => {
    expect listed_problems(run_command("w -r 0 -b 9")) == ["0_0/rock", "0_0/rock.lod", "0_0/rock2"]
  })
}

fn listed_problems(result: CommandResult) -> List<Text> {
  section(result, "Couldn't be measured").map(line => "{line.cut_text(": broken link").0}")
}

// Returns the section that `cut_options` add, having checked that they change nothing else.
fn areas_section(options: Str, cut_options: Str) -> Text {
  plain = run_command("w {options}")
  result = run_command("w {options} {cut_options}")
  expect result.exit_code == 1 and plain.exit_code == 1 and result.stderr == ""

  (before, some(rest)) = result.stdout.cut_text("Areas over budget") else panic("no section")
  (added, some(after)) = rest.cut_text("\n\n") else panic("no blank line")
  expect "{before}{after}" == plain.stdout
  expect after.starts_with("Couldn't be measured\n") or after.starts_with("Spots: ")
  expect not before.contains("Couldn't be measured")
  "Areas over budget{added}"
}

test "the cut is the shortest that's enough, or else the longest" with scenarios {
  tree: List<Str> = [
    "w/0_0/barn 70", "w/0_0/cart 45", "w/0_0/dog 15", "w/0_0/cat 15", "w/0_0/egg 0",
    "w/1_0/grass 10", "w/2_0/keep 90", "w/2_0/moat 60", "w/2_0/gate 50", "w/2_0/flag 25",
    "w/2_0/well 20",
  ]
  with_world(tree, () => {
    expect areas_section("-r 0 -b 130 --top 2", "--cuts 5") == """
      Areas over budget: 2
        2_0: heaviest 2_0, 245 B
          cut 90 B: 2_0/keep, used by 2_0
          cut 25 B: 2_0/flag, used by 2_0
          after: 0 over budget, 0 unverified, 1 within budget; heaviest 2_0, 130 B
        0_0: heaviest 0_0, 145 B
          cut 15 B: 0_0/cat, used by 0_0
          after: 0 over budget, 0 unverified, 1 within budget; heaviest 0_0, 130 B
        World after all cuts: 0 over budget, 0 unverified, 3 within budget
      """
  })
}

test "an area needs no cuts if an earlier one's were enough" with scenarios {
  tree: List<Str> = [
    "w/0_0/mill 60", "w/1_0/field 0", "w/2_0/field 0", "w/3_0/tower 50", "w/4_0/field 0",
    "w/5_0/field 0", "w/6_0/inn 55",
  ]
  with_world(tree, () => {
    expect areas_section("-r 2 -b 100 --top 2", "--cuts 3") == """
      Areas over budget: 2
        1_0, 2_0: heaviest 1_0, 110 B
          cut 50 B: 3_0/tower, used by 3_0
          after: 0 over budget, 0 unverified, 2 within budget; heaviest 1_0, 60 B
        4_0, 5_0: heaviest 4_0, 105 B
          after: 0 over budget, 0 unverified, 2 within budget; heaviest 4_0, 55 B
        World after all cuts: 0 over budget, 0 unverified, 7 within budget
      """
  })
}

test "an area gets N cuts at most, and every area is counted" with scenarios {
  tree: List<Str> = [
    "w/0_0/a 50", "w/0_0/b 40", "w/0_0/c 30", "w/1_0/a 70", "w/3_0/a 65", "w/4_0/a 5",
  ]
  with_world(tree, () => {
    expect areas_section("-r 0 -b 60 --top 1", "--cuts 1") == """
      Areas over budget: 2
        0_0, 1_0: heaviest 0_0, 120 B
          cut 50 B: 0_0/a, used by 0_0
          after: 2 over budget, 0 unverified, 0 within budget; heaviest 0_0, 70 B
        World after all cuts: 3 over budget, 0 unverified, 1 within budget
      """
  })
}

test "cuts don't mend what couldn't be measured" with scenarios {
  tree: List<Str> = ["w/0_0/rock 20", "w/1_0/ship 90", "w/1_0/pier 30", "w/2_0/sand 5", "w/3_0 0"]
  with_world(tree, () => {
    expect areas_section("-r 1 -b 100 --top 1", "--cuts 2") == """
      Areas over budget: 1
        0_0, 1_0, 2_0: heaviest 1_0, 145 B
          cut 90 B: 1_0/ship, used by 1_0
          after: 0 over budget, 1 unverified, 2 within budget; heaviest 1_0, 55 B
        World after all cuts: 0 over budget, 2 unverified, 2 within budget
      """
  })
}

test "areas are listed without any cuts" with scenarios {
  tree: List<Str> = [
    "w/-1_-1/a 1100", "w/0_-1/a 1536", "w/-1_0/a 1536", "w/-1_1/a 1030", "w/0_1/a 1025",
    "w/1_2/a 1200", "w/1_1/a 1024",
  ]
  with_world(tree, () => {
    expect areas_section("-r 0 -b 1024 --top 2", "--cuts 0") == """
      Areas over budget: 2
        5 squares in -1_-1..0_1: heaviest 0_-1, 1.5 KiB (1,536 bytes)
          after: 5 over budget, 0 unverified, 0 within budget; heaviest 0_-1, 1.5 KiB (1,536 bytes)
        1_2: heaviest 1_2, 1.2 KiB (1,200 bytes)
          after: 1 over budget, 0 unverified, 0 within budget; heaviest 1_2, 1.2 KiB (1,200 bytes)
        World after all cuts: 6 over budget, 0 unverified, 1 within budget
      """
  })
}

test "there's no section of areas if no spot is over budget" with scenarios {
  with_world(street + each([], ["w/0_0/bad -> gone"]), () => {
    expect run_command("w -r 1 -b 1100 --cuts 3") == run_command("w -r 1 -b 1100")
  })
}

test "areas are counted even if none is listed" with scenarios {
  with_world(street, () => {
    expect areas_section("-r 1 -b 750 --top 0", "--cuts 3") == """
      Areas over budget: 1
        World after all cuts: 1 over budget, 0 unverified, 4 within budget
      """
  })
}

test "a cut is for every square that reaches the asset, by any name" with scenarios {
  tree: List<Str> = [
    "w/shared/oak 50",
    "w/0_0/hut 60",
    "w/0_0/oak -> ../shared/oak",
    "w/2_0/pack -> ../shared",
    "w/7_3/tree = w/shared/oak",
    "w/7_3/barn 55",
    "w/-9_3/far -> ../2_0",
  ]
  with_world(tree, () => {
    expect areas_section("-r 0 -b 100 --top 1", "--cuts 3") == """
      Areas over budget: 2
        0_0: heaviest 0_0, 110 B
          cut 50 B: shared/oak, used by 0_0, 2_0, -9_3, 7_3
          after: 0 over budget, 0 unverified, 1 within budget; heaviest 0_0, 60 B
        World after all cuts: 0 over budget, 0 unverified, 4 within budget
      """
  })
}

test "a cut's name can't send escape codes to the terminal" with scenarios {
  with_world(["w/0_0/a\u{1b}b 5"], () => {
    expect areas_section("-r 0 -b 1", "--cuts 1").contains("cut 5 B: 0_0/a\u{fffd}b, used by 0_0")
  })
}

test "a spot whose kept assets alone are over budget is passed over" with scenarios {
  tree: List<Str> = [
    "w/0_0/castle 80",
    "w/0_0/props/cart 30",
    "w/0_0/props/well 15",
    "w/1_0/story/hero 70",
    "w/1_0/story/voice/intro 40",
    "w/1_0/bush 35",
  ]
  with_world(tree, () => {
    expect areas_section("-r 0 -b 100 --top 2", "--cuts 9 --keep 0_0/castle --keep 1_0/story")
      == """
        Areas over budget: 1
          0_0, 1_0: heaviest 1_0, 145 B
            cut 30 B: 0_0/props/cart, used by 0_0
            kept assets alone are over budget at 1_0
            after: 1 over budget, 0 unverified, 1 within budget; heaviest 1_0, 145 B
          World after all cuts: 1 over budget, 0 unverified, 1 within budget
        """
  })
}

test "an area's after figures include a later area's cuts" with scenarios {
  tree: List<Str> = [
    "w/0_0/hall 70", "w/0_0/yard 30", "w/1_0/field 0", "w/2_0/field 0", "w/3_0/bridge 40",
    "w/4_0/field 0", "w/5_0/field 0", "w/6_0/hut 35", "w/6_0/pen 40",
  ]
  with_world(tree, () => {
    expect areas_section("-r 2 -b 110 --top 2", "--cuts 1 --keep 6_0") == """
      Areas over budget: 2
        1_0, 2_0: heaviest 1_0, 140 B
          after: 0 over budget, 0 unverified, 2 within budget; heaviest 1_0, 100 B
        4_0, 5_0: heaviest 4_0, 115 B
          cut 40 B: 3_0/bridge, used by 3_0
          after: 0 over budget, 0 unverified, 2 within budget; heaviest 4_0, 75 B
        World after all cuts: 0 over budget, 0 unverified, 7 within budget
      """
  })
}

test "a path to keep that leads nowhere is refused, even if nothing is over budget" with scenarios {
  with_world(["w/0_0/castle 80"], () => {
    expect run_command("w -r 0 -b {each(50, 80)} --top 5 --assets 0 --cuts 1 --keep 0_0/castel")
      == refusal("--keep 0_0/castel: no such file or folder")
  })
}

test "--keep needs --cuts" with scenarios {
  with_world(["w/0_0/castle 80"], () => {
    expect run_command("w -r 0 -b 50 --keep 0_0/castle")
      == refusal("--keep needs --cuts (see --help)")
  })
}

test "a kept folder that no square loads protects its assets, and isn't reported" with scenarios {
  tree: List<Str> = [
    "w/-1_0/hero 50",
    "w/-1_0/ship 40",
    "w/-1_0/tower 30",
    "w/-1_0/bush 5",
    "story/a = w/-1_0/hero",
    "story/b -> ../w/-1_0/ship",
    "story/bad -> gone",
    "story/unused 999",
  ]
  with_world(tree, () => {
    expect areas_section("-r 0 -b 120", "--cuts 9 --keep ../story --keep -1_0/bush") == """
      Areas over budget: 1
        -1_0: heaviest -1_0, 125 B
          cut 30 B: -1_0/tower, used by -1_0
          after: 0 over budget, 0 unverified, 1 within budget; heaviest -1_0, 95 B
        World after all cuts: 0 over budget, 0 unverified, 1 within budget
      """
  })
}

test "a file that's named as a square isn't cut, since the square would go too" with scenarios {
  square = each("w/5_5 -> 0_0/big", "w/5_5 = w/0_0/big")
  with_world(["w/0_0/big 50", "w/0_0/a 8", "w/0_0/b 7", square], () => {
    expect areas_section("-r 0 -b 50", "--cuts 9") == """
      Areas over budget: 1
        0_0: heaviest 0_0, 65 B
          cut 8 B: 0_0/a, used by 0_0
          cut 7 B: 0_0/b, used by 0_0
          after: 0 over budget, 0 unverified, 1 within budget; heaviest 0_0, 50 B
        World after all cuts: 0 over budget, 1 unverified, 1 within budget
      """
  })
}

test "ignored files are in no figure, and the heading gives the patterns" with scenarios {
  tree: List<Str> = [
    "w/0_0/cliff.psd 200",
    "w/0_0/cliff.tex 40",
    "w/1_0/.DS_Store 6",
    "w/1_0/hut.mesh 30",
    "w/2_0/art/old/well.psd 90",
    "w/2_0/well.mesh 20",
    "w/shared/oak.psd 50",
  ]
  with_world(tree, () => {
    result = run_command("w -r 1 -b 100 --top 2 --ignore '*.psd' --ignore .DS_Store")
    expect result.exit_code == 0 and result.stderr == ""
    expect result.stdout == """
      World:   3 squares, 3 distinct assets, 90 B
      Radius:  1 (square)
      Budget:  100 B
      Ignored: *.psd, .DS_Store
      Folders that aren't squares: shared

         0 1 2

      0  = + -

      {legend}

      Heaviest spots
        1_0: 90 B, within budget by 10 B
                40 B  44%  0_0/cliff.tex
                30 B  33%  1_0/hut.mesh
                20 B  22%  2_0/well.mesh
        0_0: 70 B, within budget by 30 B
                40 B  57%  0_0/cliff.tex
                30 B  43%  1_0/hut.mesh

      Worst crossings
        2_0 -> 1_0: 40 B to load
                40 B 100%  0_0/cliff.tex
        0_0 -> 1_0: 20 B to load
                20 B 100%  2_0/well.mesh

      Spots: 0 over budget, 0 unverified, 3 within budget

      """
  })
}

test "a pattern matches the whole name, and case matters" with scenarios {
  tree: List<Str> = [
    "w/0_0/.psd 11",
    "w/0_0/.sky.psd 12",
    "w/0_0/a-b-a-b-a 17",
    "w/0_0/ab 10",
    "w/0_0/aba 16",
    "w/0_0/abab 5",
    "w/0_0/my_tmp 15",
    "w/0_0/sky.PSD 30",
    "w/0_0/sky.psd.psd 13",
    "w/0_0/sky.psd.tex 25",
    "w/0_0/skypsd 20",
    "w/0_0/tmp 14",
  ]
  with_world(tree, () => {
    result = run_command(
      "w -r 0 -b 100 --top 1 --assets 9 --ignore '*.psd' --ignore 'tmp*' --ignore 'a*b*a'"
    )
    expect result.exit_code == 1 and result.stderr == ""
    expect result.stdout == """
      World:   1 square, 6 distinct assets, 105 B
      Radius:  0 (square)
      Budget:  100 B
      Ignored: *.psd, tmp*, a*b*a

         0

      0  #

      {legend}

      Heaviest spots
        0_0: 105 B, over budget by 5 B
                30 B  29%  0_0/sky.PSD
                25 B  24%  0_0/sky.psd.tex
                20 B  19%  0_0/skypsd
                15 B  14%  0_0/my_tmp
                10 B  10%  0_0/ab
                 5 B   5%  0_0/abab

      Spots: 1 over budget, 0 unverified, 0 within budget

      """
  })
}

test "a question mark and brackets in a pattern stand for themselves" with scenarios {
  patterns = "--ignore 'lod?.mesh' --ignore '[ab].tex' --ignore '*.blend1'"
  tree: List<Str> = [
    "w/0_0/[ab].tex 60", "w/0_0/a.tex 25", "w/0_0/lod1.mesh 50", "w/0_0/lod?.mesh 70",
  ]
  with_world(tree, () => {
    result = run_command("w -r 0 -b 100 --top 1 --assets 9 {patterns}")
    expect result.exit_code == 0 and result.stderr == ""
    expect result.stdout == """
      World:   1 square, 2 distinct assets, 75 B
      Radius:  0 (square)
      Budget:  100 B
      Ignored: lod?.mesh, [ab].tex, *.blend1

         0

      0  =

      {legend}

      Heaviest spots
        0_0: 75 B, within budget by 25 B
                50 B  67%  0_0/lod1.mesh
                25 B  33%  0_0/a.tex

      Spots: 0 over budget, 0 unverified, 1 within budget

      """
  })
}

test "a folder or a square isn't ignored by its name" with scenarios {
  tree: List<Str> = [
    "w/0_0/layers.psd/sky.psd 80",
    "w/0_0/layers.psd/sky.tex 60",
    "w/1_0/sketch.psd 70",
    "w/2_0/road.mesh 10",
  ]
  with_world(tree, () => {
    result = run_command("w -r 0 -b 50 --top 2 --ignore '*.psd' --ignore 2_0")
    expect result.exit_code == 1 and result.stderr == ""
    expect result.stdout == """
      World:   3 squares, 2 distinct assets, 70 B
      Radius:  0 (square)
      Budget:  50 B
      Ignored: *.psd, 2_0

         0 1 2

      0  # . .

      {legend}

      Heaviest spots
        0_0: 60 B, over budget by 10 B
                60 B 100%  0_0/layers.psd/sky.tex
        2_0: 10 B, within budget by 40 B
                10 B 100%  2_0/road.mesh

      Worst crossings
        1_0 -> 0_0: 60 B to load
                60 B 100%  0_0/layers.psd/sky.tex
        1_0 -> 2_0: 10 B to load
                10 B 100%  2_0/road.mesh

      Spots: 1 over budget, 0 unverified, 2 within budget

      """
  })
}

test "an ignored file is neither cut nor counted among the kept assets" with scenarios {
  tree: List<Str> = [
    "w/0_0/cart.mesh 45",
    "w/0_0/cart.psd 25",
    "w/0_0/dog.mesh 10",
    "w/0_0/town/hall.mesh 80",
    "w/0_0/town/hall.psd 150",
    "w/1_0/field.mesh 20",
    "w/1_0/field.psd 120",
  ]
  with_world(tree, () => {
    result =
      run_command("w -r 0 -b 100 --top 2 --assets 0 --cuts 2 --keep 0_0/town --ignore '*.psd'")
    expect result.exit_code == 1 and result.stderr == ""
    expect result.stdout == """
      World:   2 squares, 4 distinct assets, 155 B
      Radius:  0 (square)
      Budget:  100 B
      Ignored: *.psd

         0 1

      0  @ .

      {legend}

      Heaviest spots
        0_0: 135 B, over budget by 35 B
        1_0: 20 B, within budget by 80 B

      Worst crossings
        1_0 -> 0_0: 135 B to load
        0_0 -> 1_0: 20 B to load

      Areas over budget: 1
        0_0: heaviest 0_0, 135 B
          cut 45 B: 0_0/cart.mesh, used by 0_0
          after: 0 over budget, 0 unverified, 1 within budget; heaviest 0_0, 90 B
        World after all cuts: 0 over budget, 0 unverified, 2 within budget

      Spots: 1 over budget, 0 unverified, 1 within budget

      """
  })
}

test "a square with only ignored files is still a square" with scenarios {
  tree: List<Str> = ["w/0_0/barn 10", "w/1_0/.hidden 20"]
  with_world(tree, () => {
    result = run_command("w -r 1 -b 0 --cuts 1 --ignore '*'")
    expect result.exit_code == 0 and result.stderr == ""
    expect result.stdout == """
      World:   2 squares, 0 distinct assets, 0 B
      Radius:  1 (square)
      Budget:  0 B
      Ignored: *

         0 1

      0  . .

      {legend}

      Heaviest spots
        0_0: 0 B, within budget by 0 B
        1_0: 0 B, within budget by 0 B

      Spots: 0 over budget, 0 unverified, 2 within budget

      """
  })
}

test "a pattern that's empty or has a slash is refused" with scenarios {
  with_world(["w/0_0/art/cliff.psd 5"], () => {
    expect run_command("w -r 0 -b 100 --ignore '*.bak' --ignore '{each("", "art/*.psd", "/")}'")
      == refusal(
        "--ignore takes a pattern for a file's name, which can't be empty or have a / (see --help)"
      )
  })
}

test "a pattern may start with a dash, be repeated or hold an escape code" with scenarios {
  with_world(["w/0_0/-old.tex 5"], () => {
    result = run_command("w -r 0 -b 0 --ignore '-old*' --ignore '\u{1b}' --ignore '-old*'")
    expect result.exit_code == 0
    expect result.stdout.lines()[3] == "Ignored: -old*, \u{fffd}, -old*"
  })
}

test "a broken link fails the survey even if its name is ignored" with scenarios {
  with_world(["w/0_0/cliff.psd -> gone"], () => {
    result = run_command("w -r 0 -b 1G --ignore '*.psd'")
    expect result.exit_code == 1 and listed_problems(result) == ["0_0/cliff.psd"]
  })
}

test "a square doesn't use a cut that it reaches only by an ignored name" with scenarios {
  with_world(["w/0_0/sky.psd 50", "w/2_0/sky.tex -> ../0_0/sky.psd"], () => {
    expect areas_section("-r 0 -b 10 --ignore '*.psd'", "--cuts 1")
      .contains("cut 50 B: 0_0/sky.psd, used by 2_0\n")
  })
}

test "a file that's kept by an ignored name isn't cut under another" with scenarios {
  kept = each("art", "art/sky.psd")
  with_world(["w/art/sky.psd 50", "w/0_0/sky.tex = w/art/sky.psd", "w/0_0/hut 60"], () => {
    expect areas_section("-r 0 -b 100 --ignore '*.psd'", "--cuts 9 --keep {kept}") == """
      Areas over budget: 1
        0_0: heaviest 0_0, 110 B
          cut 60 B: 0_0/hut, used by 0_0
          after: 0 over budget, 0 unverified, 1 within budget; heaviest 0_0, 50 B
        World after all cuts: 0 over budget, 0 unverified, 1 within budget
      """
  })
}

// Runs the command, and makes the change just before one of its file operations. Also returns
// whether the command got that far.
fn run_with_change(command: Str, operation: Int, change: concurrent fn()) -> (CommandResult, Bool) {
  (result, changed) =
    sim.pause_at_file_operation(operation, 1m, () => run_command(command), _ => change())
  (result, changed is not none)
}

fn warns_of_change(result: CommandResult) -> Bool {
  match result.exit_code {
    1 => section(result, "Couldn't be measured").any(line => line.ends_with("during the survey"))
    2 => result.stdout == "" and result.stderr.ends_with("during the survey\n")
    else => false
  }
}

// Saves the files at each moment of the command in turn, and then holds it up for `stall`.
fn expect_saves_fool_nobody(
  tree: [Str],
  command: Str,
  saved: [Str],
  expected_line: Str,
  stall: Duration = 0s,
) {
  operation = each(1..=80)
  with_world(tree, () => {
    right = run_command(command)
    expect right.stdout.contains(expected_line) and not warns_of_change(right)

    (result, was_in_time) = run_with_change(command, operation, () => {
      for path in saved { save(path) }
      scenarios.wait(stall)
    })

    expect result == right or (was_in_time and warns_of_change(result))
    if operation == 80 { expect not was_in_time }  // So no moment was left out.
  })
}

test "two assets that are saved during the survey don't count as one" with scenarios {
  expect_saves_fool_nobody(
    ["w/10_0/castle 1000", "w/9_0/market 1000"],
    "w -r 1 -b 1500",
    ["w/10_0/castle", "w/9_0/market"],
    "Spots: 2 over budget",
  )
}

test "a shared asset that's saved during the survey doesn't count as two" with scenarios {
  expect_saves_fool_nobody(
    ["w/shared/oak 1000", "w/10_0/oak -> ../shared/oak", "w/9_0/deep/oak -> ../../shared/oak"],
    "w -r 1 -b 1500",
    ["w/shared/oak"],
    "Spots: 0 over budget",
  )
}

// A generated world has three assets, anywhere in these folders. The first three are squares.
const busy_folders: List<Str> = ["w/0_0", "w/1_0", "w/2_0", "w/0_0/deep", "w/pack", "w/shared"]

type BusyFolder = Int where 0 <= it < 6
type BusyAsset = Int where 0 <= it < 3
type BusyLink = soft(BusyAsset) | hard(BusyAsset) | folder(BusyFolder)

data BusyWorld {
  homes: [BusyFolder; 3],
  links: [BusyLink; 6],  // one in each folder
  first_saved: BusyAsset,
  timing: Timing,
  is_old: Bool,  // A new world is checked in another way.
}

// How much of each save happens during the survey.
type Timing = whole | only_the_copy | only_the_rename

fn BusyWorld.path(self, asset: Int) -> Text { "/here/{busy_folders[@homes[asset]]}/asset{asset}" }

fn BusyWorld.make_afresh(self) {
  io.remove_tree("w", durable: false)
  for asset in 0..3 { make_tree(["{@path(asset)} {100 << asset}"]) }
  for i, link in @links {
    target = match link {
      :soft(asset) => "-> {@path(asset)}"
      :hard(asset) => "= {@path(asset)}"
      :folder(folder) => "-> /here/{busy_folders[folder]}"
    }

    make_tree(["{busy_folders[i]}/link {target}"])
  }
}

// Saves every asset, at each moment of the command in turn. Unless it warns, the report has to be
// the one on the world before the saves, or the one after.
fn expect_report_or_warning(world: BusyWorld, command: Str) {
  timing = world.timing
  paths = List.filled_by(3, i => world.path((world.first_saved + i) % 3))
  with_world([], () => {
    var reports = List<CommandResult>(), operation = 1
    loop {
      world.make_afresh()
      if timing == :only_the_rename {
        for path in paths { start_saving(path) }
      }

      if world.is_old { scenarios.wait(1m) }
      if operation == 1 { reports.push(run_command(command)) }
      (result, was_in_time) = run_with_change(command, operation, () => {
        for path in paths {
          if timing != :only_the_rename { start_saving(path) }
          if timing != :only_the_copy { finish_saving(path) }
        }
      })

      if operation == 1 { reports.push(run_command(command)) }
      if not was_in_time {
        expect result == reports[0] and not warns_of_change(result)
        return
      }

      expect reports.has(result) or warns_of_change(result)
      operation += 1
    }
  })
}

test "no save gives a wrong report without a warning" (world: BusyWorld) with scenarios {
  expect_report_or_warning(world, "w -r 1 -b 500 --assets 9")
}

type ToKeep = asset(BusyAsset) | folder(BusyFolder) | link_in(BusyFolder)

// The plans before and after the saves spare what's kept, so a report that's one of them does too.
test "no save changes which assets are spared" (world: BusyWorld, to_keep: ToKeep) with scenarios {
  kept = match to_keep {
    :asset(asset) => world.path(asset)
    :folder(folder) => "/here/{busy_folders[folder]}"
    :link_in(folder) => "/here/{busy_folders[folder]}/link"
  }

  expect_report_or_warning(world, "w -r 1 -b 50 --cuts 9 --keep {kept}")
}

test "a kept asset that's saved during the survey isn't cut" with scenarios {
  expect_saves_fool_nobody(
    ["w/9_9/art/hero 400", "w/9_9/rock 500", "w/story/hero -> ../9_9/art/hero"],
    "w -r 0 -b 600 --cuts 1 --keep {each("9_9/art/hero", "9_9/art", "story")}",
    ["w/9_9/art/hero"],
    "cut 500 B: 9_9/rock",
  )
}

// After the stall, the folder's new stamp is old enough to be relied on. So if it were taken after
// the listing, it would vouch for names that were read before the save.
test "a save is noticed even if the survey stalls while it's listing that folder" with scenarios {
  expect_saves_fool_nobody(
    ["w/9_9/art/hero 400", "w/9_9/rock 500"],
    "w -r 0 -b 600 --cuts 1 --keep 9_9/art",
    ["w/9_9/art/hero"],
    "cut 500 B: 9_9/rock",
    stall: 10s,
  )
}

test "a file that's named as a square isn't cut if it's saved during the survey" with scenarios {
  expect_saves_fool_nobody(
    ["w/9_9/hero 400", "w/9_9/rock 500", "w/5_5 -> 9_9/hero"],
    "w -r 0 -b 600 --cuts 1",
    ["w/9_9/hero"],
    "cut 500 B: 9_9/rock",
  )
}

test "a cut is dropped if a later one is enough" with scenarios {
  tree: List<Str> = [
    "w/0_0/yard 30", "w/1_0/field 0", "w/2_0/bridge 80", "w/3_0/field 0", "w/4_0/gate 25",
  ]
  with_world(tree, () => {
    expect areas_section("-r 1 -b 100 --top 2", "--cuts 5 --keep 4_0") == """
      Areas over budget: 2
        1_0: heaviest 1_0, 110 B
          after: 0 over budget, 0 unverified, 1 within budget; heaviest 1_0, 30 B
        3_0: heaviest 3_0, 105 B
          cut 80 B: 2_0/bridge, used by 2_0
          after: 0 over budget, 0 unverified, 1 within budget; heaviest 3_0, 25 B
        World after all cuts: 0 over budget, 0 unverified, 5 within budget
      """
  })
}

test "a cut stays if only an unlisted area's cut would make it needless" with scenarios {
  tree: List<Str> = [
    "w/0_0/yard 30", "w/1_0/field 0", "w/2_0/bridge 80", "w/3_0/field 0", "w/4_0/gate 25",
  ]
  with_world(tree, () => {
    expect areas_section("-r 1 -b 100 --top 1", "--cuts 5 --keep 4_0") == """
      Areas over budget: 2
        1_0: heaviest 1_0, 110 B
          cut 30 B: 0_0/yard, used by 0_0
          after: 0 over budget, 0 unverified, 1 within budget; heaviest 1_0, 80 B
        World after all cuts: 1 over budget, 0 unverified, 4 within budget
      """
  })
}

test "the other cuts keep their places when one is dropped" with scenarios {
  tree: List<Str> = [
    "w/0_0/barn 30", "w/0_0/cart 20", "w/0_0/hall 67", "w/1_0/field 0", "w/2_0/bridge 28",
    "w/3_0/field 0", "w/4_0/gate 80",
  ]
  with_world(tree, () => {
    expect areas_section("-r 1 -b 100 --top 2", "--cuts 5 --keep 0_0/hall --keep 4_0") == """
      Areas over budget: 2
        0_0, 1_0: heaviest 1_0, 145 B
          cut 20 B: 0_0/cart, used by 0_0
          after: 0 over budget, 0 unverified, 2 within budget; heaviest 0_0, 97 B
        3_0: heaviest 3_0, 108 B
          cut 28 B: 2_0/bridge, used by 2_0
          after: 0 over budget, 0 unverified, 1 within budget; heaviest 3_0, 80 B
        World after all cuts: 0 over budget, 0 unverified, 5 within budget
      """
  })
}

test "each cut is judged once, in the report's order" with scenarios {
  tree: List<Str> = [
    "w/0_0/hall 70", "w/0_0/yard 30", "w/1_0/field 0", "w/2_0/bridge 30", "w/3_0/field 0",
    "w/4_0/gate 75", "w/0_3/hall 71", "w/0_3/yard 30", "w/1_3/field 0", "w/2_3/bridge 30",
    "w/3_3/field 0", "w/4_3/gate 75",
  ]
  with_world(tree, () => {
    expect areas_section(
      "-r 1 -b 100 --top 4",
      "--cuts 2 --keep 0_0/hall --keep 0_3/hall --keep 4_0 --keep 4_3",
    ) == """
      Areas over budget: 4
        0_3, 1_3: heaviest 1_3, 131 B
          cut 30 B: 0_3/yard, used by 0_3
          cut 30 B: 2_3/bridge, used by 2_3
          after: 0 over budget, 0 unverified, 2 within budget; heaviest 0_3, 71 B
        1_0: heaviest 1_0, 130 B
          after: 0 over budget, 0 unverified, 1 within budget; heaviest 1_0, 100 B
        3_0: heaviest 3_0, 105 B
          cut 30 B: 2_0/bridge, used by 2_0
          after: 0 over budget, 0 unverified, 1 within budget; heaviest 3_0, 75 B
        3_3: heaviest 3_3, 105 B
          after: 0 over budget, 0 unverified, 1 within budget; heaviest 3_3, 75 B
        World after all cuts: 0 over budget, 0 unverified, 10 within budget
      """
  })
}

test "an area may be left over budget with fewer than N cuts" with scenarios {
  tree: List<Str> = [
    "w/0_0/farm 60", "w/1_0/mill 80", "w/2_0/field 0", "w/3_0/tower 65", "w/4_0/hut 35",
    "w/4_0/wall 50",
  ]
  with_world(tree, () => {
    expect areas_section("-r 1 -b 100 --top 1", "--cuts 2") == """
      Areas over budget: 1
        5 squares in 0_0..4_0: heaviest 3_0, 150 B
          cut 65 B: 3_0/tower, used by 3_0
          after: 2 over budget, 0 unverified, 3 within budget; heaviest 0_0, 140 B
        World after all cuts: 2 over budget, 0 unverified, 3 within budget
      """
  })
}

test "a cut stays if a spot that loads it is over budget anyway" with scenarios {
  tree: List<Str> = [
    "w/-2_0/palace 120", "w/-1_0/field 0", "w/0_0/yard 30", "w/1_0/field 0", "w/2_0/bridge 80",
    "w/3_0/field 0", "w/4_0/gate 25",
  ]
  with_world(tree, () => {
    expect areas_section("-r 1 -b 100 --top 3", "--cuts 5 --keep -2_0 --keep 4_0") == """
      Areas over budget: 3
        -2_0, -1_0: heaviest -1_0, 150 B
          kept assets alone are over budget at -2_0, -1_0
          after: 2 over budget, 0 unverified, 0 within budget; heaviest -2_0, 120 B
        1_0: heaviest 1_0, 110 B
          cut 30 B: 0_0/yard, used by 0_0
          after: 0 over budget, 0 unverified, 1 within budget; heaviest 1_0, 0 B
        3_0: heaviest 3_0, 105 B
          cut 80 B: 2_0/bridge, used by 2_0
          after: 0 over budget, 0 unverified, 1 within budget; heaviest 3_0, 25 B
        World after all cuts: 2 over budget, 0 unverified, 5 within budget
      """
  })
}

test "a spot that's only unverified needs no cut" with scenarios {
  tree: List<Str> = [
    "w/0_0/yard 30", "w/1_0/field 0", "w/2_0/bridge 80", "w/3_0/field 0", "w/4_0/gate 25",
    "w/0_0/yard.psd 90", "w/0_1 0",
  ]
  with_world(tree, () => {
    expect areas_section("-r 1 -b 100 --top 2 --ignore '*.psd'", "--cuts 5 --keep 4_0") == """
      Areas over budget: 2
        1_0: heaviest 1_0, 110 B
          after: 0 over budget, 1 unverified, 0 within budget; heaviest 1_0, 30 B
        3_0: heaviest 3_0, 105 B
          cut 80 B: 2_0/bridge, used by 2_0
          after: 0 over budget, 0 unverified, 1 within budget; heaviest 3_0, 25 B
        World after all cuts: 0 over budget, 3 unverified, 3 within budget
      """
  })
}
