// These tests run the real main on a simulated machine.
import server/scenarios { CommandResult, run_command }
import ./trees { make_tree }

fn with_world(tree: [Str], scene: fn()) {
  scenarios.run(main, autostart: false, () => {
    make_tree(tree)
    scene()
  })
}

fn refusal(message: Str) -> CommandResult {
  CommandResult { exit_code: 2, stderr: "heaviest-spot: {message}\n" }
}

const street: List<Str> = [
  "w/shared/tree 300",
  "w/0_0/tree -> ../shared/tree",
  "w/1_0/tree -> ../shared/tree",
  "w/1_0/hut 100",
  "w/2_0/",
  "w/3_0/castle 700",
  "w/4_0/",
]

test "the report on a small world" with scenarios {
  with_world(street, () => {
    result = run_command("w --radius 1 --budget 750")
    expect result.exit_code == 1 and result.stderr == ""
    expect result.stdout == """
      World:   5 squares, 3 distinct assets, 1.1 KiB
      Radius:  1 (square)
      Budget:  750 B
      Folders that aren't squares: shared

         0 1 2 3 4

      0  - - @ + +

      within budget:  . up to 20%   : 40%   - 60%   = 80%   + 100%
      over budget:    # up to 125%  @ more  ! over, and something couldn't be measured
      unverified:     ? something couldn't be measured

      Spots: 1 over budget, 0 unverified, 4 within budget

      """
  })
}

test "one byte decides the exit code" with scenarios {
  with_world(street, () => {
    expect run_command("w -r 1 -b 1100").exit_code == 0
    expect run_command("w -r 1 -b 1099").exit_code == 1
  })
}

test "a broken link fails the spots that load it, whatever the budget" with scenarios {
  with_world(street + ["w/0_0/bad -> gone"], () => {
    result = run_command("w -r 1 -b 1G")
    expect result.exit_code == 1
    expect result.stdout.contains("\n0  ? ? . . .\n")
    expect result.stdout.ends_with("Spots: 0 over budget, 2 unverified, 3 within budget\n")
  })
}

test "a circle leaves out the corners" with scenarios {
  with_world(["w/0_0/a 1024", "w/1_1/b 1024"], () => {
    expect run_command("w -r 1 -b 1K").exit_code == 1
    expect run_command("w -r 1 -b 1K --shape circle").exit_code == 0
  })
}

test "a world that can't be surveyed is refused" with scenarios {
  with_world(["empty/", "twice/0_0/", "twice/00_0/", "far/9999999999_0/"], () => {
    expect run_command("gone -r 1 -b 1") == refusal("gone: no such file or folder")
    expect run_command("empty -r 1 -b 1")
      == refusal("empty: no folder is named as a square, like 3_-4")
    expect run_command("twice -r 1 -b 1") == refusal("00_0 and 0_0 name the same square")
    expect run_command("far -r 1 -b 1")
      == refusal("9999999999_0: a coordinate has to fit in 32 bits")
  })
}

test "a bad option is refused" with scenarios {
  options = each("-r 1", "-b 1", "-r -1 -b 1", "-r 1 -b lots", "-r 1 -b 1 --shape star")
  with_world(street, () => {
    result = run_command("w {options}")
    expect result.exit_code == 2 and result.stdout == ""
  })
}
