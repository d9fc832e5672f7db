// The heading, the map and the lists of spots and crossings.
import server/scenarios { run_command }
import ../main { legend, section, street, with_world }

test "the report on a small world" with scenarios {
  with_world(street, () => {
    result = run_command("w --radius 1 --budget 750 --top 3 --assets 2")
    expect result.exit_code == 1 and result.stderr == ""
    expect result.stdout == """
      World:   5 squares, 3 distinct assets, 1.1 KiB
      Radius:  1 (square)
      Budget:  750 B
      Folders that aren't squares: shared

         0 1 2 3 4

      0  - - @ + +

      {legend}

      Heaviest spots
        2_0: 1.1 KiB (1,100 bytes), over budget by 350 B
               700 B  64%  3_0/castle
               300 B  27%  shared/tree
               100 B   9%  (1 more)
        3_0: 700 B, within budget by 50 B
               700 B 100%  3_0/castle
        4_0: 700 B, within budget by 50 B
               700 B 100%  3_0/castle

      Worst crossings
        1_0 -> 2_0: 700 B to load
               700 B 100%  3_0/castle
        3_0 -> 2_0: 400 B to load
               300 B  75%  shared/tree
               100 B  25%  1_0/hut

      Spots: 1 over budget, 0 unverified, 4 within budget

      """
  })
}

test "the heading gives the options, and every folder that isn't a square" with scenarios {
  with_world(["w/0_0/", "w/0-1 -> 0_0", "w/shared/"], () => {
    expect run_command("w -r 2 -b 1.5K --shape circle").stdout.lines()[..4] == [
      "World:   1 square, 0 distinct assets, 0 B",
      "Radius:  2 (circle)",
      "Budget:  1.5 KiB (1,536 bytes)",
      "Folders that aren't squares: 0-1, shared",
    ]
  })
}

test "coordinates may be negative or have leading zeros, and a gap is drawn as a tilde"
    with scenarios {
  tree: List<Str> = [
    "w/-1_0/pier 15", "w/00_00/town 45", "w/012_3/isle 130", "w/3-4/typo 500", "w/notes.txt 9",
  ]
  with_world(tree, () => {
    result = run_command("w --radius 1 --budget 100 --top 3 --assets 1")
    expect result.exit_code == 1 and result.stderr == ""
    expect result.stdout == """
      World:   3 squares, 3 distinct assets, 190 B
      Radius:  1 (square)
      Budget:  100 B
      Folders that aren't squares: 3-4

         -     1
         1 0 ~ 2

      0  - -
      ~
      3        @

      {legend}

      Heaviest spots
        12_3: 130 B, over budget by 30 B
               130 B 100%  012_3/isle
        -1_0: 60 B, within budget by 40 B
                45 B  75%  00_00/town
                15 B  25%  (1 more)
        0_0: 60 B, within budget by 40 B
                45 B  75%  00_00/town
                15 B  25%  (1 more)

      Spots: 1 over budget, 0 unverified, 2 within budget

      """
  })
}

test "a circle leaves out the corners" with scenarios {
  with_world(["w/0_0/a 1024", "w/1_1/b 1024"], () => {
    expect run_command("w -r 1 -b 1K").exit_code == 1
    expect run_command("w -r 1 -b 1K --shape circle").exit_code == 0
  })
}

test "a circle of radius 1 loads just the squares that share a side" with scenarios {
  tree: List<Str> = ["w/0_0/hut 10", "w/1_0/inn 20", "w/0_1/mill 30", "w/1_1/keep 40"]
  with_world(tree, () => {
    result = run_command("w --radius 1 --budget 75 --shape circle --top 2")
    expect result.exit_code == 1 and result.stderr == ""
    expect result.stdout == """
      World:   4 squares, 4 distinct assets, 100 B
      Radius:  1 (circle)
      Budget:  75 B

         0 1

      0  = +
      1  # #

      {legend}

      Heaviest spots
        1_1: 90 B, over budget by 15 B
                40 B  44%  1_1/keep
                30 B  33%  0_1/mill
                20 B  22%  1_0/inn
        0_1: 80 B, over budget by 5 B
                40 B  50%  1_1/keep
                30 B  38%  0_1/mill
                10 B  12%  0_0/hut

      Worst crossings
        0_0 -> 1_0: 40 B to load
                40 B 100%  1_1/keep
        0_0 -> 0_1: 40 B to load
                40 B 100%  1_1/keep

      Spots: 2 over budget, 0 unverified, 2 within budget

      """
  })
}

test "five spots and three assets are listed unless more are asked for" with scenarios {
  tree: List<Str> = ["w/0_0/a 4", "w/0_0/b 3", "w/0_0/c 2", "w/0_0/d 1"]
  with_world(tree + ["w/1_0/", "w/2_0/", "w/3_0/", "w/4_0/", "w/5_0/"], () => {
    expect section(run_command("w -r 0 -b 10"), "Heaviest spots") == [
      "0_0: 10 B, within budget by 0 B",
      "4 B  40%  0_0/a",
      "3 B  30%  0_0/b",
      "2 B  20%  0_0/c",
      "1 B  10%  (1 more)",
      "1_0: 0 B, within budget by 10 B",
      "2_0: 0 B, within budget by 10 B",
      "3_0: 0 B, within budget by 10 B",
      "4_0: 0 B, within budget by 10 B",
    ]
  })
}

test "a budget may have a fraction, and the assets that aren't named are summed up" with scenarios {
  tree: List<Str> = [
    "w/0_0/wall 768", "w/0_0/b/door 256", "w/0_0/a 256", "w/0_0/.hidden 128", "w/0_0/z 128",
  ]
  with_world(tree, () => {
    result = run_command("w -r 0 -b 1.5K")
    expect result.exit_code == 0 and result.stderr == ""
    expect result.stdout == """
      World:   1 square, 5 distinct assets, 1.5 KiB
      Radius:  0 (square)
      Budget:  1.5 KiB (1,536 bytes)

         0

      0  +

      {legend}

      Heaviest spots
        0_0: 1.5 KiB (1,536 bytes), within budget by 0 B
               768 B  50%  0_0/wall
               256 B  17%  0_0/a
               256 B  17%  0_0/b/door
               256 B  17%  (2 more)

      Spots: 0 over budget, 0 unverified, 1 within budget

      """
  })
}

test "equal spots go row by row, and equal assets by path" with scenarios {
  tree: List<Str> = [
    "w/0_1/z 5",
    "w/0_1/deep/a 5",
    "w/1_0/link -> ../0_1",
    "w/-1_10/link -> ../0_1",
    "w/0_2/link -> ../0_1",
  ]
  with_world(tree, () => {
    expect section(run_command("w -r 0 -b 10 --top 3 --assets 1"), "Heaviest spots") == [
      "1_0: 10 B, within budget by 0 B",
      "5 B  50%  0_1/deep/a",
      "5 B  50%  (1 more)",
      "0_1: 10 B, within budget by 0 B",
      "5 B  50%  0_1/deep/a",
      "5 B  50%  (1 more)",
      "0_2: 10 B, within budget by 0 B",
      "5 B  50%  0_1/deep/a",
      "5 B  50%  (1 more)",
    ]
  })
}

test "equal crossings go row by row, and then left, right, up and down" with scenarios {
  with_world(["w/1_0/a 5", "w/0_1/a 5", "w/1_1/a 5", "w/2_1/a 5", "w/1_2/a 5"], () => {
    expect section(run_command("w -r 0 -b 5 --top 7 --assets 0"), "Worst crossings") == [
      "1_0 -> 1_1: 5 B to load",
      "0_1 -> 1_1: 5 B to load",
      "1_1 -> 0_1: 5 B to load",
      "1_1 -> 2_1: 5 B to load",
      "1_1 -> 1_0: 5 B to load",
      "1_1 -> 1_2: 5 B to load",
      "2_1 -> 1_1: 5 B to load",
    ]
  })
}

test "a world of empty files has nothing to blame" with scenarios {
  with_world(["w/0_0/a 0", "w/0_1/"], () => {
    result = run_command("w -r 0 -b 0")
    expect result.exit_code == 0
    expect result.stdout.contains("  0_0: 0 B, within budget by 0 B\n  0_1: 0 B")
    expect not result.stdout.contains("Worst crossings")
  })
}

test "a name can't send escape codes to the terminal" with scenarios {
  with_world(["w/0_0/a\u{1b}b 5", "w/0_0/c -> \u{1b}", "w/\u{1b}/"], () => {
    report = run_command("w -r 0 -b 9").stdout
    expect report.contains("0_0/a\u{fffd}b") and not report.contains("\u{1b}")
  })
}
