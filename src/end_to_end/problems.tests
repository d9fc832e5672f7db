// Broken links, and whatever else can't be measured.
import server/scenarios { run_command }
import ../main { legend, listed_problems, section, street, with_world }

test "a broken link fails the spots that load it, whatever the budget" with scenarios {
  with_world(street + ["w/0_0/bad -> gone"], () => {
    result = run_command("w -r 1 -b 1G")
    expect result.exit_code == 1
    expect result.stdout.contains("\n0  ? ? . . .\n")
    expect result.stdout.ends_with("Spots: 0 over budget, 2 unverified, 3 within budget\n")
  })
}

test "the lists say what rests on a broken link" with scenarios {
  with_world(street + ["w/1_0/bad -> gone"], () => {
    report = run_command("w -r 1 -b 750 --assets 0").stdout
    expect report.ends_with("""
      Heaviest spots
        2_0: 1.1 KiB (1,100 bytes), over budget by at least 350 B
        3_0: 700 B, within budget by 50 B
        4_0: 700 B, within budget by 50 B
        0_0: 400 B, unverified
        1_0: 400 B, unverified

      Worst crossings
        1_0 -> 2_0: 700 B to load, unverified
        3_0 -> 2_0: 400 B to load, unverified

      Couldn't be measured
        1_0/bad: broken link to gone: no such file or folder

      Spots: 1 over budget, 2 unverified, 2 within budget

      """)
  })
}

test "a crossing from a square that isn't a folder is unverified" with scenarios {
  tree: List<Str> = ["w/1_0/a 25", "w/0_1/a 25", "w/1_1/a 0", "w/2_1/a 25", "w/1_2/a 25", "w/2_2 3"]
  with_world(tree, () => {
    result = run_command("w --radius 0 --budget 50 --top 9 --assets 0")
    expect result.exit_code == 1 and result.stderr == ""
    expect result.stdout == """
      World:   6 squares, 5 distinct assets, 100 B
      Radius:  0 (square)
      Budget:  50 B

         0 1 2

      0    -
      1  - . -
      2    - ?

      {legend}

      Heaviest spots
        1_0: 25 B, within budget by 25 B
        0_1: 25 B, within budget by 25 B
        2_1: 25 B, within budget by 25 B
        1_2: 25 B, within budget by 25 B
        1_1: 0 B, within budget by 50 B
        2_2: 0 B, unverified

      Worst crossings
        1_1 -> 0_1: 25 B to load
        1_1 -> 2_1: 25 B to load
        1_1 -> 1_0: 25 B to load
        1_1 -> 1_2: 25 B to load
        2_2 -> 1_2: 25 B to load, unverified
        2_2 -> 2_1: 25 B to load, unverified

      Couldn't be measured
        2_2: a square has to be a folder

      Spots: 0 over budget, 1 unverified, 5 within budget

      """
  })
}

test "everything that couldn't be measured is listed, in order of path" with scenarios {
  tree: List<Str> = [
    "w/0_0/c -> gone",
    "w/0_0/b/inner -> gone",
    "w/0_0/a -> lost",
    "w/0_0/pack -> ../pack",
    "w/0_1/pack -> ../pack",
    "w/pack/bad -> gone",
    "w/0_2 5",
  ]
  with_world(tree, () => {
    expect section(run_command("w -r 0 -b 9 --top 1 --assets 1"), "Couldn't be measured") == [
      "0_0/a: broken link to lost: no such file or folder",
      "0_0/b/inner: broken link to gone: no such file or folder",
      "0_0/c: broken link to gone: no such file or folder",
      "0_2: a square has to be a folder",
      "pack/bad: broken link to gone: no such file or folder",
    ]
  })
}

test "a broken link comes before one whose path continues its own" with scenarios {
  with_world(["w/0_0/rock -> gone", "w/0_0/rock.lod -> gone", "w/0_0/rock2 -> gone"], () => {
    expect listed_problems(run_command("w -r 0 -b 9")) == ["0_0/rock", "0_0/rock.lod", "0_0/rock2"]
  })
}

test "a broken square is listed once, even if another square links to the world" with scenarios {
  with_world(["w/0_0/up -> ..", "w/9_9 -> gone"], () => {
    expect section(run_command("w -r 0 -b 9"), "Couldn't be measured")
      == ["9_9: broken link to gone: no such file or folder"]
  })
}
