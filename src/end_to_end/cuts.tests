// --cuts: the areas that are listed, and the cuts that are picked for them.
import server/scenarios { run_command }
import ../main { areas_section, street, with_world }

test "the cut is the shortest that's enough, or else the longest" with scenarios {
  tree: List<Str> = [
    "w/0_0/barn 70", "w/0_0/cart 45", "w/0_0/dog 15", "w/0_0/cat 15", "w/0_0/egg 0",
    "w/1_0/grass 10", "w/2_0/keep 90", "w/2_0/moat 60", "w/2_0/gate 50", "w/2_0/flag 25",
    "w/2_0/well 20",
  ]
  with_world(tree, () => {
    expect areas_section("-r 0 -b 130 --top 2", "--cuts 5") == """
      Areas over budget: 2
        2_0: heaviest 2_0, 245 B
          cut 90 B: 2_0/keep, used by 2_0
          cut 25 B: 2_0/flag, used by 2_0
          after: 0 over budget, 0 unverified, 1 within budget; heaviest 2_0, 130 B
        0_0: heaviest 0_0, 145 B
          cut 15 B: 0_0/cat, used by 0_0
          after: 0 over budget, 0 unverified, 1 within budget; heaviest 0_0, 130 B
        World after all cuts: 0 over budget, 0 unverified, 3 within budget
      """
  })
}

test "an area needs no cuts if an earlier one's were enough" with scenarios {
  tree: List<Str> = [
    "w/0_0/mill 60", "w/1_0/field 0", "w/2_0/field 0", "w/3_0/tower 50", "w/4_0/field 0",
    "w/5_0/field 0", "w/6_0/inn 55",
  ]
  with_world(tree, () => {
    expect areas_section("-r 2 -b 100 --top 2", "--cuts 3") == """
      Areas over budget: 2
        1_0, 2_0: heaviest 1_0, 110 B
          cut 50 B: 3_0/tower, used by 3_0
          after: 0 over budget, 0 unverified, 2 within budget; heaviest 1_0, 60 B
        4_0, 5_0: heaviest 4_0, 105 B
          after: 0 over budget, 0 unverified, 2 within budget; heaviest 4_0, 55 B
        World after all cuts: 0 over budget, 0 unverified, 7 within budget
      """
  })
}

test "an area gets N cuts at most, and every area is counted" with scenarios {
  tree: List<Str> = [
    "w/0_0/a 50", "w/0_0/b 40", "w/0_0/c 30", "w/1_0/a 70", "w/3_0/a 65", "w/4_0/a 5",
  ]
  with_world(tree, () => {
    expect areas_section("-r 0 -b 60 --top 1", "--cuts 1") == """
      Areas over budget: 2
        0_0, 1_0: heaviest 0_0, 120 B
          cut 50 B: 0_0/a, used by 0_0
          after: 2 over budget, 0 unverified, 0 within budget; heaviest 0_0, 70 B
        World after all cuts: 3 over budget, 0 unverified, 1 within budget
      """
  })
}

test "cuts don't mend what couldn't be measured" with scenarios {
  tree: List<Str> = ["w/0_0/rock 20", "w/1_0/ship 90", "w/1_0/pier 30", "w/2_0/sand 5", "w/3_0 0"]
  with_world(tree, () => {
    expect areas_section("-r 1 -b 100 --top 1", "--cuts 2") == """
      Areas over budget: 1
        0_0, 1_0, 2_0: heaviest 1_0, 145 B
          cut 90 B: 1_0/ship, used by 1_0
          after: 0 over budget, 1 unverified, 2 within budget; heaviest 1_0, 55 B
        World after all cuts: 0 over budget, 2 unverified, 2 within budget
      """
  })
}

test "areas are listed without any cuts" with scenarios {
  tree: List<Str> = [
    "w/-1_-1/a 1100", "w/0_-1/a 1536", "w/-1_0/a 1536", "w/-1_1/a 1030", "w/0_1/a 1025",
    "w/1_2/a 1200", "w/1_1/a 1024",
  ]
  with_world(tree, () => {
    expect areas_section("-r 0 -b 1024 --top 2", "--cuts 0") == """
      Areas over budget: 2
        5 squares in -1_-1..0_1: heaviest 0_-1, 1.5 KiB (1,536 bytes)
          after: 5 over budget, 0 unverified, 0 within budget; heaviest 0_-1, 1.5 KiB (1,536 bytes)
        1_2: heaviest 1_2, 1.2 KiB (1,200 bytes)
          after: 1 over budget, 0 unverified, 0 within budget; heaviest 1_2, 1.2 KiB (1,200 bytes)
        World after all cuts: 6 over budget, 0 unverified, 1 within budget
      """
  })
}

test "there's no section of areas if no spot is over budget" with scenarios {
  with_world(street + each([], ["w/0_0/bad -> gone"]), () => {
    expect run_command("w -r 1 -b 1100 --cuts 3") == run_command("w -r 1 -b 1100")
  })
}

test "areas are counted even if none is listed" with scenarios {
  with_world(street, () => {
    expect areas_section("-r 1 -b 750 --top 0", "--cuts 3") == """
      Areas over budget: 1
        World after all cuts: 1 over budget, 0 unverified, 4 within budget
      """
  })
}

test "a cut is for every square that reaches the asset, by any name" with scenarios {
  tree: List<Str> = [
    "w/shared/oak 50",
    "w/0_0/hut 60",
    "w/0_0/oak -> ../shared/oak",
    "w/2_0/pack -> ../shared",
    "w/7_3/tree = w/shared/oak",
    "w/7_3/barn 55",
    "w/-9_3/far -> ../2_0",
  ]
  with_world(tree, () => {
    expect areas_section("-r 0 -b 100 --top 1", "--cuts 3") == """
      Areas over budget: 2
        0_0: heaviest 0_0, 110 B
          cut 50 B: shared/oak, used by 0_0, 2_0, -9_3, 7_3
          after: 0 over budget, 0 unverified, 1 within budget; heaviest 0_0, 60 B
        World after all cuts: 0 over budget, 0 unverified, 4 within budget
      """
  })
}

test "a cut's name can't send escape codes to the terminal" with scenarios {
  with_world(["w/0_0/a\u{1b}b 5"], () => {
    expect areas_section("-r 0 -b 1", "--cuts 1").contains("cut 5 B: 0_0/a\u{fffd}b, used by 0_0")
  })
}

test "an area's after figures include a later area's cuts" with scenarios {
  tree: List<Str> = [
    "w/0_0/hall 70", "w/0_0/yard 30", "w/1_0/field 0", "w/2_0/field 0", "w/3_0/bridge 40",
    "w/4_0/field 0", "w/5_0/field 0", "w/6_0/hut 35", "w/6_0/pen 40",
  ]
  with_world(tree, () => {
    expect areas_section("-r 2 -b 110 --top 2", "--cuts 1 --keep 6_0") == """
      Areas over budget: 2
        1_0, 2_0: heaviest 1_0, 140 B
          after: 0 over budget, 0 unverified, 2 within budget; heaviest 1_0, 100 B
        4_0, 5_0: heaviest 4_0, 115 B
          cut 40 B: 3_0/bridge, used by 3_0
          after: 0 over budget, 0 unverified, 2 within budget; heaviest 4_0, 75 B
        World after all cuts: 0 over budget, 0 unverified, 7 within budget
      """
  })
}
