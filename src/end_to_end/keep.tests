// --keep, and the files that are kept without it.
import server/scenarios { run_command }
import ../main { areas_section, refusal, with_world }

test "a spot whose kept assets alone are over budget is passed over" with scenarios {
  tree: List<Str> = [
    "w/0_0/castle 80",
    "w/0_0/props/cart 30",
    "w/0_0/props/well 15",
    "w/1_0/story/hero 70",
    "w/1_0/story/voice/intro 40",
    "w/1_0/bush 35",
  ]
  with_world(tree, () => {
    expect areas_section("-r 0 -b 100 --top 2", "--cuts 9 --keep 0_0/castle --keep 1_0/story")
      == """
        Areas over budget: 1
          0_0, 1_0: heaviest 1_0, 145 B
            cut 30 B: 0_0/props/cart, used by 0_0
            kept assets alone are over budget at 1_0
            after: 1 over budget, 0 unverified, 1 within budget; heaviest 1_0, 145 B
          World after all cuts: 1 over budget, 0 unverified, 1 within budget
        """
  })
}

test "a kept folder that no square loads protects its assets, and isn't reported" with scenarios {
  tree: List<Str> = [
    "w/-1_0/hero 50",
    "w/-1_0/ship 40",
    "w/-1_0/tower 30",
    "w/-1_0/bush 5",
    "story/a = w/-1_0/hero",
    "story/b -> ../w/-1_0/ship",
    "story/bad -> gone",
    "story/unused 999",
  ]
  with_world(tree, () => {
    expect areas_section("-r 0 -b 120", "--cuts 9 --keep ../story --keep -1_0/bush") == """
      Areas over budget: 1
        -1_0: heaviest -1_0, 125 B
          cut 30 B: -1_0/tower, used by -1_0
          after: 0 over budget, 0 unverified, 1 within budget; heaviest -1_0, 95 B
        World after all cuts: 0 over budget, 0 unverified, 1 within budget
      """
  })
}

test "a file that's named as a square isn't cut, since the square would go too" with scenarios {
  square = each("w/5_5 -> 0_0/big", "w/5_5 = w/0_0/big")
  with_world(["w/0_0/big 50", "w/0_0/a 8", "w/0_0/b 7", square], () => {
    expect areas_section("-r 0 -b 50", "--cuts 9") == """
      Areas over budget: 1
        0_0: heaviest 0_0, 65 B
          cut 8 B: 0_0/a, used by 0_0
          cut 7 B: 0_0/b, used by 0_0
          after: 0 over budget, 0 unverified, 1 within budget; heaviest 0_0, 50 B
        World after all cuts: 0 over budget, 1 unverified, 1 within budget
      """
  })
}

test "a path to keep that leads nowhere is refused, even if nothing is over budget" with scenarios {
  with_world(["w/0_0/castle 80"], () => {
    expect run_command("w -r 0 -b {each(50, 80)} --top 5 --assets 0 --cuts 1 --keep 0_0/castel")
      == refusal("--keep 0_0/castel: no such file or folder")
  })
}

test "--keep needs --cuts" with scenarios {
  with_world(["w/0_0/castle 80"], () => {
    expect run_command("w -r 0 -b 50 --keep 0_0/castle")
      == refusal("--keep needs --cuts (see --help)")
  })
}
