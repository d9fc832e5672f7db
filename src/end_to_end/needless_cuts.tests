// --cuts: which of the cuts that were picked are dropped.
import server/scenarios
import ../main { areas_section, with_world }

// At radius 1 and with the gate kept, the yard is picked for 1_0 and then the bridge for 3_0. The
// bridge alone is enough for both.
const bridge_street: List<Str> = [
  "w/0_0/yard 30", "w/1_0/field 0", "w/2_0/bridge 80", "w/3_0/field 0", "w/4_0/gate 25",
]

test "a cut is dropped if a later one is enough" with scenarios {
  with_world(bridge_street, () => {
    expect areas_section("-r 1 -b 100 --top 2", "--cuts 5 --keep 4_0") == """
      Areas over budget: 2
        1_0: heaviest 1_0, 110 B
          after: 0 over budget, 0 unverified, 1 within budget; heaviest 1_0, 30 B
        3_0: heaviest 3_0, 105 B
          cut 80 B: 2_0/bridge, used by 2_0
          after: 0 over budget, 0 unverified, 1 within budget; heaviest 3_0, 25 B
        World after all cuts: 0 over budget, 0 unverified, 5 within budget
      """
  })
}

test "a cut stays if only an unlisted area's cut would make it needless" with scenarios {
  with_world(bridge_street, () => {
    expect areas_section("-r 1 -b 100 --top 1", "--cuts 5 --keep 4_0") == """
      Areas over budget: 2
        1_0: heaviest 1_0, 110 B
          cut 30 B: 0_0/yard, used by 0_0
          after: 0 over budget, 0 unverified, 1 within budget; heaviest 1_0, 80 B
        World after all cuts: 1 over budget, 0 unverified, 4 within budget
      """
  })
}

test "the other cuts keep their places when one is dropped" with scenarios {
  tree: List<Str> = [
    "w/0_0/barn 30", "w/0_0/cart 20", "w/0_0/hall 67", "w/1_0/field 0", "w/2_0/bridge 28",
    "w/3_0/field 0", "w/4_0/gate 80",
  ]
  with_world(tree, () => {
    expect areas_section("-r 1 -b 100 --top 2", "--cuts 5 --keep 0_0/hall --keep 4_0") == """
      Areas over budget: 2
        0_0, 1_0: heaviest 1_0, 145 B
          cut 20 B: 0_0/cart, used by 0_0
          after: 0 over budget, 0 unverified, 2 within budget; heaviest 0_0, 97 B
        3_0: heaviest 3_0, 108 B
          cut 28 B: 2_0/bridge, used by 2_0
          after: 0 over budget, 0 unverified, 1 within budget; heaviest 3_0, 80 B
        World after all cuts: 0 over budget, 0 unverified, 5 within budget
      """
  })
}

test "each cut is judged once, in the report's order" with scenarios {
  tree: List<Str> = [
    "w/0_0/hall 70", "w/0_0/yard 30", "w/1_0/field 0", "w/2_0/bridge 30", "w/3_0/field 0",
    "w/4_0/gate 75", "w/0_3/hall 71", "w/0_3/yard 30", "w/1_3/field 0", "w/2_3/bridge 30",
    "w/3_3/field 0", "w/4_3/gate 75",
  ]
  with_world(tree, () => {
    expect areas_section(
      "-r 1 -b 100 --top 4",
      "--cuts 2 --keep 0_0/hall --keep 0_3/hall --keep 4_0 --keep 4_3",
    ) == """
      Areas over budget: 4
        0_3, 1_3: heaviest 1_3, 131 B
          cut 30 B: 0_3/yard, used by 0_3
          cut 30 B: 2_3/bridge, used by 2_3
          after: 0 over budget, 0 unverified, 2 within budget; heaviest 0_3, 71 B
        1_0: heaviest 1_0, 130 B
          after: 0 over budget, 0 unverified, 1 within budget; heaviest 1_0, 100 B
        3_0: heaviest 3_0, 105 B
          cut 30 B: 2_0/bridge, used by 2_0
          after: 0 over budget, 0 unverified, 1 within budget; heaviest 3_0, 75 B
        3_3: heaviest 3_3, 105 B
          after: 0 over budget, 0 unverified, 1 within budget; heaviest 3_3, 75 B
        World after all cuts: 0 over budget, 0 unverified, 10 within budget
      """
  })
}

test "an area may be left over budget with fewer than N cuts" with scenarios {
  tree: List<Str> = [
    "w/0_0/farm 60", "w/1_0/mill 80", "w/2_0/field 0", "w/3_0/tower 65", "w/4_0/hut 35",
    "w/4_0/wall 50",
  ]
  with_world(tree, () => {
    expect areas_section("-r 1 -b 100 --top 1", "--cuts 2") == """
      Areas over budget: 1
        5 squares in 0_0..4_0: heaviest 3_0, 150 B
          cut 65 B: 3_0/tower, used by 3_0
          after: 2 over budget, 0 unverified, 3 within budget; heaviest 0_0, 140 B
        World after all cuts: 2 over budget, 0 unverified, 3 within budget
      """
  })
}

test "a cut stays if a spot that loads it is over budget anyway" with scenarios {
  with_world(bridge_street + ["w/-2_0/palace 120", "w/-1_0/field 0"], () => {
    expect areas_section("-r 1 -b 100 --top 3", "--cuts 5 --keep -2_0 --keep 4_0") == """
      Areas over budget: 3
        -2_0, -1_0: heaviest -1_0, 150 B
          kept assets alone are over budget at -2_0, -1_0
          after: 2 over budget, 0 unverified, 0 within budget; heaviest -2_0, 120 B
        1_0: heaviest 1_0, 110 B
          cut 30 B: 0_0/yard, used by 0_0
          after: 0 over budget, 0 unverified, 1 within budget; heaviest 1_0, 0 B
        3_0: heaviest 3_0, 105 B
          cut 80 B: 2_0/bridge, used by 2_0
          after: 0 over budget, 0 unverified, 1 within budget; heaviest 3_0, 25 B
        World after all cuts: 2 over budget, 0 unverified, 5 within budget
      """
  })
}

test "a spot that's only unverified needs no cut" with scenarios {
  with_world(bridge_street + ["w/0_0/yard.psd 90", "w/0_1 0"], () => {
    expect areas_section("-r 1 -b 100 --top 2 --ignore '*.psd'", "--cuts 5 --keep 4_0") == """
      Areas over budget: 2
        1_0: heaviest 1_0, 110 B
          after: 0 over budget, 1 unverified, 0 within budget; heaviest 1_0, 30 B
        3_0: heaviest 3_0, 105 B
          cut 80 B: 2_0/bridge, used by 2_0
          after: 0 over budget, 0 unverified, 1 within budget; heaviest 3_0, 25 B
        World after all cuts: 0 over budget, 3 unverified, 3 within budget
      """
  })
}
