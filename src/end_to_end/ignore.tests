// --ignore, by itself and with --cuts and --keep.
import server/scenarios { run_command }
import ../main { areas_section, legend, listed_problems, refusal, with_world }

test "ignored files are in no figure, and the heading gives the patterns" with scenarios {
  tree: List<Str> = [
    "w/0_0/cliff.psd 200",
    "w/0_0/cliff.tex 40",
    "w/1_0/.DS_Store 6",
    "w/1_0/hut.mesh 30",
    "w/2_0/art/old/well.psd 90",
    "w/2_0/well.mesh 20",
    "w/shared/oak.psd 50",
  ]
  with_world(tree, () => {
    result = run_command("w -r 1 -b 100 --top 2 --ignore '*.psd' --ignore .DS_Store")
    expect result.exit_code == 0 and result.stderr == ""
    expect result.stdout == """
      World:   3 squares, 3 distinct assets, 90 B
      Radius:  1 (square)
      Budget:  100 B
      Ignored: *.psd, .DS_Store
      Folders that aren't squares: shared

         0 1 2

      0  = + -

      {legend}

      Heaviest spots
        1_0: 90 B, within budget by 10 B
                40 B  44%  0_0/cliff.tex
                30 B  33%  1_0/hut.mesh
                20 B  22%  2_0/well.mesh
        0_0: 70 B, within budget by 30 B
                40 B  57%  0_0/cliff.tex
                30 B  43%  1_0/hut.mesh

      Worst crossings
        2_0 -> 1_0: 40 B to load
                40 B 100%  0_0/cliff.tex
        0_0 -> 1_0: 20 B to load
                20 B 100%  2_0/well.mesh

      Spots: 0 over budget, 0 unverified, 3 within budget

      """
  })
}

test "a pattern matches the whole name, and case matters" with scenarios {
  tree: List<Str> = [
    "w/0_0/.psd 11",
    "w/0_0/.sky.psd 12",
    "w/0_0/a-b-a-b-a 17",
    "w/0_0/ab 10",
    "w/0_0/aba 16",
    "w/0_0/abab 5",
    "w/0_0/my_tmp 15",
    "w/0_0/sky.PSD 30",
    "w/0_0/sky.psd.psd 13",
    "w/0_0/sky.psd.tex 25",
    "w/0_0/skypsd 20",
    "w/0_0/tmp 14",
  ]
  with_world(tree, () => {
    result = run_command(
      "w -r 0 -b 100 --top 1 --assets 9 --ignore '*.psd' --ignore 'tmp*' --ignore 'a*b*a'"
    )
    expect result.exit_code == 1 and result.stderr == ""
    expect result.stdout == """
      World:   1 square, 6 distinct assets, 105 B
      Radius:  0 (square)
      Budget:  100 B
      Ignored: *.psd, tmp*, a*b*a

         0

      0  #

      {legend}

      Heaviest spots
        0_0: 105 B, over budget by 5 B
                30 B  29%  0_0/sky.PSD
                25 B  24%  0_0/sky.psd.tex
                20 B  19%  0_0/skypsd
                15 B  14%  0_0/my_tmp
                10 B  10%  0_0/ab
                 5 B   5%  0_0/abab

      Spots: 1 over budget, 0 unverified, 0 within budget

      """
  })
}

test "a question mark and brackets in a pattern stand for themselves" with scenarios {
  patterns = "--ignore 'lod?.mesh' --ignore '[ab].tex' --ignore '*.blend1'"
  tree: List<Str> = [
    "w/0_0/[ab].tex 60", "w/0_0/a.tex 25", "w/0_0/lod1.mesh 50", "w/0_0/lod?.mesh 70",
  ]
  with_world(tree, () => {
    result = run_command("w -r 0 -b 100 --top 1 --assets 9 {patterns}")
    expect result.exit_code == 0 and result.stderr == ""
    expect result.stdout == """
      World:   1 square, 2 distinct assets, 75 B
      Radius:  0 (square)
      Budget:  100 B
      Ignored: lod?.mesh, [ab].tex, *.blend1

         0

      0  =

      {legend}

      Heaviest spots
        0_0: 75 B, within budget by 25 B
                50 B  67%  0_0/lod1.mesh
                25 B  33%  0_0/a.tex

      Spots: 0 over budget, 0 unverified, 1 within budget

      """
  })
}

test "a folder or a square isn't ignored by its name" with scenarios {
  tree: List<Str> = [
    "w/0_0/layers.psd/sky.psd 80",
    "w/0_0/layers.psd/sky.tex 60",
    "w/1_0/sketch.psd 70",
    "w/2_0/road.mesh 10",
  ]
  with_world(tree, () => {
    result = run_command("w -r 0 -b 50 --top 2 --ignore '*.psd' --ignore 2_0")
    expect result.exit_code == 1 and result.stderr == ""
    expect result.stdout == """
      World:   3 squares, 2 distinct assets, 70 B
      Radius:  0 (square)
      Budget:  50 B
      Ignored: *.psd, 2_0

         0 1 2

      0  # . .

      {legend}

      Heaviest spots
        0_0: 60 B, over budget by 10 B
                60 B 100%  0_0/layers.psd/sky.tex
        2_0: 10 B, within budget by 40 B
                10 B 100%  2_0/road.mesh

      Worst crossings
        1_0 -> 0_0: 60 B to load
                60 B 100%  0_0/layers.psd/sky.tex
        1_0 -> 2_0: 10 B to load
                10 B 100%  2_0/road.mesh

      Spots: 1 over budget, 0 unverified, 2 within budget

      """
  })
}

test "an ignored file is neither cut nor counted among the kept assets" with scenarios {
  tree: List<Str> = [
    "w/0_0/cart.mesh 45",
    "w/0_0/cart.psd 25",
    "w/0_0/dog.mesh 10",
    "w/0_0/town/hall.mesh 80",
    "w/0_0/town/hall.psd 150",
    "w/1_0/field.mesh 20",
    "w/1_0/field.psd 120",
  ]
  with_world(tree, () => {
    result =
      run_command("w -r 0 -b 100 --top 2 --assets 0 --cuts 2 --keep 0_0/town --ignore '*.psd'")
    expect result.exit_code == 1 and result.stderr == ""
    expect result.stdout == """
      World:   2 squares, 4 distinct assets, 155 B
      Radius:  0 (square)
      Budget:  100 B
      Ignored: *.psd

         0 1

      0  @ .

      {legend}

      Heaviest spots
        0_0: 135 B, over budget by 35 B
        1_0: 20 B, within budget by 80 B

      Worst crossings
        1_0 -> 0_0: 135 B to load
        0_0 -> 1_0: 20 B to load

      Areas over budget: 1
        0_0: heaviest 0_0, 135 B
          cut 45 B: 0_0/cart.mesh, used by 0_0
          after: 0 over budget, 0 unverified, 1 within budget; heaviest 0_0, 90 B
        World after all cuts: 0 over budget, 0 unverified, 2 within budget

      Spots: 1 over budget, 0 unverified, 1 within budget

      """
  })
}

test "a square with only ignored files is still a square" with scenarios {
  tree: List<Str> = ["w/0_0/barn 10", "w/1_0/.hidden 20"]
  with_world(tree, () => {
    result = run_command("w -r 1 -b 0 --cuts 1 --ignore '*'")
    expect result.exit_code == 0 and result.stderr == ""
    expect result.stdout == """
      World:   2 squares, 0 distinct assets, 0 B
      Radius:  1 (square)
      Budget:  0 B
      Ignored: *

         0 1

      0  . .

      {legend}

      Heaviest spots
        0_0: 0 B, within budget by 0 B
        1_0: 0 B, within budget by 0 B

      Spots: 0 over budget, 0 unverified, 2 within budget

      """
  })
}

test "a pattern that's empty or has a slash is refused" with scenarios {
  with_world(["w/0_0/art/cliff.psd 5"], () => {
    expect run_command("w -r 0 -b 100 --ignore '*.bak' --ignore '{each("", "art/*.psd", "/")}'")
      == refusal(
        "--ignore takes a pattern for a file's name, which can't be empty or have a / (see --help)"
      )
  })
}

test "a pattern may start with a dash, be repeated or hold an escape code" with scenarios {
  with_world(["w/0_0/-old.tex 5"], () => {
    result = run_command("w -r 0 -b 0 --ignore '-old*' --ignore '\u{1b}' --ignore '-old*'")
    expect result.exit_code == 0
    expect result.stdout.lines()[3] == "Ignored: -old*, \u{fffd}, -old*"
  })
}

test "a broken link fails the survey even if its name is ignored" with scenarios {
  with_world(["w/0_0/cliff.psd -> gone"], () => {
    result = run_command("w -r 0 -b 1G --ignore '*.psd'")
    expect result.exit_code == 1 and listed_problems(result) == ["0_0/cliff.psd"]
  })
}

test "a square doesn't use a cut that it reaches only by an ignored name" with scenarios {
  with_world(["w/0_0/sky.psd 50", "w/2_0/sky.tex -> ../0_0/sky.psd"], () => {
    expect areas_section("-r 0 -b 10 --ignore '*.psd'", "--cuts 1")
      .contains("cut 50 B: 0_0/sky.psd, used by 2_0\n")
  })
}

test "a file that's kept by an ignored name isn't cut under another" with scenarios {
  kept = each("art", "art/sky.psd")
  with_world(["w/art/sky.psd 50", "w/0_0/sky.tex = w/art/sky.psd", "w/0_0/hut 60"], () => {
    expect areas_section("-r 0 -b 100 --ignore '*.psd'", "--cuts 9 --keep {kept}") == """
      Areas over budget: 1
        0_0: heaviest 0_0, 110 B
          cut 60 B: 0_0/hut, used by 0_0
          after: 0 over budget, 0 unverified, 1 within budget; heaviest 0_0, 50 B
        World after all cuts: 0 over budget, 0 unverified, 1 within budget
      """
  })
}
