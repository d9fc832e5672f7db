import ./neighborhood { Shape }
import ./samples { AssetIndex, Sample, assets_in, has_problem, length_of, squares_around, without }
import ./world { Asset, Folder, Spot, Square }

// A slow plan that's written from the ticket's words. It deletes each cut, and counts afresh.
data SlowArea { spots: Set<Spot>, heaviest: Spot, cuts: List<(Size, Patch)>, hopeless: Set<Spot> }

fn loaded(world: World, goal: Goal, spot: Spot) -> Set<Size> {
  assets_in(world, squares_around(world, spot, goal.neighborhood))
}

fn total(world: World, goal: Goal, spot: Spot) -> Int {
  length_of(world, loaded(world, goal, spot))
}

// Returns those of `spots` that are over budget, heaviest first and then row by row.
fn over_budget(world: World, goal: Goal, spots: [Spot]) -> List<Spot> {
  spots
    .filter(spot => total(world, goal, spot) > goal.budget)
    .sorted_by(spot => (-total(world, goal, spot), spot.y, spot.x))
}

// Each area begins with its heaviest spot.
fn slow_areas(world: World, goal: Goal) -> List<List<Spot>> {
  var left = over_budget(world, goal, world.squares.map(square => square.spot))
  var found = List<List<Spot>>()
  while not left.is_empty() {
    var area: List<Spot> = [left.remove(0)]
    while left.find_where(spot => area.any(other => spot.borders(other))) is some(at) {
      area.push(left.remove(at))
    }

    found.push(area)
  }

  found
}

fn slow_choice(world: World, goal: Goal, spot: Spot) -> Size {
  by_path =
    loaded(world, goal, spot).difference(goal.kept).keys().sorted_by(i => world.assets[i].path)
  enough = by_path.filter(i => total(without(world, [i]), goal, spot) <= goal.budget)
  if enough.is_empty() { return by_path.sorted_by(i => -world.assets[i].length)[0] }
  enough.sorted_by(i => world.assets[i].length)[0]
}

fn slow_picks(take original: World, goal: Goal) -> List<SlowArea> {
  var world = original
  var listed = List<SlowArea>()
  all = slow_areas(world, goal)
  for spots in all.first_items(goal.top) {
    hopeless = spots.filter(
      spot => length_of(world, loaded(world, goal, spot).intersection(goal.kept)) > goal.budget
    )
    var cuts = List<(Size, Patch)>()
    for _ in 0..goal.cuts {
      spot = over_budget(world, goal, spots).first_where(each => not hopeless.has(each)) else break
      asset = slow_choice(world, goal, spot)
      users = world.squares.filter(square => assets_in(world, [square]).has(asset))
      cuts.push((asset, patch.of(users.map(square => square.spot))))
      world = without(world, [asset])
    }

    listed.push(SlowArea {
      spots: Set.of(spots),
      heaviest: spots[0],
      cuts,
      hopeless: Set.of(hopeless),
    })
  }

  listed
}

fn assets_of(listed: [SlowArea]) -> List<Size> {
  listed.flat_map(area => area.cuts.map(cut => cut.0))
}

fn is_needless(world: World, goal: Goal, cuts: [Size], asset: Size) -> Bool {
  put_back = without(world, cuts.filter(other => other != asset))
  not world.squares.any(square => {
    loaded(put_back, goal, square.spot).has(asset)
      and total(put_back, goal, square.spot) > goal.budget
  })
}

fn slow_plan(world: World, goal: Goal) -> List<SlowArea> {
  var listed = slow_picks(world, goal)
  picked = assets_of(listed)
  for asset in picked {
    if is_needless(world, goal, assets_of(listed), asset) {
      for edit area in listed { area.cuts.retain(cut => cut.0 != asset) }
    }
  }

  listed
}

fn expect_slow_plan(world: World, goal: Goal) {
  found = plan(world, survey.survey(world, goal.neighborhood), goal)
  expect found.area_count == slow_areas(world, goal).size

  slow = slow_plan(world, goal)
  cut_world = without(world, assets_of(slow))
  expect slow == found.listed.map(each => SlowArea {
    spots: Set.of(each.area.squares.map(i => world.squares[i].spot)),
    heaviest: world.squares[each.area.heaviest].spot,
    cuts: each.cuts.map(cut => (cut.asset, cut.used_by)),
    hopeless: Set.of(each.hopeless.map(i => world.squares[i].spot)),
  })

  expect found.after == world.squares.map(square => Reading {
    spot: square.spot,
    bytes: total(cut_world, goal, square.spot),
    is_incomplete: has_problem(
      cut_world,
      squares_around(cut_world, square.spot, goal.neighborhood),
    ),
  })
}

type Few = Int where 0 <= it <= 4

data SmallGoal {
  radius: Few,
  shape: Shape,
  budget: Few,
  top: Few,
  cuts: Few,
  kept: List<AssetIndex>,
}

fn SmallGoal.goal(self) -> Goal {
  Goal {
    neighborhood: Neighborhood { radius: @radius / 2, shape: @shape },
    budget: 2 * @budget,
    top: @top,
    cuts: @cuts,
    kept: Set.of(@kept.first_items(3).map(asset => Size(asset))),
  }
}

// Short assets make for many ties, and their paths aren't in the order of their indexes.
fn short_assets(lengths: [Few; 8]) -> List<Asset> {
  List.filled_by(8, i => Asset { path: "asset{i * 3 % 8}", length: lengths[i] })
}

test "the plan is the slow one, whatever the links" (
  sample: Sample,
  lengths: [Few; 8],
  goal: SmallGoal,
) {
  expect_slow_plan(World { ..sample.world(), assets: short_assets(lengths) }, goal.goal())
}

test "the plan is the slow one on a full map" (
  contents: [(AssetIndex?, AssetIndex?); 14],
  lengths: [Few; 8],
  goal: SmallGoal,
) {
  world = World {
    assets: short_assets(lengths),
    folders: contents.map(((a, b)) => Folder { assets: [a, b].filter_map(i => Size(try i)) }),
    subfolders: List.filled(14, List<Size>()),
    squares: List.filled_by(14, i => Square { spot: Spot { x: i / 2, y: i % 2 }, folder: i }),
  }

  expect_slow_plan(world, goal.goal())
}

// Most spots here are over budget and share assets with the next, so cuts are often needless.
test "the plan is the slow one on a crowded street" (
  lengths: [Few; 8],
  kept: AssetIndex,
  top: Few,
) {
  world = World {
    assets: List.filled_by(8, i => Asset { path: "asset{i}", length: 2 + (i + lengths[i]) % 5 }),
    folders: List.filled_by(8, i => Folder { assets: [i] }),
    subfolders: List.filled(8, List<Size>()),
    squares: List.filled_by(8, i => Square { spot: Spot { x: i, y: 0 }, folder: i }),
  }

  expect_slow_plan(world, Goal {
    neighborhood: Neighborhood { radius: 1, shape: :square },
    budget: each(6, 9, 12),
    top: top + 1,
    cuts: each(2, 8),
    kept: Set.of([Size(kept)]),
  })
}

test "a total that's too large for an Int is cut down" {
  longest = Int.max_value()
  world = World {
    assets: ["c", "b", "a"].map(path => Asset { path, length: longest }),
    folders: [Folder { assets: [0, 1, 2] }],
    subfolders: [[]],
    squares: [Square { spot: Spot { x: 0, y: 0 }, folder: 0 }],
  }

  neighborhood = Neighborhood { radius: 3_037_000_499, shape: :circle }
  goal = Goal { neighborhood, budget: longest, top: 1, cuts: 9 }
  found = plan(world, survey.survey(world, neighborhood), goal)
  expect found.listed[0].cuts.map(cut => cut.asset) == [2, 1]
  expect found.after[0].bytes == longest
}
