// Plans which assets to cut, one area after another.
import ./areas { Area, rank }
import ./budget { Budget }
import ./ledger { Ledger }
import ./neighborhood { Neighborhood }
import ./patch { Patch }
import ./survey { Reading, Survey }
import ./world { World }

pub data Goal {
  neighborhood: Neighborhood,
  budget: Budget,
  top: Size,   // how many areas to plan
  cuts: Size,  // how many cuts each may have
  kept: Set<Size> = Set(),
}

pub data Cut { asset: Size, used_by: Patch }

pub data AreaPlan {
  area: Area,
  cuts: List<Cut>,
  hopeless: List<Size>,  // the spots whose kept assets alone are over budget
}

// Spots are indexes into the world's squares, and so are the readings. `after` has every cut made.
pub data Plan {
  area_count: Size,
  listed: List<AreaPlan>,
  before: List<Reading>,
  after: List<Reading>,
}

// `found` is the world's survey.
pub fn plan(world: World, found: Survey, goal: Goal) -> Plan {
  var ledger = Ledger.new(world, goal.neighborhood, found)
  before = copy ledger.readings
  all = areas.find(before, goal.budget)
  is_hopeless = find_hopeless(world, goal)

  var listed = List<AreaPlan>()
  for area in all.first_items(goal.top) {
    cuts = cut_down(edit ledger, world, area.spots.filter(i => not is_hopeless[i]), goal)
    listed.push(AreaPlan { area, cuts, hopeless: area.spots.filter(i => is_hopeless[i]) })
  }

  Plan { area_count: all.size, listed, before, after: ledger.readings }
}

// Returns, by square, whether the kept assets alone are over budget there.
fn find_hopeless(world: World, goal: Goal) -> List<Bool> {
  if goal.kept.is_empty() { return List.filled(world.squares.size, false) }

  var kept_only = copy world
  for i, edit asset in kept_only.assets {
    if not goal.kept.has(i) { asset.length = 0 }
  }

  readings = survey.survey(kept_only, goal.neighborhood).by_square(kept_only)
  readings.map(reading => reading.bytes > goal.budget)
}

// Makes one area's cuts. None of `spots` is hopeless.
fn cut_down(edit ledger: Ledger, world: World, spots: [Size], goal: Goal) -> List<Cut> {
  var cuts = List<Cut>()
  while cuts.size < goal.cuts {
    asset = next_cut(ledger, world, spots, goal) else break
    users = ledger.cut(world, asset)
    cuts.push(Cut { asset, used_by: patch.of(users.map(i => world.squares[i].spot)) })
  }

  cuts
}

// Returns the asset to cut for the heaviest of `spots`, or none if they all fit.
fn next_cut(ledger: Ledger, world: World, spots: [Size], goal: Goal) -> Size? {
  heaviest = try spots.min_by(i => rank(ledger.readings[i]))
  excess = ledger.readings[heaviest].bytes - goal.budget
  if excess <= 0 { return none }

  candidates = ledger.assets_at(world, heaviest).filter(asset => not goal.kept.has(asset))
  choose(world, candidates, excess) else panic("more than the kept assets is loaded")
}

// Returns the shortest that alone saves `excess` bytes, or else the longest. Ties go by path.
fn choose(world: World, candidates: [Size], excess: i128) -> Size? {
  candidates.min_by(i => {
    asset = world.assets[i]
    is_enough = asset.length >= excess
    (not is_enough, if is_enough { asset.length } else { -asset.length }, asset.path[..])
  })
}
