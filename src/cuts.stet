// Plans which assets to cut, one area after another.
import ./areas { Area }
import ./budget { Budget }
import ./fresh_count { asset_length, bytes_among, bytes_at, is_in, is_loaded_at, problem_at }
import ./ledger { Ledger, has_to_go, only_fills_room }
import ./neighborhood { Neighborhood }
import ./patch { Patch }
import ./survey { Reading, Survey }
import ./world { Asset, Spot, World }
import ./worst { spot_outranks }

part proofs/cuts

pub data Goal {
  neighborhood: Neighborhood,
  budget: Budget,
  top: Size,   // how many areas to plan
  cuts: Size,  // how many cuts each may have
  kept: Set<Size> = Set(),
}

// `square` is the one that it was picked for.
pub data Cut { asset: Size, square: Size, used_by: Patch }

pub data AreaPlan {
  area: Area,
  cuts: List<Cut>,
  hopeless: List<Size>,  // the squares whose kept assets alone are over budget
}

// The readings are by square, and `after` has every cut made.
pub data Plan {
  area_count: Size,
  listed: List<AreaPlan>,
  before: List<Reading>,
  after: List<Reading>,
}

pub spec fn has_cut(cuts: [Cut], asset: Int) -> Bool {
  any cut in cuts { cut.asset == asset }
}

pub spec fn is_cut(listed: [AreaPlan], asset: Int) -> Bool {
  any each in listed { has_cut(each.cuts, asset) }
}

pub spec fn cuts_nothing_twice(listed: [AreaPlan]) -> Bool {
  every j, each in listed {
    has_no_repeat(each.cuts) and every cut in each.cuts {
      every i in 0..j { not has_cut(listed[i].cuts, cut.asset) }
    }
  }
}

pub spec fn spares(listed: [AreaPlan], kept: Set<Size>) -> Bool {
  every each in listed {
    every cut in each.cuts { not kept.has(cut.asset) }
  }
}

pub spec fn needs_every_cut(
  listed: [AreaPlan],
  world: World,
  neighborhood: Neighborhood,
  budget: Int,
  after: [Reading],
) -> Bool {
  every each in listed {
    every cut in each.cuts { has_to_go(world, neighborhood, budget, after, cut.asset) }
  }
}

// Each "after" reading is a fresh count at its square, without the assets that are cut.
pub spec fn Plan.foretells(self, world: World, neighborhood: Neighborhood) -> Bool {
  @after.size == world.squares.size and every i, reading in @after {
    reading.spot == world.squares[i].spot
      and reading.bytes
        == bytes_among(world, neighborhood, reading.spot, asset => not is_cut(@listed, asset))
      and reading.is_incomplete == problem_at(world, neighborhood, reading.spot)
  }
}

spec fn kept_bytes(world: World, goal: Goal, spot: Spot) -> Int {
  bytes_among(world, goal.neighborhood, spot, asset => is_in(goal.kept, asset))
}

// The area has all the cuts that it may, or else only its hopeless squares are still over budget.
spec fn AreaPlan.is_finished(self, readings: [Reading], goal: Goal) -> Bool {
  @cuts.size == goal.cuts
    or (@cuts.size < goal.cuts and every i in @area.squares {
      @hopeless.has(i) or (i < readings.size and readings[i].bytes <= goal.budget)
    })
}

spec fn AreaPlan.knows_hopeless(self, world: World, goal: Goal) -> Bool {
  every i, square in world.squares {
    @hopeless.has(i)
      == (@area.squares.has(i) and kept_bytes(world, goal, square.spot) > goal.budget)
  }
}

// `found` is the world's survey.
pub fn plan(world: World, found: Survey, goal: Goal) -> Plan {
  proved require found.is_exact(world, goal.neighborhood)
  claim result.foretells(world, goal.neighborhood)
  claim spares(result.listed, goal.kept) and cuts_nothing_twice(result.listed)
  claim needs_every_cut(result.listed, world, goal.neighborhood, goal.budget, result.after)
  claim result.listed.size == min(goal.top, result.area_count)
  claim every each in result.listed {
    each.cuts.size <= goal.cuts and each.knows_hopeless(world, goal)
  }

  var ledger = Ledger.new(world, goal.neighborhood, found)
  before = copy ledger.readings
  all = areas.find(before, goal.budget)
  picked = pick_cuts(edit ledger, world, all.first_items(goal.top), goal)
  listed = drop_needless(edit ledger, world, picked, goal)

  prove every square in world.squares {
    bytes_among(world, goal.neighborhood, square.spot, asset => not is_in(ledger.gone, asset))
      == bytes_among(world, goal.neighborhood, square.spot, asset => not is_cut(listed, asset))
  } by {
    same_assets(
      world,
      goal.neighborhood,
      square.spot,
      asset => not is_in(ledger.gone, asset),
      asset => not is_cut(listed, asset),
    )
  }

  Plan { area_count: all.size, listed, before, after: ledger.readings }
}

fn pick_cuts(edit ledger: Ledger, world: World, areas: [Area], goal: Goal) -> List<AreaPlan> {
  proved require ledger.is_in_step(world),
    ledger.neighborhood == goal.neighborhood,
    ledger.gone.is_empty()
  claim has_made(ledger, world, result, goal) and result.size == areas.size
  claim spares(result, goal.kept) and cuts_nothing_twice(result)
  claim every each in result {
    each.is_finished(ledger.readings, goal) and each.knows_hopeless(world, goal)
  }

  is_hopeless = find_hopeless(world, goal)
  var picked = List<AreaPlan>()
  for area in areas {
    cuts = cut_down(edit ledger, world, area.squares.filter(i => not is_hopeless[i]), goal)
    picked.push(AreaPlan { area, cuts, hopeless: area.squares.filter(i => is_hopeless[i]) })
  }

  picked
}

// Goes through the cuts once, in order. Totals only rise, so a cut that's needed stays needed.
fn drop_needless(
  edit ledger: Ledger,
  world: World,
  picked: [AreaPlan],
  goal: Goal,
) -> List<AreaPlan> {
  proved require has_made(ledger, world, picked, goal), cuts_nothing_twice(picked)
  claim has_made(ledger, world, result, goal) and cuts_nothing_twice(result)
  claim needs_every_cut(result, world, goal.neighborhood, goal.budget, ledger.readings)

  // Dropping a cut never puts a spot over budget, or further over.
  claim only_fills_room(old ledger.readings, ledger.readings, goal.budget)

  // No cut is added or moved to another area.
  claim result.size == picked.size and are_trimmed(result, picked)

  var listed = List<AreaPlan>()
  for done, each in picked {
    invariant listed.size == done and are_trimmed(listed, picked)
    invariant every asset: Size {
      ledger.gone.has(asset)
        == (is_cut(listed, asset) or any i in done..picked.size { has_cut(picked[i].cuts, asset) })
    }

    // Undoing this area's cuts can't make an earlier area's needless.
    invariant needs_every_cut(listed, world, goal.neighborhood, goal.budget, ledger.readings)

    listed.push(AreaPlan { ..each, cuts: needed_cuts(edit ledger, world, each.cuts, goal.budget) })
  }

  listed
}

// Undoes each of one area's cuts that's needless, and returns the others.
fn needed_cuts(edit ledger: Ledger, world: World, cuts: [Cut], budget: Budget) -> List<Cut> {
  proved require ledger.is_in_step(world), has_no_repeat(cuts)
  proved require every cut in cuts {
    ledger.gone.has(cut.asset) and cut.helps_its_square(world, ledger.neighborhood)
  }

  claim has_dropped_needless(result, cuts, old ledger, ledger, world, budget)

  var needed = List<Cut>()
  for done, cut in cuts {
    invariant has_dropped_needless(needed, cuts[..done], old ledger, ledger, world, budget)

    // Most cuts are still needed where they were picked, which saves a search of the map.
    if ledger.readings[cut.square].bytes + world.assets[cut.asset].length <= budget {
      ledger.put_back_if_it_fits(world, cut.asset, budget)
    }

    if ledger.gone.has(cut.asset) { needed.push(cut) }
  }

  needed
}

// Returns, by square, whether the kept assets alone are over budget there.
fn find_hopeless(world: World, goal: Goal) -> List<Bool> {
  claim result.size == world.squares.size
  claim every i, square in world.squares {
    result[i] == (kept_bytes(world, goal, square.spot) > goal.budget)
  }

  if goal.kept.is_empty() { return List.filled(world.squares.size, false) }

  var kept_only = copy world
  for i, edit asset in kept_only.assets {
    if not goal.kept.has(i) { asset.length = 0 }
  }

  readings = survey.survey(kept_only, goal.neighborhood).by_square(kept_only)
  prove every square in world.squares {
    bytes_at(kept_only, goal.neighborhood, square.spot) == kept_bytes(world, goal, square.spot)
  } by {
    only_kept(world, kept_only, goal, square.spot)
  }

  readings.map(reading => reading.bytes > goal.budget)
}

// Makes one area's cuts. None of `squares` is hopeless.
fn cut_down(edit ledger: Ledger, world: World, squares: [Size], goal: Goal) -> List<Cut> {
  proved require ledger.is_in_step(world)
  claim ledger.is_in_step(world) and ledger.neighborhood == old ledger.neighborhood
  claim every asset: Size {
    ledger.gone.has(asset) == ((old ledger.gone).has(asset) or has_cut(result, asset))
  }

  claim has_no_repeat(result) and every cut in result {
    not goal.kept.has(cut.asset)
      and not (old ledger.gone).has(cut.asset)
      and cut.helps_its_square(world, ledger.neighborhood)
  }

  claim every i, reading in ledger.readings { reading.bytes <= (old ledger.readings)[i].bytes }
  claim result.size == goal.cuts
    or (result.size < goal.cuts and all_fit(ledger.readings, squares, goal.budget))

  var cuts = List<Cut>()
  while cuts.size < goal.cuts {
    Pick { square, asset } = next_cut(ledger, world, squares, goal) else break
    users = ledger.cut(world, asset)
    cuts.push(Cut { asset, square, used_by: patch.of(users.map(i => world.squares[i].spot)) })
  }

  cuts
}

spec fn can_cut(ledger: Ledger, world: World, goal: Goal, spot: Spot, asset: Size) -> Bool {
  is_loaded_at(world, ledger.neighborhood, spot, asset)
    and not goal.kept.has(asset)
    and not ledger.gone.has(asset)
}

// Whether `a` is a better cut than `b`, for a spot that's `excess` bytes over budget.
spec fn is_better(a: Asset, b: Asset, excess: Int) -> Bool {
  if a.length == b.length {
    a.path < b.path
  } else if b.length >= excess {
    excess <= a.length < b.length
  } else {
    a.length > b.length
  }
}

spec fn is_best_cut(
  ledger: Ledger,
  world: World,
  goal: Goal,
  reading: Reading,
  asset: Size,
) -> Bool {
  asset < world.assets.size
    and can_cut(ledger, world, goal, reading.spot, asset)
    and every i, other in world.assets {
      if can_cut(ledger, world, goal, reading.spot, i) {
        not is_better(other, world.assets[asset], reading.bytes - goal.budget)
      }
    }
}

data Pick { square: Size, asset: Size }

// Returns the heaviest of `squares` and the asset to cut for it, or none if they all fit.
fn next_cut(ledger: Ledger, world: World, squares: [Size], goal: Goal) -> Pick? {
  proved require ledger.is_in_step(world)
  claim every i in squares { i < ledger.readings.size }
  claim (result is none) == all_fit(ledger.readings, squares, goal.budget)
  claim if result is some(pick) {
    squares.has(pick.square)
      and every other in squares {
        not spot_outranks(ledger.readings[other], ledger.readings[pick.square])
      }
      and is_best_cut(ledger, world, goal, ledger.readings[pick.square], pick.asset)
  }

  heaviest = try squares.min_by(i => worst.rank(ledger.readings[i]))
  excess = ledger.readings[heaviest].bytes - goal.budget
  if excess <= 0 { return none }

  candidates = ledger.assets_at(world, heaviest).filter(asset => not goal.kept.has(asset))
  asset = choose(world, candidates, excess) else panic("more than the kept assets is loaded")
  Pick { square: heaviest, asset }
}

// Returns the shortest that alone saves `excess` bytes, or else the longest. Ties go by path.
fn choose(world: World, candidates: [Size], excess: i128) -> Size? {
  claim (result is none) == candidates.is_empty()
  claim if result is some(chosen) {
    candidates.has(chosen) and chosen < world.assets.size and every i in candidates {
      i < world.assets.size and not is_better(world.assets[i], world.assets[chosen], excess)
    }
  }

  candidates.min_by(i => {
    asset = world.assets[i]
    is_enough = asset.length >= excess
    (not is_enough, if is_enough { asset.length } else { -asset.length }, asset.path[..])
  })
}
