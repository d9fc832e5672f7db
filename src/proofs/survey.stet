// Why a window with the right squares in it gives a fresh count, and why no border is missed.
part of survey

// The window has just the squares that are due at either of two stops, which may be the same.
spec fn holds_stops(
  window: Window,
  world: World,
  neighborhood: Neighborhood,
  stops: [Stop],
  a: Int,
  b: Int,
) -> Bool {
  window.is_loaded.size == world.squares.size and every i in 0..world.squares.size {
    window.is_loaded[i]
      == (is_due(world, neighborhood, stops, a, i) or is_due(world, neighborhood, stops, b, i))
  }
}

proof fn one_neighborhood(
  window: Window,
  world: World,
  neighborhood: Neighborhood,
  stops: [Stop],
  at: Int,
) {
  require window.is_in_step(world),
    0 <= at < stops.size,
    holds_stops(window, world, neighborhood, stops, at, at)
  claim window.bytes() == bytes_at(world, neighborhood, stops[at].spot)
  claim window.is_incomplete() == problem_at(world, neighborhood, stops[at].spot)

  spot = stops[at].spot
  window.is_exact(world)
  sum_same(
    range_list(0, world.assets.size),
    asset => if holds_asset(world, window.is_loaded, asset) {
      asset_length(world, asset)
    } else {
      0
    },
    asset => if is_loaded_at(world, neighborhood, spot, asset) {
      asset_length(world, asset)
    } else {
      0
    },
  )
}

proof fn two_neighborhoods(
  window: Window,
  world: World,
  neighborhood: Neighborhood,
  stops: [Stop],
  a: Int,
  b: Int,
) {
  require window.is_in_step(world), holds_stops(window, world, neighborhood, stops, a, b)
  claim if 0 <= a < stops.size and 0 <= b < stops.size {
    window.bytes() - bytes_at(world, neighborhood, stops[a].spot)
      == new_bytes(world, neighborhood, stops[a].spot, stops[b].spot)
  }

  if 0 <= a < stops.size and 0 <= b < stops.size {
    origin = stops[a].spot
    destination = stops[b].spot
    window.is_exact(world)
    sums_add(
      range_list(0, world.assets.size),
      asset => if holds_asset(world, window.is_loaded, asset) {
        asset_length(world, asset)
      } else {
        0
      },
      asset => if is_loaded_at(world, neighborhood, origin, asset) {
        asset_length(world, asset)
      } else {
        0
      },
      asset => {
        is_new = is_loaded_at(world, neighborhood, destination, asset)
          and not is_loaded_at(world, neighborhood, origin, asset)
        if is_new { asset_length(world, asset) } else { 0 }
      },
    )
  }
}

proof fn sums_add(xs: [Int], whole: fn(Int) -> Int, first: fn(Int) -> Int, second: fn(Int) -> Int) {
  require every x in xs { whole(x) == first(x) + second(x) }
  claim xs.sum(whole) == xs.sum(first) + xs.sum(second)
}

// There's a reading for each of the first `count` stops, and a crossing each way wherever one of
// them borders the one before.
spec fn Survey.follows(self, stops: [Stop], count: Int, axis: Axis) -> Bool {
  @readings.size == count <= stops.size
    and every i in 0..count { @readings[i].spot == stops[i].spot }
    and every i in 1..count {
      if is_step(axis, stops[i - 1].spot, stops[i].spot) {
        @joins(stops[i - 1].spot, stops[i].spot)
      }
    }
}

spec fn is_step(axis: Axis, a: Spot, b: Spot) -> Bool {
  axis.across(a) == axis.across(b) and axis.along(a) + 1 == axis.along(b)
}

spec fn Survey.joins(self, a: Spot, b: Spot) -> Bool { @has_crossing(a, b) and @has_crossing(b, a) }

spec fn Survey.joins_all(self, world: World, axis: Axis) -> Bool {
  every a in world.squares {
    every b in world.squares {
      if is_step(axis, a.spot, b.spot) { @joins(a.spot, b.spot) }
    }
  }
}

proof fn nothing_is_missed(found: Survey, stops: [Stop], world: World, axis: Axis) {
  require found.follows(stops, stops.size, axis), is_route(stops, world, axis)
  claim every square in world.squares { found.has_reading(square.spot) }
  claim found.joins_all(world, axis)
}

proof fn exact_for_original(
  found: Survey,
  bundled: Bundled,
  world: World,
  neighborhood: Neighborhood,
) {
  require bundled.stands_for(world), found.is_exact(bundled.world, neighborhood)
  claim found.is_exact(world, neighborhood)

  prove every reading in found.readings { reading.is_exact(world, neighborhood) } by {
    bundled.has_same_counts(world, neighborhood, reading.spot, reading.spot)
  }

  prove every crossing in found.crossings { crossing.is_exact(world, neighborhood) } by {
    bundled.has_same_counts(world, neighborhood, crossing.origin, crossing.destination)
  }
}
