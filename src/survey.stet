// Slides the neighborhood across the map, to measure every spot and every border crossing.
import ./bundles { Bundled }
import ./fresh_count { asset_length, bytes_at, is_loaded_at, new_bytes, problem_at }
import ./neighborhood { Neighborhood }
import ./reach { all_lead_forward }
import ./route { Axis, Stop, is_route }
import ./walk { is_due }
import ./window { Window, holds_asset }
import ./world { Spot, World }

part proofs/survey

// What's loaded while the player is at `spot`. If it's incomplete, `bytes` is only the part that
// could be measured.
pub data Reading { spot: Spot, bytes: i128, is_incomplete: Bool }

// A move between two squares that share a side. It's incomplete if the reading at either end is.
pub data Crossing { origin: Spot, destination: Spot, new_bytes: i128, is_incomplete: Bool }

pub data Survey { readings: List<Reading> = [], crossings: List<Crossing> = [] }

pub spec fn Reading.is_exact(self, world: World, neighborhood: Neighborhood) -> Bool {
  @bytes == bytes_at(world, neighborhood, @spot)
    and @is_incomplete == problem_at(world, neighborhood, @spot)
}

pub spec fn Crossing.is_exact(self, world: World, neighborhood: Neighborhood) -> Bool {
  share_a_side(@origin, @destination)
    and @new_bytes == new_bytes(world, neighborhood, @origin, @destination)
    and @is_incomplete
      == (problem_at(world, neighborhood, @origin) or problem_at(world, neighborhood, @destination))
}

pub spec fn Survey.is_exact(self, world: World, neighborhood: Neighborhood) -> Bool {
  every reading in @readings { reading.is_exact(world, neighborhood) }
    and every crossing in @crossings { crossing.is_exact(world, neighborhood) }
}

pub spec fn share_a_side(a: Spot, b: Spot) -> Bool {
  (a.x == b.x and (a.y == b.y + 1 or b.y == a.y + 1))
    or (a.y == b.y and (a.x == b.x + 1 or b.x == a.x + 1))
}

pub spec fn Survey.has_reading(self, spot: Spot) -> Bool {
  any reading in @readings { reading.spot == spot }
}

pub spec fn Survey.has_crossing(self, origin: Spot, destination: Spot) -> Bool {
  any crossing in @crossings {
    crossing.origin == origin and crossing.destination == destination
  }
}

// Returns the readings row by row, and each border's crossings in both directions.
pub fn survey(world: World, neighborhood: Neighborhood) -> Survey {
  // Every number is what a fresh count would give.
  claim result.is_exact(world, neighborhood)

  // No square and no border is left out.
  claim result.readings.size == world.squares.size
  claim every square in world.squares { result.has_reading(square.spot) }
  claim every a in world.squares {
    every b in world.squares {
      if share_a_side(a.spot, b.spot) { result.has_crossing(a.spot, b.spot) }
    }
  }

  // No reading is for a place that has no square.
  claim every reading in result.readings {
    any square in world.squares { square.spot == reading.spot }
  }

  bundled = bundles.bundle(world)
  rows = sweep(bundled.world, neighborhood, :rows)
  columns = sweep(bundled.world, neighborhood, :columns)
  found = Survey { readings: rows.readings, crossings: rows.crossings + columns.crossings }
  proof exact_for_original(found, bundled, world, neighborhood)
  found
}

// Returns the readings in the order of the world's squares.
pub fn Survey.by_square(self, world: World) -> List<Reading> {
  claim result.size == world.squares.size
  claim every i, reading in result {
    reading.spot == world.squares[i].spot and @readings.has(reading)
  }

  by_spot = Map.of(@readings, reading => (reading.spot, reading))
  world.squares.map(square => by_spot.get(square.spot) else panic("every square has a reading"))
}

fn sweep(world: World, neighborhood: Neighborhood, axis: Axis) -> Survey {
  proved require all_lead_forward(world.subfolders)
  claim result.is_exact(world, neighborhood) and result.joins_all(world, axis)
  claim result.readings.size == world.squares.size
  claim every square in world.squares { result.has_reading(square.spot) }
  claim every reading in result.readings {
    any square in world.squares { square.spot == reading.spot }
  }

  stops = route.along(world, axis)
  var found = Survey {}, window = Window.new(world), at = 0
  while at < stops.size {
    // The stops that have been walked are exact, and have every reading and crossing.
    invariant found.is_exact(world, neighborhood) and found.follows(stops, at, axis)
    invariant window.is_in_step(world)
      and holds_stops(window, world, neighborhood, stops, at - 1, at - 1)

    for step in walk.plan_line(stops, at, axis, neighborhood, proof_only(world)) {
      invariant found.is_exact(world, neighborhood) and found.follows(stops, at, axis)

      // Loading comes first, so that for a moment the window holds both neighborhoods. What that
      // has beyond either one is the cost of crossing from there.
      window.set_all_loaded(world, step.entering, true)
      combined = window.bytes()
      proof two_neighborhoods(window, world, neighborhood, stops, at - 1, at)
      proof two_neighborhoods(window, world, neighborhood, stops, at, at - 1)

      window.set_all_loaded(world, step.leaving, false)
      spot = stops[at].spot
      here = Reading { spot, bytes: window.bytes(), is_incomplete: window.is_incomplete() }
      proof one_neighborhood(window, world, neighborhood, stops, at)

      found.add(here, combined, axis)
      at += 1
    }
  }

  proof nothing_is_missed(found, stops, world, axis)
  found
}

// Adds a reading, and the crossings between it and the last one on its line. Those from one line to
// the next belong to the other sweep.
fn Survey.add(edit self, here: Reading, combined: i128, axis: Axis) {
  if @readings.last() is some(last)
      and axis.across(last.spot) == axis.across(here.spot)
      and last.spot.borders(here.spot) {
    @crossings.push(crossing(last, here, combined))
    @crossings.push(crossing(here, last, combined))
  }

  @readings.push(here)
}

// `combined` is the length of the assets that are loaded at either end.
fn crossing(origin: Reading, destination: Reading, combined: i128) -> Crossing {
  Crossing {
    origin: origin.spot,
    destination: destination.spot,
    new_bytes: combined - origin.bytes,
    is_incomplete: origin.is_incomplete or destination.is_incomplete,
  }
}
