// The squares that come and go as the player walks along a route.
import ./fresh_count { is_near, lists }
import ./neighborhood { Neighborhood }
import ./route { Axis, Stop, band, first_line, is_line, is_route, near_by_axis, stops_near, visits }
import ./world { Spot, World }

// The squares that are loaded and unloaded on arriving at a stop.
pub data Step { entering: List<Size> = [], leaving: List<Size> = [] }

// Whether the square should be loaded at `stops[at]`. It's false if there's no such stop.
pub spec fn is_due(
  world: World,
  neighborhood: Neighborhood,
  stops: [Stop],
  at: Int,
  square: Int,
) -> Bool {
  0 <= at < stops.size
    and 0 <= square < world.squares.size
    and is_near(neighborhood, stops[at].spot, world.squares[square].spot)
}

// The step loads just the squares that have become due at `stops[at]`, and unloads just those that
// no longer are.
pub spec fn Step.arrives(
  self,
  world: World,
  neighborhood: Neighborhood,
  stops: [Stop],
  at: Int,
) -> Bool {
  every square in 0..world.squares.size {
    step_is_right(
      self,
      square,
      is_due(world, neighborhood, stops, at - 1, square),
      is_due(world, neighborhood, stops, at, square),
    )
  }
}

pub spec fn step_is_right(step: Step, square: Int, was_due: Bool, is_now_due: Bool) -> Bool {
  lists(step.entering, square) == (is_now_due and not was_due)
    and lists(step.leaving, square) == (was_due and not is_now_due)
}

// Returns a step for each stop from `stops[first]` to the end of its line. The first step comes
// from the end of the line before, so that what the two share stays loaded.
pub fn plan_line(
  stops: [Stop],
  first: Size,
  axis: Axis,
  neighborhood: Neighborhood,
  world: ProofOnly<World>,
) -> List<Step> {
  require first < stops.size
  proved require is_route(stops, world, axis)
  claim 0 < result.size <= stops.size - first
  claim every i, step in result { step.arrives(world, neighborhood, stops, first + i) }

  here = stops[first].spot
  var steps = steps_within(first_line(stops[first..], axis), stops, axis, neighborhood, world)
  if first == 0 {
    steps[0].entering = only_near(stops, axis, neighborhood, here, none, world)
  } else {
    before = stops[first - 1].spot
    steps[0].entering = only_near(stops, axis, neighborhood, here, before, world)
    steps[0].leaving = only_near(stops, axis, neighborhood, before, here, world)
  }

  steps
}

// Returns a step for each stop on `line`, but leaves the first one empty. `stops` is the whole
// route.
fn steps_within(
  line: [Stop],
  stops: [Stop],
  axis: Axis,
  neighborhood: Neighborhood,
  world: ProofOnly<World>,
) -> List<Step> {
  require not line.is_empty()
  proved require is_route(stops, world, axis), is_line(line, axis, axis.across(line[0].spot))
  claim result.size == line.size and result[0] == Step {}
  claim every at in 1..line.size { result[at].arrives(world, neighborhood, line, at) }

  across = axis.across(line[0].spot)
  nearby = band(stops, axis, across, neighborhood.radius)
  var steps = List.filled(line.size, Step {})
  for done, other in nearby {
    invariant steps.size == line.size and steps[0] == Step {}
    invariant every at in 1..steps.size {
      every square in 0..world.squares.size {
        step_is_right(
          steps[at],
          square,
          visits(nearby[..done], square) and is_due(world, neighborhood, line, at - 1, square),
          visits(nearby[..done], square) and is_due(world, neighborhood, line, at, square),
        )
      }
    }

    (start, end) = stops_near(line, axis, across, neighborhood, other.spot)
    if start < end {
      if start > 0 { steps[start].entering.push(other.square) }
      if end < line.size { steps[end].leaving.push(other.square) }
    }
  }

  prove every at in 0..line.size {
    every square in 0..world.squares.size {
      if is_due(world, neighborhood, line, at, square) { visits(nearby, square) }
    }
  } by {
    near_by_axis(neighborhood, axis, line[at].spot, world.squares[square].spot)
  }

  steps
}

// Returns the squares that are loaded at `center`, and not at `other`.
fn only_near(
  stops: [Stop],
  axis: Axis,
  neighborhood: Neighborhood,
  center: Spot,
  other: Spot?,
  world: ProofOnly<World>,
) -> List<Size> {
  proved require is_route(stops, world, axis)
  claim every i, square in world.squares {
    lists(result, i)
      == (is_near(neighborhood, center, square.spot)
        and not (other is some(spot) and is_near(neighborhood, spot, square.spot)))
  }

  nearby = band(stops, axis, axis.across(center), neighborhood.radius)
  var found = List<Size>()
  for done, stop in nearby {
    invariant every i, square in world.squares {
      lists(found, i)
        == (visits(nearby[..done], i)
          and is_near(neighborhood, center, square.spot)
          and not (other is some(spot) and is_near(neighborhood, spot, square.spot)))
    }

    if not neighborhood.covers(center, stop.spot) { continue }
    if other is some(spot) and neighborhood.covers(spot, stop.spot) { continue }
    found.push(stop.square)
  }

  found
}
