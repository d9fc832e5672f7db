// The squares that come and go as the player walks along a route.
import ./fresh_count { is_near, lists }
import ./neighborhood { Neighborhood }
import ./route { Axis, Stop, band, is_line, is_route, near_by_axis, stops_near, visits }
import ./world { World }

// The squares that are loaded and unloaded on arriving at a stop.
pub data Step { entering: List<Size> = [], leaving: List<Size> = [] }

// Whether the square should be loaded at `line[at]`. Nothing is, before the line or after it.
pub spec fn is_due(
  world: World,
  neighborhood: Neighborhood,
  line: [Stop],
  at: Int,
  square: Int,
) -> Bool {
  0 <= at < line.size
    and 0 <= square < world.squares.size
    and is_near(neighborhood, line[at].spot, world.squares[square].spot)
}

// Each step loads just the squares that have become due, and unloads just those that no longer are.
pub spec fn is_plan(steps: [Step], world: World, neighborhood: Neighborhood, line: [Stop]) -> Bool {
  steps.size == line.size + 1 and every at in 0..steps.size {
    every square in 0..world.squares.size {
      step_is_right(
        steps[at],
        square,
        is_due(world, neighborhood, line, at - 1, square),
        is_due(world, neighborhood, line, at, square),
      )
    }
  }
}

pub spec fn step_is_right(step: Step, square: Int, was_due: Bool, is_now_due: Bool) -> Bool {
  lists(step.entering, square) == (is_now_due and not was_due)
    and lists(step.leaving, square) == (was_due and not is_now_due)
}

// Returns a step for each stop on `line`, and one more with what's left loaded at its end.
// `stops` is the whole route.
pub fn plan_steps(
  line: [Stop],
  stops: [Stop],
  axis: Axis,
  neighborhood: Neighborhood,
  world: World,
) -> List<Step> {
  require not line.is_empty()
  proved require is_route(stops, world, axis), is_line(line, axis, axis.across(line[0].spot))
  claim is_plan(result, world, neighborhood, line)

  across = axis.across(line[0].spot)
  nearby = band(stops, axis, across, neighborhood.radius)
  var steps = List.filled(line.size + 1, Step {})
  for done, other in nearby {
    invariant every at in 0..steps.size {
      every square in 0..world.squares.size {
        step_is_right(
          steps[at],
          square,
          visits(nearby[..done], square) and is_due(world, neighborhood, line, at - 1, square),
          visits(nearby[..done], square) and is_due(world, neighborhood, line, at, square),
        )
      }
    }

    (start, end) = stops_near(line, axis, across, neighborhood, world.squares[other.square].spot)
    if start < end {
      steps[start].entering.push(other.square)
      steps[end].leaving.push(other.square)
    }
  }

  prove every at in 0..line.size {
    every square in 0..world.squares.size {
      if is_due(world, neighborhood, line, at, square) { visits(nearby, square) }
    }
  } by {
    near_by_axis(neighborhood, axis, line[at].spot, world.squares[square].spot)
  }

  steps
}
