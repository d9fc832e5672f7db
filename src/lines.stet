// The map as rows or columns, and the squares that come and go as the player walks along one.
// Only squares that exist are visited, so the empty space between them costs nothing.
import ./fresh_count { is_near, is_within, lists }
import ./neighborhood { Neighborhood }
import ./world { Coordinate, Spot, World }

// The direction in which the player walks.
pub type Axis = rows | columns

pub fn Axis.along(self, spot: Spot) -> Coordinate {
  if self == :rows { spot.x } else { spot.y }
}

pub fn Axis.across(self, spot: Spot) -> Coordinate {
  if self == :rows { spot.y } else { spot.x }
}

// `square` is an index into the world's list.
pub data Stop { square: Size, spot: Spot }

pub spec fn is_in_order(stops: [Stop], axis: Axis) -> Bool {
  every j in 0..stops.size {
    every i in 0..j {
      axis.across(stops[i].spot) < axis.across(stops[j].spot)
        or (axis.across(stops[i].spot) == axis.across(stops[j].spot)
          and axis.along(stops[i].spot) <= axis.along(stops[j].spot))
    }
  }
}

// The stops are the world's squares, in order, with none left out.
pub spec fn is_route(stops: [Stop], world: World, axis: Axis) -> Bool {
  is_in_order(stops, axis)
    and are_squares(stops, world)
    and every i in 0..world.squares.size { visits(stops, i) }
}

pub spec fn are_squares(stops: [Stop], world: World) -> Bool {
  every stop in stops {
    stop.square < world.squares.size and stop.spot == world.squares[stop.square].spot
  }
}

pub spec fn visits(stops: [Stop], square: Int) -> Bool {
  any stop in stops { stop.square == square }
}

pub spec fn is_line(stops: [Stop], axis: Axis, across: Int) -> Bool {
  is_in_order(stops, axis) and every stop in stops { axis.across(stop.spot) == across }
}

// Returns the world's squares line by line, with each line in walking order.
pub fn route(world: World, axis: Axis) -> List<Stop> {
  claim result.size == world.squares.size and is_route(result, world, axis)

  var stops =
    List.filled_by(world.squares.size, i => Stop { square: i, spot: world.squares[i].spot })
  stops.sort_by(stop => (axis.across(stop.spot), axis.along(stop.spot)))
  stops
}

// Returns the line that `stops` begins with.
pub fn first_line(stops: [Stop], axis: Axis) -> [Stop] {
  require not stops.is_empty()
  proved require is_in_order(stops, axis)
  claim 0 < result.size <= stops.size and result == stops[..result.size]
  claim is_line(result, axis, axis.across(stops[0].spot))
  claim result.size == stops.size
    or axis.across(stops[result.size].spot) > axis.across(stops[0].spot)

  across = axis.across(stops[0].spot)
  stops[..stops.partition_point(stop => axis.across(stop.spot) <= across)]
}

// Returns the part of a route that's at most `distance` from the line at `across`.
fn band(stops: [Stop], axis: Axis, across: Coordinate, distance: Size) -> [Stop] {
  proved require is_in_order(stops, axis)
  claim is_in_order(result, axis) and every stop in result { stops.has(stop) }
  claim every stop in stops {
    if -distance <= axis.across(stop.spot) - across <= distance { result.has(stop) }
  }

  start = stops.partition_point(stop => axis.across(stop.spot) < across - distance)
  end = stops.partition_point(stop => axis.across(stop.spot) <= across + distance)
  stops[start..end]
}

// Returns where the run of the line's stops that load the square at `other` starts and ends.
fn stops_near(
  line: [Stop],
  axis: Axis,
  across: Coordinate,
  neighborhood: Neighborhood,
  other: Spot,
) -> (Size, Size) {
  proved require is_line(line, axis, across)
  claim result.1 <= line.size
  claim every at in 0..line.size {
    (result.0 <= at < result.1) == is_near(neighborhood, line[at].spot, other)
  }

  along = axis.along(other)
  half_width = neighborhood.half_width(axis.across(other) - across)
  start = line.partition_point(stop => axis.along(stop.spot) < along - half_width)
  end = line.partition_point(stop => axis.along(stop.spot) <= along + half_width)
  prove every at in 0..line.size {
    is_near(neighborhood, line[at].spot, other)
      == is_within(neighborhood, along - axis.along(line[at].spot), axis.across(other) - across)
  }

  (start, end)
}

proof fn near_by_axis(neighborhood: Neighborhood, axis: Axis, center: Spot, other: Spot) {
  claim is_near(neighborhood, center, other) == is_within(
    neighborhood,
    axis.along(other) - axis.along(center),
    axis.across(other) - axis.across(center),
  )
  claim if is_near(neighborhood, center, other) {
    -neighborhood.radius <= axis.across(other) - axis.across(center) <= neighborhood.radius
  }
}

// The squares that are loaded and unloaded on arriving at a stop.
pub data Step { entering: List<Size> = [], leaving: List<Size> = [] }

// Whether the square should be loaded at `line[at]`. Nothing is, before the line or after it.
pub spec fn is_due(
  world: World,
  neighborhood: Neighborhood,
  line: [Stop],
  at: Int,
  square: Int,
) -> Bool {
  0 <= at < line.size
    and 0 <= square < world.squares.size
    and is_near(neighborhood, line[at].spot, world.squares[square].spot)
}

// Each step loads just the squares that have become due, and unloads just those that no longer are.
pub spec fn is_plan(steps: [Step], world: World, neighborhood: Neighborhood, line: [Stop]) -> Bool {
  steps.size == line.size + 1 and every at in 0..steps.size {
    every square in 0..world.squares.size {
      step_is_right(
        steps[at],
        square,
        is_due(world, neighborhood, line, at - 1, square),
        is_due(world, neighborhood, line, at, square),
      )
    }
  }
}

pub spec fn step_is_right(step: Step, square: Int, was_due: Bool, is_now_due: Bool) -> Bool {
  lists(step.entering, square) == (is_now_due and not was_due)
    and lists(step.leaving, square) == (was_due and not is_now_due)
}

// Returns a step for each stop on `line`, and one more with what's left loaded at its end.
// `stops` is the whole route.
pub fn plan_steps(
  line: [Stop],
  stops: [Stop],
  axis: Axis,
  neighborhood: Neighborhood,
  world: World,
) -> List<Step> {
  require not line.is_empty()
  proved require is_route(stops, world, axis), is_line(line, axis, axis.across(line[0].spot))
  claim is_plan(result, world, neighborhood, line)

  across = axis.across(line[0].spot)
  nearby = band(stops, axis, across, neighborhood.radius)
  var steps = List.filled(line.size + 1, Step {})
  for done, other in nearby {
    invariant every at in 0..steps.size {
      every square in 0..world.squares.size {
        step_is_right(
          steps[at],
          square,
          visits(nearby[..done], square) and is_due(world, neighborhood, line, at - 1, square),
          visits(nearby[..done], square) and is_due(world, neighborhood, line, at, square),
        )
      }
    }

    (start, end) = stops_near(line, axis, across, neighborhood, world.squares[other.square].spot)
    if start < end {
      steps[start].entering.push(other.square)
      steps[end].leaving.push(other.square)
    }
  }

  prove every at in 0..line.size {
    every square in 0..world.squares.size {
      if is_due(world, neighborhood, line, at, square) { visits(nearby, square) }
    }
  } by {
    near_by_axis(neighborhood, axis, line[at].spot, world.squares[square].spot)
  }

  steps
}

// Returns the indexes of the squares that are loaded at `center`. `rows` is the route along them.
pub fn squares_near(
  rows: [Stop],
  neighborhood: Neighborhood,
  center: Spot,
  world: World,
) -> List<Size> {
  proved require is_route(rows, world, :rows)
  claim every square in result { square < world.squares.size }
  claim every i, square in world.squares {
    lists(result, i) == is_near(neighborhood, center, square.spot)
  }

  nearby = band(rows, :rows, center.y, neighborhood.radius)
  var found = List<Size>(), done = 0
  while done < nearby.size {
    invariant every square in found {
      square < world.squares.size and is_near(neighborhood, center, world.squares[square].spot)
    }

    invariant every stop in nearby[..done] {
      if is_near(neighborhood, center, stop.spot) { lists(found, stop.square) }
    }

    line = first_line(nearby[done..], :rows)
    (start, end) = stops_near(line, :rows, line[0].spot.y, neighborhood, center)
    for at in start..end { found.push(line[at].square) }
    done += line.size
  }

  found
}

// Returns the indexes of the squares at which any of `others` is loaded. `rows` is the route along
// the world's rows.
pub fn squares_near_any(
  rows: [Stop],
  neighborhood: Neighborhood,
  others: Set<Size>,
  world: World,
) -> Set<Size> {
  proved require is_route(rows, world, :rows), every other in others { other < world.squares.size }
  claim every square in result { square < world.squares.size }
  claim every i, square in world.squares {
    result.has(i) == any other in others {
      is_near(neighborhood, square.spot, world.squares[other].spot)
    }
  }

  var found = Set<Size>()

  // Both ways give the same answer. This one is quicker until the neighborhoods would fill the map.
  side = 2 * neighborhood.radius + 1
  if others.size <= rows.size / side / side {
    for other in others {
      invariant every square in found { square < world.squares.size }
      invariant every i, square in world.squares {
        found.has(i) == any done in others {
          not _rest.has(done) and is_near(neighborhood, world.squares[done].spot, square.spot)
        }
      }

      found.extend(squares_near(rows, neighborhood, world.squares[other].spot, world))
    }

    return found
  }

  targets = rows.filter(stop => others.has(stop.square))
  prove every other in others {
    any target in targets { target.spot == world.squares[other].spot }
  } by {
    prove visits(rows, other)
  }

  for done, stop in rows {
    invariant every square in found { square < world.squares.size }
    invariant every i, square in world.squares {
      found.has(i)
        == (visits(rows[..done], i) and any other in others {
          is_near(neighborhood, square.spot, world.squares[other].spot)
        })
    }

    if others.has(stop.square) or is_any_near(targets, neighborhood, stop.spot) {
      _ = found.add(stop.square)
    }
  }

  found
}

// Whether any of `stops`, which are in order along the rows, is loaded at `center`.
fn is_any_near(stops: [Stop], neighborhood: Neighborhood, center: Spot) -> Bool {
  proved require is_in_order(stops, :rows)
  claim result == any stop in stops { is_near(neighborhood, center, stop.spot) }

  nearby = band(stops, :rows, center.y, neighborhood.radius)
  var done = 0
  while done < nearby.size {
    invariant every stop in nearby[..done] { not is_near(neighborhood, center, stop.spot) }

    line = first_line(nearby[done..], :rows)
    (start, end) = stops_near(line, :rows, line[0].spot.y, neighborhood, center)
    if start < end { return true }
    done += line.size
  }

  false
}
