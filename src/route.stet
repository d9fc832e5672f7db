// The map's squares in order, as rows or as columns. Only squares that exist are on a route, so the
// empty space between them costs nothing.
import ./fresh_count { is_near, is_within }
import ./neighborhood { Neighborhood }
import ./world { Coordinate, Spot, World }

// The direction in which the player walks.
pub type Axis = rows | columns

pub fn Axis.along(self, spot: Spot) -> Coordinate {
  if self == :rows { spot.x } else { spot.y }
}

pub fn Axis.across(self, spot: Spot) -> Coordinate {
  if self == :rows { spot.y } else { spot.x }
}

// `square` is an index into the world's list.
pub data Stop { square: Size, spot: Spot }

pub spec fn is_in_order(stops: [Stop], axis: Axis) -> Bool {
  every j in 0..stops.size {
    every i in 0..j {
      axis.across(stops[i].spot) < axis.across(stops[j].spot)
        or (axis.across(stops[i].spot) == axis.across(stops[j].spot)
          and axis.along(stops[i].spot) <= axis.along(stops[j].spot))
    }
  }
}

// The stops are the world's squares, in order, with none left out.
pub spec fn is_route(stops: [Stop], world: World, axis: Axis) -> Bool {
  is_in_order(stops, axis)
    and are_squares(stops, world)
    and every i in 0..world.squares.size { visits(stops, i) }
}

pub spec fn are_squares(stops: [Stop], world: World) -> Bool {
  every stop in stops {
    stop.square < world.squares.size and stop.spot == world.squares[stop.square].spot
  }
}

pub spec fn visits(stops: [Stop], square: Int) -> Bool {
  any stop in stops { stop.square == square }
}

pub spec fn is_line(stops: [Stop], axis: Axis, across: Int) -> Bool {
  is_in_order(stops, axis) and every stop in stops { axis.across(stop.spot) == across }
}

// Returns the world's squares line by line, with each line in walking order.
pub fn along(world: World, axis: Axis) -> List<Stop> {
  claim result.size == world.squares.size and is_route(result, world, axis)

  var stops =
    List.filled_by(world.squares.size, i => Stop { square: i, spot: world.squares[i].spot })
  stops.sort_by(stop => (axis.across(stop.spot), axis.along(stop.spot)))
  stops
}

// Returns the line that `stops` begins with.
pub fn first_line(stops: [Stop], axis: Axis) -> [Stop] {
  require not stops.is_empty()
  proved require is_in_order(stops, axis)
  claim 0 < result.size <= stops.size and result == stops[..result.size]
  claim is_line(result, axis, axis.across(stops[0].spot))
  claim result.size == stops.size
    or axis.across(stops[result.size].spot) > axis.across(stops[0].spot)

  across = axis.across(stops[0].spot)
  stops[..stops.partition_point(stop => axis.across(stop.spot) <= across)]
}

// Returns the part of a route that's at most `distance` from the line at `across`.
pub fn band(stops: [Stop], axis: Axis, across: Coordinate, distance: Size) -> [Stop] {
  proved require is_in_order(stops, axis)
  claim is_in_order(result, axis) and every stop in result { stops.has(stop) }
  claim every stop in stops {
    if -distance <= axis.across(stop.spot) - across <= distance { result.has(stop) }
  }

  start = stops.partition_point(stop => axis.across(stop.spot) < across - distance)
  end = stops.partition_point(stop => axis.across(stop.spot) <= across + distance)
  stops[start..end]
}

// Returns where the run of the line's stops that load the square at `other` starts and ends.
pub fn stops_near(
  line: [Stop],
  axis: Axis,
  across: Coordinate,
  neighborhood: Neighborhood,
  other: Spot,
) -> (Size, Size) {
  proved require is_line(line, axis, across)
  claim result.1 <= line.size
  claim every at in 0..line.size {
    (result.0 <= at < result.1) == is_near(neighborhood, line[at].spot, other)
  }

  along = axis.along(other)
  half_width = neighborhood.half_width(axis.across(other) - across)
  start = line.partition_point(stop => axis.along(stop.spot) < along - half_width)
  end = line.partition_point(stop => axis.along(stop.spot) <= along + half_width)
  prove every at in 0..line.size {
    is_near(neighborhood, line[at].spot, other)
      == is_within(neighborhood, along - axis.along(line[at].spot), axis.across(other) - across)
  }

  (start, end)
}

pub proof fn near_by_axis(neighborhood: Neighborhood, axis: Axis, center: Spot, other: Spot) {
  claim is_near(neighborhood, center, other) == is_within(
    neighborhood,
    axis.along(other) - axis.along(center),
    axis.across(other) - axis.across(center),
  )
  claim if is_near(neighborhood, center, other) {
    -neighborhood.radius <= axis.across(other) - axis.across(center) <= neighborhood.radius
  }
}
