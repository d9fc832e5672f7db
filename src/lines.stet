// The map as rows or columns, and the squares that come and go as the player walks along one.
// Only squares that exist are visited, so the empty space between them costs nothing.
import ./neighborhood { Neighborhood }
import ./world { Coordinate, Spot, World }

// The direction in which the player walks.
pub type Axis = rows | columns

pub fn Axis.along(self, spot: Spot) -> Coordinate {
  if self == :rows { spot.x } else { spot.y }
}

pub fn Axis.across(self, spot: Spot) -> Coordinate {
  if self == :rows { spot.y } else { spot.x }
}

// `square` is an index into the world's list.
pub data Stop { square: Size, spot: Spot }

// Returns the world's squares line by line, with each line in walking order.
pub fn route(world: World, axis: Axis) -> List<Stop> {
  var stops =
    List.filled_by(world.squares.size, i => Stop { square: i, spot: world.squares[i].spot })
  stops.sort_by(stop => (axis.across(stop.spot), axis.along(stop.spot)))
  stops
}

// Returns the part of a route that's at most `distance` from the line at `across`.
pub fn band(stops: [Stop], axis: Axis, across: Coordinate, distance: Size) -> [Stop] {
  start = stops.partition_point(stop => axis.across(stop.spot) < across - distance)
  end = stops.partition_point(stop => axis.across(stop.spot) <= across + distance)
  stops[start..end]
}

// The squares that are loaded and unloaded on arriving at a stop.
pub data Step { entering: List<Size> = [], leaving: List<Size> = [] }

// Returns a step for each stop on `line`, and one more that unloads what's left at its end.
// `nearby` is the band within the radius of the line, which is at `across`.
pub fn plan_steps(
  line: [Stop],
  nearby: [Stop],
  axis: Axis,
  across: Coordinate,
  neighborhood: Neighborhood,
) -> List<Step> {
  var steps = List.filled(line.size + 1, Step {})
  for other in nearby {
    // A square is loaded for one unbroken run of the line's stops.
    along = axis.along(other.spot)
    half_width = neighborhood.half_width(axis.across(other.spot) - across)
    start = line.partition_point(stop => axis.along(stop.spot) < along - half_width)
    end = line.partition_point(stop => axis.along(stop.spot) <= along + half_width)
    if start < end {
      steps[start].entering.push(other.square)
      steps[end].leaving.push(other.square)
    }
  }

  steps
}
