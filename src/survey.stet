// Slides the neighborhood across the map, to measure every spot and every border crossing.
import ./lines { Axis, Step, Stop }
import ./neighborhood { Neighborhood }
import ./window { Window }
import ./world { Spot, World }

// What's loaded while the player is at `spot`. If it's incomplete, `bytes` is only the part that
// could be measured.
pub data Reading { spot: Spot, bytes: i128, is_incomplete: Bool }

// A move between two squares that share a side. It's incomplete if the reading at either end is.
pub data Crossing { origin: Spot, destination: Spot, new_bytes: i128, is_incomplete: Bool }

pub data Survey { readings: List<Reading> = [], crossings: List<Crossing> = [] }

// Returns the readings row by row, and each border's crossings in both directions.
pub fn survey(world: World, neighborhood: Neighborhood) -> Survey {
  var found = sweep(world, neighborhood, :rows)
  found.crossings.append(sweep(world, neighborhood, :columns).crossings)
  found
}

fn sweep(world: World, neighborhood: Neighborhood, axis: Axis) -> Survey {
  stops = lines.route(world, axis)
  var found = Survey {}, window = Window.new(world), done = 0
  while done < stops.size {
    across = axis.across(stops[done].spot)
    line = lines.band(stops, axis, across, 0)
    nearby = lines.band(stops, axis, across, neighborhood.radius)
    steps = lines.plan_steps(line, nearby, axis, across, neighborhood)
    walk_line(world, line, steps, edit window, edit found)
    done += line.size
  }

  found
}

// The window starts and ends empty.
fn walk_line(world: World, line: [Stop], steps: [Step], edit window: Window, edit found: Survey) {
  var previous: Reading? = none
  for at, stop in line {
    // Loading comes first, so that for a moment the window holds both neighborhoods. What that has
    // beyond either one is the cost of crossing from there.
    window.set_all_loaded(world, steps[at].entering, true)
    combined = window.bytes()
    window.set_all_loaded(world, steps[at].leaving, false)

    here = Reading { spot: stop.spot, bytes: window.bytes(), is_incomplete: window.is_incomplete() }
    if previous is some(last) and last.spot.borders(here.spot) {
      found.crossings.push(crossing(last, here, combined))
      found.crossings.push(crossing(here, last, combined))
    }

    found.readings.push(here)
    previous = here
  }

  window.set_all_loaded(world, steps[line.size].leaving, false)
}

// `combined` is the length of the assets that are loaded at either end.
fn crossing(origin: Reading, destination: Reading, combined: i128) -> Crossing {
  Crossing {
    origin: origin.spot,
    destination: destination.spot,
    new_bytes: combined - origin.bytes,
    is_incomplete: origin.is_incomplete or destination.is_incomplete,
  }
}
