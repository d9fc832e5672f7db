// Groups the spots that are over budget into areas.
import ./budget { Budget }
import ./reach { reachable }
import ./survey { Reading }
import ./world { Spot }

// All the over-budget spots that are joined by shared sides. Each is an index into the readings.
pub data Area { heaviest: Size, spots: List<Size> }

// Returns every area, in order of its heaviest spot.
pub fn find(readings: [Reading], budget: Budget) -> List<Area> {
  var over = List.filled_by(readings.size, i => Size(i)).filter(i => readings[i].bytes > budget)
  over.sort_by(i => rank(readings[i]))

  borders = shared_sides(readings, over)
  var areas = List<Area>(), placed = Set<Size>()
  for heaviest in over {
    if placed.has(heaviest) { continue }

    spots = reachable(borders, [heaviest]).keys()
    placed.extend(spots)
    areas.push(Area { heaviest, spots })
  }

  areas
}

// The heaviest spot has the lowest rank, and ties go row by row.
pub fn rank(reading: Reading) -> (i128, Int, Int) {
  (-reading.bytes, reading.spot.y, reading.spot.x)
}

// Returns, by reading, those of `over` that share a side with it.
fn shared_sides(readings: [Reading], over: [Size]) -> List<List<Size>> {
  indexes = Map.of(over, i => ((Int(readings[i].spot.x), Int(readings[i].spot.y)), i))
  readings.map(reading => sides_of(reading.spot).filter_map(side => indexes.get(side)))
}

fn sides_of(spot: Spot) -> List<(Int, Int)> {
  (x, y) = (Int(spot.x), Int(spot.y))
  [(x - 1, y), (x + 1, y), (x, y - 1), (x, y + 1)]
}
