// Joins the spots that are over budget into areas.
import ./budget { Budget }
import ./reach { empty_path, reachable, spreads }
import ./survey { Reading }
import ./world { Spot }
import ./worst

// All the over-budget squares that are joined by shared sides. Each is an index into the readings.
pub data Area { heaviest: Size, squares: List<Size> }

// Returns every area, in order of its heaviest spot.
pub fn find(readings: [Reading], budget: Budget) -> List<Area> {
  // The areas hold just the spots that are over budget.
  claim every i, reading in readings {
    (reading.bytes > budget) == any area in result { area.squares.has(i) }
  }

  var over = List.filled_by(readings.size, i => Size(i)).filter(i => readings[i].bytes > budget)
  over.sort_by(i => worst.rank(readings[i]))

  prove every i in over { i < readings.size and readings[i].bytes > budget }
  borders = shared_sides(readings, over)
  var areas = List<Area>(), placed = Set<Size>()
  for done, heaviest in over {
    invariant every i: Size {
      placed.has(i) == any area in areas { area.squares.has(i) }
    }

    invariant every area in areas {
      every i in area.squares { over.has(i) }
    }

    invariant every i in over[..done] { placed.has(i) }

    if placed.has(heaviest) { continue }

    squares = reachable(borders, [heaviest]).keys()
    proof empty_path(borders, heaviest)

    // Borders only lead to spots that are over budget.
    prove every i in squares { over.has(i) } by {
      spreads(borders, j => any each in over { each == j }, heaviest, i)
    }

    placed.extend(squares)
    areas.push(Area { heaviest, squares })
  }

  areas
}

// Returns, by reading, those of `over` that share a side with it.
fn shared_sides(readings: [Reading], over: [Size]) -> List<List<Size>> {
  claim every sides in result {
    every i in sides { over.has(i) }
  }

  indexes = Map.of(over, i => ((Int(readings[i].spot.x), Int(readings[i].spot.y)), i))
  prove every _, i in indexes { over.has(i) }
  readings.map(reading => sides_of(reading.spot).filter_map(side => indexes.get(side)))
}

fn sides_of(spot: Spot) -> List<(Int, Int)> {
  (x, y) = (Int(spot.x), Int(spot.y))
  [(x - 1, y), (x + 1, y), (x, y - 1), (x, y + 1)]
}
