// Each digit is a spot's total, and the budget is 4. Returns the map with a letter for each area,
// in the order that they're listed, and a capital at its heaviest spot.
fn letter(rows: [Str]) -> List<Text> {
  var readings = List<Reading>()
  for y, row in reverse rows {
    for x, digit in row.bytes {
      if digit.to_digit(10) is some(bytes) {
        readings.push(Reading { spot: Spot { x, y }, bytes, is_incomplete: bytes == 7 })
      }
    }
  }

  var map = rows.map(row => copy row.bytes)
  for n, area in find(readings, 4) {
    for i in area.squares {
      spot = readings[i].spot
      map[spot.y][spot.x] = (if i == area.heaviest { "ABCD" } else { "abcd" })[n]
    }
  }

  map.map(row => "{row.utf8_lossy()}")
}

test "a corner, a gap or a spot that just fits doesn't join two areas" {
  expect letter(["5 645", "09111"]) == ["C B4D", "0A111"]
}

test "an area may bend, and surround another" {
  expect letter(["55555", "51115", "51915", "51116"]) == ["bbbbb", "b111b", "b1A1b", "b111B"]
}

test "ties go row by row, within an area and between areas" {
  expect letter(["50066", "60060"]) == ["b00Aa", "B00a0"]
}

test "a spot that's over budget is in an area even if it's incomplete" {
  expect letter(["575"]) == ["aAa"]
}

test "there's no area if everything fits" { expect letter(["04", "44"]) == ["04", "44"] }

test "an area doesn't wrap around the edge of the map" {
  readings = [-(1 << 31), (1 << 31) - 1].map(x => Reading {
    spot: Spot { x, y: x },
    bytes: 1,
    is_incomplete: false,
  })

  expect find(readings, 0).map(area => area.squares) == [[0], [1]]
}
