import ./world { Coordinate, Spot }

fn at(x: Coordinate, y: Coordinate, bytes: i128, is_incomplete: Bool = false) -> Reading {
  Reading { spot: Spot { x, y }, bytes, is_incomplete }
}

// Draws with a budget of 100, and leaves out the legend.
fn picture(readings: [Reading]) -> List<Text> {
  var lines = List<Text>()
  draw(readings, 100, line => lines.push(line))
  lines[..lines.size - 4]
}

test "each mark covers the range that the legend gives" {
  totals = [0, 20, 21, 40, 41, 60, 61, 80, 81, 100, 101, 125, 126]
  expect totals.map(bytes => mark(at(0, 0, bytes), 100)) == "..::--==++##@".bytes
  expect totals.map(bytes => mark(at(0, 0, bytes, true), 100)) == "??????????!!!".bytes
}

test "a budget of nothing fits only an empty neighborhood" {
  expect mark(at(0, 0, 0), 0) == '.'
  expect mark(at(0, 0, 1), 0) == '@'
}

test "a place with no square is blank" {
  expect picture([at(-1, -1, 0), at(1, -1, 110), at(0, 0, 90), at(1, 0, 5, true)]) == [
    "    -",
    "    1 0 1",
    "",
    "-1  .   #",
    " 0    + ?",
  ]
}

test "empty space between islands is cut short" {
  expect picture([at(9, 0, 0), at(10, 0, 30), at(500, 1000, 200)]) == [
    "            5",
    "        1   0",
    "      9 0 ~ 0",
    "",
    "   0  . :",
    "   ~",
    "1000        @",
  ]
}
