// Draws the readings as text, with x growing to the right and y growing downward.
import ./budget { Budget, judge }
import ./survey { Reading }

const legend = """
  within budget:  . up to 20%   : 40%   - 60%   = 80%   + 100%
  over budget:    # up to 125%  @ more  ! over, and something couldn't be measured
  unverified:     ? something couldn't be measured
  """

fn mark(reading: Reading, budget: Budget) -> u8 {
  claim (result is '.' | ':' | '-' | '=' | '+')
    == (reading.bytes <= budget and not reading.is_incomplete)
  claim (result is '#' | '@' | '!') == (reading.bytes > budget)
  claim (result is '?' | '!') == reading.is_incomplete

  match judge(reading, budget) {
    :unverified => '?'
    :over if reading.is_incomplete => '!'
    :over => if is_at_most(reading, 125, budget) { '#' } else { '@' }
    :within if is_at_most(reading, 20, budget) => '.'
    :within if is_at_most(reading, 40, budget) => ':'
    :within if is_at_most(reading, 60, budget) => '-'
    :within if is_at_most(reading, 80, budget) => '='
    :within => '+'
  }
}

fn is_at_most(reading: Reading, percent: u8, budget: Budget) -> Bool {
  reading.bytes <= i128(budget) * percent / 100
}

// Passes each line to `print`. The readings have to be in order, row by row. A run of rows or
// columns that have no squares is drawn as one ~, so a far-off island doesn't stretch the map.
pub fn draw<E>(readings: [Reading], budget: Budget, print: fn(Str) fails E) {
  margin = (readings.map(reading => "{reading.spot.y}".size).max() else return) + 2
  columns = place_columns(readings, margin)
  for line in column_labels(columns) { print(line) }
  print("")

  var last_y: Int? = none
  for row in readings.chunks_by(reading => reading.spot.y) {
    y = row[0].spot.y
    if last_y is some(last) and y > last + 1 { print("~".pad_start(margin - 2)) }
    last_y = y

    var line = "{y}".pad_start(margin - 2)
    for reading in row {
      position = columns.get(reading.spot.x) else panic("every reading has a column")
      put(edit line, position, mark(reading, budget))
    }

    print(line)
  }

  print("")
  for line in legend.lines() { print(line) }
}

// Returns the position in the line of each x that has a square, from left to right.
fn place_columns(readings: [Reading], margin: Int) -> Map<Int, Int> {
  xs = Set.of(readings.map(reading => Int(reading.spot.x))).keys().sorted()
  var columns = Map<Int, Int>(), position = margin
  for i, x in xs {
    if i > 0 and x > xs[i - 1] + 1 { position += 2 }
    columns[x] = position
    position += 2
  }

  columns
}

// Each label is written downward, so that every column has room for one.
fn column_labels(columns: Map<Int, Int>) -> List<Text> {
  height = columns.map((x, _) => "{x}".size).max() else return []
  var lines: List<Text> = List.filled(height, ""), last_x: Int? = none
  for x, position in columns {
    if last_x is some(last) and x > last + 1 { put(edit lines[height - 1], position - 2, '~') }
    last_x = x

    label = "{x}"
    for i, byte in label.bytes { put(edit lines[height - label.size + i], position, byte) }
  }

  lines
}

// Pads the line with spaces as far as `position`, and adds an ASCII character there.
fn put(edit line: Text, position: Int, character: u8) {
  require line.size <= position

  while line.size < position { line.push(' ') }
  line.push(character)
}
