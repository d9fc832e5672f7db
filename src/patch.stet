// Some squares, as the report names them. A patch stays small however many squares it stands for.
import ./world { Spot }

const most_named = 4

pub type Patch =
  | few(List<Spot>)                           // row by row
  | many(count: Size, low: Spot, high: Spot)  // within this rectangle

pub fn of(spots: [Spot]) -> Patch {
  if spots.size <= most_named { return :few(spots.sorted_by(spot => (spot.y, spot.x))) }

  var low = spots[0], high = spots[0]
  for spot in spots {
    low = Spot { x: min(low.x, spot.x), y: min(low.y, spot.y) }
    high = Spot { x: max(high.x, spot.x), y: max(high.y, spot.y) }
  }

  :many(spots.size, low, high)
}

pub fn Patch.name(self) -> Text {
  match self {
    :few(spots) => spots.map(spot => spot.name()).join(", ")
    :many(count, low, high) => "{count.with_commas()} squares in {low.name()}..{high.name()}"
  }
}

test "four squares are named row by row, and five by their rectangle" {
  four: List<Spot> = [
    Spot { x: 2, y: 10 },
    Spot { x: 10, y: 9 },
    Spot { x: 9, y: 9 },
    Spot { x: 3, y: -1 },
  ]
  expect of(four).name() == "3_-1, 9_9, 10_9, 2_10"
  expect of(four + [Spot { x: -4, y: 0 }]).name() == "5 squares in -4_-1..10_10"
  expect of(List.filled_by(1024, x => Spot { x, y: 7 })).name() == "1,024 squares in 0_7..1023_7"
}
