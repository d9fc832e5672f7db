fn picture(neighborhood: Neighborhood) -> List<Text> {
  center = Spot { x: 10, y: -10 }
  var rows = List<Text>()
  for y in -13..=-7 {
    var row = ""
    for x in 7..=13 {
      row.push(if neighborhood.covers(center, Spot { x, y }) { '#' } else { '.' })
    }

    rows.push(row)
  }

  rows
}

test "a square neighborhood includes its corners" {
  expect picture(Neighborhood { radius: 2, shape: :square })
    == [".......", ".#####.", ".#####.", ".#####.", ".#####.", ".#####.", "......."]
}

test "a circle includes the squares whose centers are on it or inside it" {
  expect picture(Neighborhood { radius: 3, shape: :circle })
    == ["...#...", ".#####.", ".#####.", "#######", ".#####.", ".#####.", "...#..."]
}

test "the player's own square is always loaded" (neighborhood: Neighborhood, spot: Spot) {
  expect neighborhood.covers(spot, spot)
}

test "distance is the same both ways" (neighborhood: Neighborhood, a: Spot, b: Spot) {
  expect neighborhood.covers(a, b) == neighborhood.covers(b, a)
}

test "a row's half width is where the neighborhood ends" (neighborhood: Neighborhood, spot: Spot) {
  if spot.y.abs() > neighborhood.radius { return }
  expect neighborhood.covers(Spot { x: 0, y: 0 }, spot)
    == (spot.x.abs() <= neighborhood.half_width(spot.y))
}
