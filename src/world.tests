test "a spot's name reads back as that spot" (spot: Spot) { expect parse_spot(spot.name()) == spot }

test "coordinates may be negative or padded with zeros" {
  expect parse_spot("12_-3") == Spot { x: 12, y: -3 }
  expect parse_spot("007_010") == Spot { x: 7, y: 10 }
}

test "other names aren't squares" {
  name = each("shared", "", "_", "1", "1_", "_1", "1_2_3", "1_2.bak", "-_1", "--1_1", "+1_1", "a_b")
  expect parse_spot(name) is none
}

test "a square that's too far away is refused, and not skipped" {
  name = each("2147483648_0", "0_-2147483649", "99999999999999999999999_0")
  expect parse_spot(name) fails OffTheMap { .. }
}
