import ./testing/towns { home }

test "every street's name reads back as that street" {
  for square in home.streets() { expect parse_square(square.name()) == square }
}

test "names count from a1 in the northwest to t11 in the southeast" {
  expect parse_square("a1") == Square { column: 0, row: 0 }
  expect parse_square("t11") == Square { column: 19, row: 10 }
}

test "other names are refused" {
  name = each("", "a", "7", "a0", "a12", "u1", "a-1", "a+1", "é1", "a1x", "a99999999999999999999")
  expect parse_square(name) is none
}

test "the engine can start on any row of the home town" {
  expect home.start_rows() == [0, 1, 2, 3, 4, 5, 6, 7, 8, 9, 10]
}

test "only the east side is open" {
  expect Square { column: 20, row: 4 }.is_drivable(home, [])
  expect not Square { column: -1, row: 4 }.is_drivable(home, [])
  expect not Square { column: 4, row: -1 }.is_drivable(home, [])
  expect not Square { column: 4, row: 11 }.is_drivable(home, [])
}

test "houses and barriers block the way" {
  street = Square { column: 2, row: 1 }
  expect street.is_drivable(home, []) and not street.is_drivable(home, [street])
  expect not Square { column: 3, row: 1 }.is_drivable(home, [])
}
