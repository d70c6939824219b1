test "a short plan has a column for each day, and the last curve is on top" {
  target = Curve { mark: '-', millimetres: [2.0, 2.0, 2.0, 2.0] }
  settled = Curve { mark: '*', millimetres: [0.0, 0.9, 1.8, 3.2] }
  expect draw([target, settled], 3).lines()
    == [" mm", "  0 |*", "  1 | *", "  2 |--*-", "  3 |   *", "     +---", "day  0"]
}

test "one day with no settlement can be drawn" {
  expect draw([Curve { mark: '*', millimetres: [0.0] }], 0) == " mm\n  0 |*\n     +\nday  0\n"
}

test "any curve fits a terminal, with one mark in each column" (last_day: u8, deepest: u32) {
  millimetres = List.filled_by(Int(last_day) + 1, day => F64(deepest) / F64(day + 1))
  drawn = draw([Curve { mark: '*', millimetres }], last_day)
  expect drawn.lines().size <= 20 and drawn.lines().all(line => line.size <= 80)
  expect drawn.count("*") == min(Int(last_day) + 1, 61)
}

test "spread days include the first and the last, and none twice" (last_day: u16) {
  days = spread_days(last_day, 13)
  expect days.first() == 0 and days.last() == Int(last_day)
  for at in 1..days.size { expect days[at - 1] < days[at] }
}
