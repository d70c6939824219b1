// Draws curves of settlement against time in plain text. Settlement runs downward, as the ground
// does.

const max_columns = 61
const max_bands = 16

// One value for each day, from day 0.
pub data Curve { mark: u8, millimetres: List<F64> }

// Up to `count` days from 0 to `last_day`, evenly spread, and including both.
pub fn spread_days(last_day: Size, count: Int) -> List<Int> {
  require count >= 2

  if last_day < count { return List.filled_by(last_day + 1, day => day) }
  List.filled_by(count, at => at * last_day / (count - 1))
}

// The smallest of 1, 2, 5, 10, 20 and so on that fits the curves into the chart.
fn millimetres_per_row(deepest: F64) -> Int {
  var power = 1
  loop {
    for step in [power, 2 * power, 5 * power] {
      if F64(step * max_bands) >= deepest { return step }
    }

    power *= 10
  }
}

fn row_of(millimetres: F64, step: Int) -> Int {
  (millimetres / F64(step)).round().to_int() else panic("a settlement is finite")
}

// Every tenth column has a tick, with its day below.
fn day_axis(days: [Int]) -> (Text, Text) {
  var ticks = "", labels = ""
  for column, day in days {
    ticks.push(if column % 10 == 0 { '+' } else { '-' })
    if column % 10 == 0 { labels.add("{day}".pad_end(10)) }
  }

  (ticks, labels.trim_end())
}

// Where curves cross, the later one is drawn on top.
pub fn draw(curves: [Curve], last_day: Size) -> Text {
  require curves.all(curve => curve.millimetres.size == last_day + 1)

  days = spread_days(last_day, max_columns)
  var deepest = 0.0
  for curve in curves {
    for day in days { deepest = max(deepest, curve.millimetres[day]) }
  }

  step = millimetres_per_row(deepest)
  var grid = List.filled(row_of(deepest, step) + 1, List.filled(days.size, u8(' ')))
  for curve in curves {
    for column, day in days {
      grid[row_of(curve.millimetres[day], step)][column] = curve.mark
    }
  }

  width = max("{(grid.size - 1) * step}".size, "day".size)
  var text = "mm".pad_start(width) + "\n"
  for row, marks in grid {
    text.add("{"{row * step}".pad_start(width)} |{marks.trim_end().utf8_lossy()}\n")
  }

  (ticks, labels) = day_axis(days)
  text.add("{"".pad_start(width)}  {ticks}\n{"day".pad_start(width)}  {labels}\n")
  text
}
