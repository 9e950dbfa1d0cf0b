// How the trend's periods are cut into rows.
import ./calendar { Calendar }

pub table Grouping | per_row: Size {
  single           | 1
  by_6             | 6
  by_24            | 24
}

pub fn Grouping.next(self) -> Grouping { Grouping.all[(Int(self) + 1) % Grouping.all.size] }

pub fn Grouping.row_count(self, periods: [Text]) -> Size { periods.size.ceil_div(@per_row) }

// Row 0 is the latest. Rows are cut from the first period, so only that row may be short.
pub fn Grouping.row(self, periods: [Text], at: Size) -> [Text] {
  require at < @row_count(periods)
  claim 1 <= result.size <= @per_row and (at == 0 or result.size == @per_row)

  first = (@row_count(periods) - 1 - at) * @per_row
  periods[first..min(first + @per_row, periods.size)]
}

// A period of the window is in exactly one row, and no other is in any. The whole feed starts at
// "".
pub proof fn each_period_is_in_one_row(
  calendar: Calendar,
  start: Text,
  grouping: Grouping,
  period: Text,
) {
  spec periods = calendar.since(start)
  spec rows = grouping.row_count(periods)
  claim (any at in 0..rows { grouping.row(periods, at).has(period) })
    == (calendar.periods.has(period) and period >= start)
  claim every at in 0..rows {
    every other in 0..at {
      not (grouping.row(periods, at).has(period) and grouping.row(periods, other).has(period))
    }
  }

  prove periods.has(period) == (calendar.periods.has(period) and period >= start)
  if periods.find(period) is some(position) {
    at = rows - 1 - position / grouping.per_row
    prove 0 <= at < rows and grouping.row(periods, at)[position % grouping.per_row] == period
  }
}
