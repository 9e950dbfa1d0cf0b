// How the trend's periods are cut into rows.
import ./calendar { Calendar }

pub table RowSpan | per_row: Size {
  single          | 1
  by_6            | 6
  by_24           | 24
}

pub fn RowSpan.next(self) -> RowSpan { RowSpan.all[(Int(self) + 1) % RowSpan.all.size] }

pub fn RowSpan.row_count(self, periods: [Text]) -> Size { periods.size.ceil_div(@per_row) }

// Row 0 is the latest. Rows are cut from the first period, so only that row may be short.
pub fn RowSpan.row(self, periods: [Text], at: Size) -> [Text] {
  require at < @row_count(periods)
  claim 1 <= result.size <= @per_row and (at == 0 or result.size == @per_row)

  first = (@row_count(periods) - 1 - at) * @per_row
  periods[first..min(first + @per_row, periods.size)]
}

// A period of the window is in exactly one row, and no other is in any. The whole feed starts at
// "".
pub proof fn each_period_is_in_one_row(
  calendar: Calendar,
  start: Text,
  span: RowSpan,
  period: Text,
) {
  spec periods = calendar.since(start)
  spec rows = span.row_count(periods)
  claim (any at in 0..rows { span.row(periods, at).has(period) })
    == (calendar.periods.has(period) and period >= start)
  claim every at in 0..rows {
    every other in 0..at {
      not (span.row(periods, at).has(period) and span.row(periods, other).has(period))
    }
  }

  prove periods.has(period) == (calendar.periods.has(period) and period >= start)
  if periods.find(period) is some(position) {
    at = rows - 1 - position / span.per_row
    prove 0 <= at < rows and span.row(periods, at)[position % span.per_row] == period
  }
}
