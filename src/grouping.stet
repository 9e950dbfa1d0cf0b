// How the trend's periods are cut into rows.

pub table Grouping | per_row: Size {
  single           | 1
  by_6             | 6
  by_24            | 24
}

pub fn Grouping.next(self) -> Grouping { Grouping.all[(Int(self) + 1) % Grouping.all.size] }

pub fn Grouping.row_count(self, periods: [Text]) -> Size { periods.size.ceil_div(@per_row) }

// Row 0 is the latest. Rows are cut from the first period, so only that row may be short.
pub fn Grouping.row(self, periods: [Text], at: Size) -> [Text] {
  require at < @row_count(periods)

  first = (@row_count(periods) - 1 - at) * @per_row
  periods[first..min(first + @per_row, periods.size)]
}
