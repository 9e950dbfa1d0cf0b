test "the rows have each period once, latest first, and only the latest may be short" {
  span = each(RowSpan.all)
  periods = List.filled_by(each(0..=50), number => "p{number.zero_pad(2)}")
  rows = List.filled_by(span.row_count(periods), at => copy span.row(periods, at))
  expect rows == periods.chunks(span.per_row).map(chunk => copy chunk).reversed()
}
