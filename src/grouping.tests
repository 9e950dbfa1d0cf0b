test "the rows have each period once, latest first, and only the latest may be short" {
  grouping = each(Grouping.all)
  periods = List.filled_by(each(0..=50), number => "p{number.zero_pad(2)}")
  rows = List.filled_by(grouping.row_count(periods), at => copy grouping.row(periods, at))
  expect rows == periods.chunks(grouping.per_row).map(chunk => copy chunk).reversed()
}
