// One fault's installations and rates, with one period or several in each row.
import extra/term_ui as ui
import extra/tui { Style }
import ./assessment { Assessment, Row }
import ./display { fault_style, muted, name_label, no_period, rate }
import ./row_span { RowSpan }
import ./survey { Point, Survey, Trend }

pub fn show(survey: Survey, assessment: Assessment, row: Row, span: RowSpan) {
  name_label(row.site(), Style { ..fault_style(row), bold: true })
  if survey.undated() > 0 {
    ui.label(no_period(survey.undated()))
    return ui.spacer()
  }

  periods = survey.calendar.since(assessment.window?.start else "")
  trend = survey.trend_of(row)
  ui.with_size((columns, _) => {
    // The scroll bar has room of its own, so that the titles stay over their columns.
    width = max(columns - 2, 0)
    line([title(span), "Installs", "Rate", "Was"], width, muted)
    ui.scroll_list("trend", span.row_count(periods), at => {
      line(cells(survey, trend, row, span.row(periods, at)), width, Style {})
    })
  })
}

pub fn scroll_to_latest() { ui.scroll_to("trend", 0) }

fn title(span: RowSpan) -> Text {
  if span is :single { "Period" } else { "By {span.per_row} periods" }
}

fn cells(survey: Survey, trend: Trend, row: Row, periods: [Text]) -> List<Text> {
  (older, newer) = survey.points(trend, periods)
  verdict = row.comparison?.verdict
  [
    if periods is [first, .., last] { "{first} to {last}" } else { periods[0] },
    newer.reach.with_commas(),
    if verdict is none { "-" } else { rate_at(newer) },
    if verdict is none | some(:new) { "-" } else { rate_at(older) },
  ]
}

fn rate_at(point: Point) -> Text {
  if point.hours == 0 { "-" } else { rate(point.reach, point.hours) }
}

fn line(texts: [Text], width: Size, style: Style) {
  ui.row(width: :fixed(width), style: style, () => {
    name_label(texts[0], style)
    for text in texts[1..] {
      ui.label(text, align: :right, width: :fixed(max(text.size + 1, 10)))
    }
  })
}
