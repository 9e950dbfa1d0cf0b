// How figures, names and faults are written on every screen.
import printf
import unicode
import extra/term_ui as ui
import extra/tui { Style }
import ./assessment { Row, rate_hours }

pub const muted = Style { dim: true }

// Red is kept for the faults that hold the release.
pub fn fault_style(row: Row) -> Style {
  if row.holds_release() { return Style { color: :red, bold: true } }
  if row.is_new_or_worse() { return Style { color: :yellow } }
  Style {}
}

// Installations for each 10,000 hours. A rate is only shown once there's use to divide by.
pub fn rate(reach: Size, hours: Size) -> Text {
  require hours > 0

  value = F64(reach) * F64(rate_hours) / F64(hours)
  if 0.0 < value < 0.05 { "<0.1" } else { value.to_fixed(1) }
}

pub fn count(number: Int, noun: Str) -> Text {
  "{number.with_commas()} {noun}{if number == 1 { "" } else { "s" }}"
}

pub fn no_period(reports: Size) -> Text {
  "{count(reports, "report")} {if reports == 1 { "has" } else { "have" }} no period."
}

// A name from the feed, with a ? for each control character. A paragraph would obey a newline.
pub fn printable(name: Str) -> Text { printf.replace_control_chars(name).replace("\u{fffd}", "?") }

// A function's name that doesn't fit loses its start, since its end says the most.
pub fn name_label(name: Str, style: Style) {
  // A control character has no width of its own, so it's replaced first.
  shown = printable(name)
  ui.with_size(height: :fixed(1), (columns, _) => {
    ui.label(unicode.truncate_start(shown, columns), style: style)
  })
}
