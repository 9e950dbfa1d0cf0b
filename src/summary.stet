// The top of the screen: the feed's age, the window, each version's totals and the advice.
import extra/term_ui as ui
import extra/tui { Color, Run, Style }
import ./assessment { Assessment }
import ./display { count, muted, no_period, printable, rate }
import ./status { Release, Status }
import ./tally { Impact }

pub fn title(release: Release, status: Status, now: Moment) {
  // The timer's only job is to keep the age fresh.
  _ = ui.every("age", 1s)
  age = if status.last_data is some(then) {
    "last data {ago(now - then)} ago"
  } else {
    "no data yet"
  }

  ui.row(gap: 2, () => {
    ui.label("crashwatch", style: Style { bold: true })
    ui.label(release.source, style: muted, width: :fill)
    ui.label(age, style: muted)
  })
}

fn ago(age: Duration) -> Text {
  if age < 1m { "{age.seconds()}s" } else if age < 1h { "{age / 1m}m" } else { "{age / 1h}h" }
}

pub fn window(assessment: Assessment) {
  shown = assessment.window else return
  var line = "Since {printable(shown.start)} ({count(shown.periods, "period")})."
  if shown.left_out > 0 {
    verb = if shown.left_out == 1 { "is" } else { "are" }
    line.add(" {count(shown.left_out, "report")} of the new version {verb} left out.")
  }

  ui.text(line)
}

// A line of the totals: a name, which has the room that's left, and a figure for each column.
data TotalsLine { name: Text, figures: [Text; 4], style: Style = Style {} }

pub fn totals(release: Release, assessment: Assessment) {
  (hours, overall) = (assessment.hours, assessment.overall)
  lines = [
    TotalsLine {
      name: "Version",
      figures: ["Hours of use", "Installs hit", "Per 10,000 h", "Crashes"],
      style: muted,
    },
    version_line("old {release.older}", hours.older, overall?.older, overall is not none),
    version_line("new {release.newer}", hours.newer, assessment.impact, overall is not none),
  ]
  widths = column_widths(lines)
  for line in lines {
    ui.row(style: line.style, () => {
      ui.label(line.name, width: :fill)
      for column, figure in line.figures {
        ui.label(figure, align: :right, width: :fixed(widths[column]))
      }
    })
  }
}

const usual_width = 13

// If any figure is too long for the usual width, each column takes just the room that it needs.
fn column_widths(lines: [TotalsLine]) -> List<Size> {
  var longest: [Size; 4] = [0; 4]
  for line in lines {
    for column, figure in line.figures { longest[column] = max(longest[column], figure.size) }
  }

  all_fit = longest.all(size => size <= usual_width)
  longest.map(size => if all_fit { usual_width } else { size + 1 })
}

fn version_line(name: Str, hours: Size, impact: Impact?, has_rate: Bool) -> TotalsLine {
  used = hours.with_commas()
  shown = impact else return TotalsLine { name, figures: [used, "-", "-", "-"] }
  per_use = if has_rate { rate(shown.reach, hours) } else { "-" }
  TotalsLine {
    name,
    figures: [used, shown.reach.with_commas(), per_use, shown.crashes.with_commas()],
  }
}

pub fn advice(release: Release, assessment: Assessment) {
  match assessment.advice() {
    :wait => banner("WAIT", :cyan, why_wait(release, assessment))
    :hold => banner("HOLD", :red, causes(assessment))
    :carry_on => banner("CARRY ON", :green, "No widespread fault is new or much worse.")
  }
}

fn banner(word: Str, color: Color, reason: Str) {
  ui.styled_text([
    Run { text: " {word} ", style: Style { color, bold: true, reverse: true } },
    Run { text: " {reason}", style: Style { bold: true } },
  ])
}

fn why_wait(release: Release, assessment: Assessment) -> Text {
  if assessment.window is some(shown) and shown.undated > 0 {
    return "No comparison in a window: {no_period(shown.undated)}"
  }

  needs = [(release.older, assessment.hours.older), (release.newer, assessment.hours.newer)]
    .filter(((_, hours)) => hours < release.min_hours)
    .map(((name, hours)) => "{name} needs {count(release.min_hours - hours, "more hour")}")
  "No comparison yet: {needs.join(", and ")}."
}

fn causes(assessment: Assessment) -> Text {
  new = assessment.rows.count(row => row.is_widespread_and(:new))
  worse = assessment.rows.count(row => row.is_widespread_and(:worse))
  var parts = List<Text>()
  if new > 0 { parts.push(count(new, "widespread new fault")) }
  if worse > 0 { parts.push("{count(worse, "old fault")} much worse") }
  if assessment.is_worse_overall() { parts.push("crashes overall much worse") }
  parts.join(", ")
}

// This needs no comparison, so it's shown from the first report on.
pub fn startup(assessment: Assessment) {
  stuck = assessment.impact.stuck
  in_all = assessment.window?.stuck_in_whole_feed else stuck
  if in_all == 0 { return }

  // Stuck installations give up and go quiet, so a window doesn't hide those that it leaves out.
  more = if in_all > stuck { " ({in_all.with_commas()} in the whole feed)" } else { "" }
  banner("STUCK", :magenta, "{count(stuck, "installation")} crashed repeatedly at startup{more}.")
}
