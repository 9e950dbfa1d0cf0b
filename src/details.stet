// One fault, with the evidence for its verdict.
import extra/term_ui as ui
import extra/tui { Style }
import ./assessment { Comparison, Hours, Row }
import ./display { count, fault_style, muted, name_label, printable, rate }
import ./faults { Precedent }
import ./similarity { threshold }
import ./stacks { Stack }
import ./status { Release }
import ./tally { Impact }

pub fn show(release: Release, hours: Hours, row: Row) {
  // The first item is the overview, and the others are the fault's stacks.
  ui.scroll_list("details", 1 + row.stacks.size, at => {
    if at == 0 { return overview(release, hours, row) }
    ui.row(gap: 1, () => {
      ui.label("{at}.", style: muted)
      ui.text(printable(row.stacks[at - 1].join(" < ")), width: :fill)
    })
  })
}

fn overview(release: Release, hours: Hours, row: Row) {
  ui.text(printable(row.site()), style: Style { ..fault_style(row), bold: true })
  ui.text(describe_impact(row.impact))
  if row.comparison is some(comparison) {
    ui.text(describe_verdict(release, hours, row, comparison))
    if comparison.precedent is some(precedent) { side_by_side(release, precedent) }
  }

  ui.label("")
  ui.label("{count(row.stacks.size, "stack")} in {release.newer}, the widest first", style: muted)
}

fn describe_impact(impact: Impact) -> Text {
  var text =
    "{impact.crashes.with_noun("crash", "crashes")} on {count(impact.reach, "installation")}, "
  text.add("at most {impact.most_by_one.with_commas()} on any one.")
  if impact.stuck > 0 { text.add(" {impact.stuck.with_commas()} stuck at startup.") }
  text
}

fn describe_verdict(release: Release, hours: Hours, row: Row, comparison: Comparison) -> Text {
  if comparison.verdict is :new {
    return "New: no stack in {release.older} is {threshold}% similar or more."
  }

  word = if comparison.verdict is :worse { "Much worse" } else { "Known" }
  now = "{word}: {rate(row.impact.reach, hours.newer)} for each 10,000 hours"
  if row.past.lookalikes.is_empty() {
    return "{now}. The old stacks like it are at least as close to another fault."
  }

  if comparison.older.reach == 0 {
    return "{now}.\nThe old version had it only before this window."
  }

  was = rate(comparison.older.reach, hours.older)
  "{now}, and was {was} ({count(comparison.older.reach, "installation")})."
}

fn side_by_side(release: Release, precedent: Precedent) {
  note = if precedent.is_renamed { " The function that crashed was probably renamed." } else { "" }
  ui.text("An old stack is {precedent.percent}% similar.{note}")
  ui.label("")
  ui.row(gap: 2, () => {
    frames("In {release.newer}", precedent.newer, precedent.older)
    frames("In {release.older}", precedent.older, precedent.newer)
  })
}

// A frame that the other stack doesn't have is marked.
fn frames(title: Str, stack: Stack, other: Stack) {
  ui.column(width: :fill, () => {
    ui.label(title, style: muted)
    for name in stack {
      style = Style { color: if other.has(name) { :usual } else { :cyan } }
      ui.row(() => {
        ui.label(if other.has(name) { "  " } else { "* " }, style: style)
        name_label(name, style)
      })
    }
  })
}
