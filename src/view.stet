// What the screen shows, and what each key does.
import extra/term_ui as ui
import ./app { App }
import ./ranking
import ./report { Report }
import ./status { Release, Status }
import ./summary

pub fn show(edit app: App, release: Release, status: Status, now: Moment) {
  ui.column(padding: (1, 0), () => {
    summary.title(release, status, now)
    ui.separator()
    if status.report is some(report) {
      summary.totals(release, report.value)
      ui.separator()
      summary.advice(release, report.value)
      ui.separator()
      faults(edit app, report.value)
    } else {
      ui.spinner(title: "Reading the feed")
      ui.spacer()
    }

    summary.warnings(status)
    ui.key_help()
  })

  if ui.is_pressed(:char('q'), help: "quit") { ui.quit() }
}

fn faults(edit app: App, report: Report) {
  listed = app.listed(report)
  if listed.is_empty() {
    ui.label("No crashes have been reported in the new version.", style: summary.muted)
    return ui.spacer()
  }

  before = app.selection(report, listed)
  after = ranking.show(report, listed, before)
  if after != before { app.select(report, listed[after]) }
}
