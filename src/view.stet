// What the screen shows, and what each key does.
import extra/term_ui as ui
import ./status { Release, Status }
import ./summary

pub fn show(release: Release, status: Status, now: Moment) {
  ui.column(padding: (1, 0), () => {
    summary.title(release, status, now)
    ui.separator()
    if status.report is some(report) {
      summary.totals(release, report.value)
      ui.separator()
      summary.advice(release, report.value)
    } else {
      ui.spinner(title: "Reading the feed")
    }

    ui.spacer()
    summary.warnings(status)
    ui.key_help()
  })

  if ui.is_pressed(:char('q'), help: "quit") { ui.quit() }
}
