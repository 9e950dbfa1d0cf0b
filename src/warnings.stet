// The bottom of the screen: any trouble with the feed.
import extra/term_ui as ui
import extra/tui { Style }
import ./display { count, muted }
import ./status { Status }

pub fn show(status: Status) {
  trouble = status.trouble
  if trouble.read_error is some(error) {
    ui.text("Not up to date. Can't read {error}", style: Style { color: :red, bold: true })
  }

  if trouble.was_cut {
    ui.text("The feed was cut short. Reports may be missing.", style: Style { color: :yellow })
  }

  if trouble.bad_lines > 0 {
    message = "Skipped {count(trouble.bad_lines, "bad line")}, last at {trouble.last_bad_line}"
    ui.label(message, style: Style { color: :yellow })
  }

  if not status.other_versions.is_empty() {
    ui.label("Other versions, not counted: {status.other_versions.join(", ")}", style: muted)
  }

  if trouble.has_half_line {
    ui.label("The feed's last line is unfinished.", style: muted)
  }
}
