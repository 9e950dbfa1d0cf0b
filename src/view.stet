// What the screen shows, and what each key does.
import extra/term_ui as ui
import ./app { App, Tab }
import ./assessment { Assessment }
import ./calendar { Calendar }
import ./details
import ./display { muted }
import ./help
import ./ranking
import ./status { Figures, Release, Status }
import ./summary
import ./survey { Survey }
import ./trend
import ./warnings

pub fn show(edit app: App, release: Release, status: Status, now: Moment) {
  ui.column(padding: (1, 0), () => {
    summary.title(release, status, now)
    ui.separator()
    if status.figures is some(Figures { survey, assessment }) {
      summary.window(assessment.value)
      summary.totals(release, assessment.value)
      ui.separator()
      summary.advice(release, assessment.value)
      summary.startup(assessment.value)
      ui.separator()
      body(edit app, release, survey.value, assessment.value)
      window_keys(edit app, survey.calendar, assessment.value)
    } else {
      ui.spinner(title: "Reading the feed")
      ui.spacer()
    }

    warnings.show(status)
    ui.key_help()
  })

  if ui.is_pressed(:char('?'), help: "help") { app.shows_help = true }
  if ui.is_pressed(:char('q'), help: "quit") { ui.quit() }
  if app.shows_help { help_dialog(edit app) }
}

fn help_dialog(edit app: App) {
  ui.dialog("help", "What the words mean", width: :at_most(76), gap: 1, () => {
    ui.column(() => help.show())
    if ui.is_pressed(:escape, help: "back") or ui.is_pressed(:char('?')) { app.shows_help = false }
    if ui.is_pressed(:char('q'), help: "quit") { ui.quit() }
    ui.key_help()
  })
}

fn window_keys(edit app: App, calendar: Calendar, assessment: Assessment) {
  if ui.is_pressed(:char('w'), help: "window") { app.move_window(:toggle, calendar, assessment) }
  if ui.is_pressed(:char('[')) { app.move_window(:add_earlier, calendar, assessment) }
  if ui.is_pressed(:char(']')) { app.move_window(:drop_first, calendar, assessment) }
}

fn body(edit app: App, release: Release, survey: Survey, assessment: Assessment) {
  position = app.opened(assessment) else {
    // The window may have left an open fault behind. The next one to be selected mustn't open.
    app.close()
    tabs(edit app, assessment)
    return faults(edit app, assessment)
  }

  if app.shows_trend {
    trend.show(survey, assessment, assessment.rows[position], app.span)
    if ui.is_pressed(:escape, help: "back") { app.go_back() }
    if ui.is_pressed(:char('g'), help: "group periods") {
      app.next_span()
      trend.scroll_to_latest()
    }
  } else {
    details.show(release, assessment.hours, assessment.rows[position])
    if ui.is_pressed(:escape, help: "back") or ui.is_pressed(:enter) { app.go_back() }
    if ui.is_pressed(:char('t'), help: "trend") { app.open_trend(assessment, position) }
  }
}

table title(tab: Tab) -> Str {
  :everything   => "All"
  :new_or_worse => "New or worse"
  :startup      => "Stuck at startup"
}

fn tabs(edit app: App, assessment: Assessment) {
  titles = Tab.all.map(tab => {
    is_withheld = tab is :new_or_worse and assessment.overall is none
    if is_withheld {
      Text(title(tab))
    } else {
      "{title(tab)} ({tab.listed(assessment).size.with_commas()})"
    }
  })

  var at: Size = Int(app.tab)
  ui.tabs("tabs", titles.map(text => text[..]), edit at, takes_focus: false)
  if ui.is_pressed(:tab, help: "next list") { at = (at + 1) % Tab.all.size }
  app.switch_to(Tab.all[at])
}

fn why_empty(tab: Tab, assessment: Assessment) -> Str {
  is_window = assessment.window is not none
  match tab {
    :everything if is_window => "No crashes of the new version are in this window."
    :everything => "No crashes have been reported in the new version."
    :new_or_worse if assessment.window?.undated is some(1..) =>
      "This waits until every report has a period."
    :new_or_worse if assessment.overall is none => "This waits until both versions have enough use."
    :new_or_worse => "No fault is new or much worse."
    :startup if is_window =>
      "No one fault has crashed an installation twice at startup in this window."
    :startup => "No one fault has crashed an installation twice at startup."
  }
}

fn faults(edit app: App, assessment: Assessment) {
  listed = app.tab.listed(assessment)
  if listed.is_empty() {
    ui.label(why_empty(app.tab, assessment), style: muted)
    return ui.spacer()
  }

  before = app.selection(assessment, listed)
  after = ranking.show(assessment, listed, before)
  if after != before { app.select(assessment, listed[after]) }
  if ui.is_pressed(:enter, help: "details") { app.open(assessment, listed[after]) }
  if ui.is_pressed(:char('t'), help: "trend") { app.open_trend(assessment, listed[after]) }
}
