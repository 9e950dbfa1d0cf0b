// One assessment of the whole feed, from which any window is counted without assessing it again.
import ./calendar { Calendar, Choice }
import ./faults { Fault }
import ./ledger { Ledger }
import ./report { Hours, MinHours, Report, Window, assess, report_of }
import ./tally { Impact }
import ./timeline { Timeline }

// It has its own copy of the timelines, since the ledger moves on while it's still on the screen.
pub type Survey {
  pub readonly whole: Frozen<Report>,
  pub readonly calendar: Calendar,
  older: Timeline,
  newer: Timeline,
  min_hours: MinHours,
}

pub fn Survey.new(ledger: Ledger, min_hours: MinHours) -> Survey {
  Survey {
    whole: Frozen.of(assess(ledger, min_hours)),
    calendar: Calendar.new(ledger.older.timeline, ledger.newer.timeline),
    older: ledger.older.timeline,
    newer: ledger.newer.timeline,
    min_hours,
  }
}

// Both versions' reports that have no period.
pub fn Survey.undated(self) -> Size { @older.undated + @newer.undated }

pub fn Survey.report(self, choice: Choice) -> Frozen<Report> {
  if @calendar.start(choice) is some(start) { Frozen.of(@since(start)) } else { @whole }
}

fn Survey.since(self, start: Str) -> Report {
  hours = Hours { older: @older.hours_since(start), newer: @newer.hours_since(start) }
  can_compare = @undated() == 0 and min(hours.older, hours.newer) >= @min_hours
  impact = @newer.total_since(start)
  older: Impact? = if can_compare { @older.total_since(start) } else { none }

  var narrowed = report_of(@faults_since(start), hours, impact, older)
  narrowed.window = Window {
    start,
    periods: @calendar.since(start).size,
    left_out: @whole.impact.crashes - impact.crashes,
    undated: @undated(),
    stuck_in_whole_feed: @whole.impact.stuck,
  }

  narrowed
}

// The whole feed's faults, in its order, with only their counts changed. If it has too little use
// for its rows to have precedents, then so has any window.
fn Survey.faults_since(self, start: Str) -> List<Fault> {
  var found = List<Fault>()
  for row in @whole.rows {
    newer = @newer.impact_since(row.stacks, start)
    if newer.crashes == 0 { continue }
    found.push(Fault {
      stacks: row.stacks,
      newer,
      older: @older.impact_since(row.past.old_rate_stacks(row.site()), start),
      past: row.past,
      precedent: row.comparison?.precedent,
    })
  }

  found
}
