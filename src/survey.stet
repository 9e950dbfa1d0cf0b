// One assessment of the whole feed, from which any window is counted without assessing it again.
import ./calendar { Calendar, Choice }
import ./faults { Fault }
import ./ledger { Ledger }
import ./report { Hours, MinHours, Report, Row, Window, assess, report_of }
import ./tally { Impact }
import ./timeline { Timeline }

// The installations that a fault reached in each period, in each version.
pub type Trend { older: Map<Text, Size>, newer: Map<Text, Size> }

// One version's part of a trend, from one period alone.
pub data Point { reach: Size, hours: Size }

// It has its own copy of the timelines, since the ledger moves on while it's still on the screen.
pub type Survey {
  pub readonly whole: Frozen<Report>,
  pub readonly calendar: Calendar,
  older: Timeline,
  newer: Timeline,
  min_hours: MinHours,
  // One for each of the whole feed's rows, so that drawing one counts nothing.
  trends: List<Trend>,
}

pub fn Survey.new(ledger: Ledger, min_hours: MinHours) -> Survey {
  whole = assess(ledger, min_hours)
  older = ledger.older.timeline
  newer = ledger.newer.timeline
  trends = whole.rows.map(row => Trend {
    older: older.reach_by_period(row.past.old_rate_stacks(row.site())),
    newer: newer.reach_by_period(row.stacks),
  })

  Survey {
    whole: Frozen.of(whole),
    calendar: Calendar.new(older, newer),
    older,
    newer,
    min_hours,
    trends,
  }
}

// Both versions' reports that have no period.
pub fn Survey.undated(self) -> Size { @older.undated + @newer.undated }

pub fn Survey.report(self, choice: Choice) -> Frozen<Report> {
  if @calendar.start(choice) is some(start) { Frozen.of(@since(start)) } else { @whole }
}

fn Survey.since(self, start: Str) -> Report {
  hours = Hours { older: @older.hours_since(start), newer: @newer.hours_since(start) }
  can_compare = @undated() == 0 and min(hours.older, hours.newer) >= @min_hours
  impact = @newer.total_since(start)
  older: Impact? = if can_compare { @older.total_since(start) } else { none }

  var narrowed = report_of(@faults_since(start), hours, impact, older)
  narrowed.window = Window {
    start,
    periods: @calendar.since(start).size,
    left_out: @whole.impact.crashes - impact.crashes,
    undated: @undated(),
    stuck_in_whole_feed: @whole.impact.stuck,
  }

  narrowed
}

// The whole feed's faults, in its order, with only their counts changed. If it has too little use
// for its rows to have precedents, then so has any window.
fn Survey.faults_since(self, start: Str) -> List<Fault> {
  var found = List<Fault>()
  for row in @whole.rows {
    newer = @newer.impact_since(row.stacks, start)
    if newer.crashes == 0 { continue }
    found.push(Fault {
      stacks: row.stacks,
      newer,
      older: @older.impact_since(row.past.old_rate_stacks(row.site()), start),
      past: row.past,
      precedent: row.comparison?.precedent,
    })
  }

  found
}

// The row may be from any of this survey's reports.
pub fn Survey.trend_of(self, row: Row) -> read Trend {
  at = @whole.rows.find_where(other => other.stacks[0] == row.stacks[0])
    else panic("a window's faults are the whole feed's")
  @trends[at]
}

// The older version's point, and the newer's.
pub fn Survey.points(self, trend: Trend, period: Str) -> (Point, Point) {
  (
    Point { reach: trend.older.get(period) else 0, hours: @older.hours.get(period) else 0 },
    Point { reach: trend.newer.get(period) else 0, hours: @newer.hours.get(period) else 0 },
  )
}
