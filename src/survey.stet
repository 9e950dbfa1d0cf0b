// One assessment of the whole feed, from which any window is counted without assessing it again.
part window_promises

import ./assessment {
  Hours, MinHours, Assessment, Row, Window, assess, is_judged_by_the_rules, is_ranked_by_reach,
  assessment_of,
}
import ./calendar { Calendar, Choice }
import ./faults { Fault }
import ./ledger { Ledger }
import ./stacks { Stack }
import ./tally { Impact }
import ./timeline { Reach, Timeline, adds_up, more_stacks_reach_no_fewer }

// The installations that a fault reached in each period, in each version.
pub type Trend { older: Reach, newer: Reach }

// One version's part of a trend, from the periods of one row alone.
pub data Point { reach: Size, hours: Size }

// It has its own copy of the timelines, since the ledger moves on while it's still on the screen.
pub type Survey {
  pub readonly whole: Frozen<Assessment>,
  pub readonly calendar: Calendar,
  older: Timeline,
  newer: Timeline,
  min_hours: MinHours,
  // One for each of the whole feed's rows, so that drawing one goes through no reports.
  trends: List<Trend>,
}
  claim every row in @whole.rows {
    if row.comparison is some(comparison) {
      (comparison.verdict is :new) == (comparison.precedent is none)
    } else {
      min(@older.hours.values().sum(), @newer.hours.values().sum()) < @min_hours
    }
  }

pub fn Survey.new(ledger: Ledger, min_hours: MinHours) -> Survey {
  claim if assess(ledger, min_hours) returns whole { identical(result.whole.value, whole) }
  claim identical(result.older, ledger.older.timeline)
    and identical(result.newer, ledger.newer.timeline)
  claim result.min_hours == min_hours

  whole = assess(ledger, min_hours)
  older = ledger.older.timeline
  newer = ledger.newer.timeline
  trends = whole.rows.map(row => Trend {
    older: older.reach_by_period(row.past.old_rate_stacks(row.site())),
    newer: newer.reach_by_period(row.stacks),
  })

  Survey {
    whole: Frozen.of(whole),
    calendar: Calendar.new(older, newer),
    older,
    newer,
    min_hours,
    trends,
  }
}

// Both versions' reports that have no period.
pub fn Survey.undated(self) -> Size { @older.undated + @newer.undated }

pub fn Survey.assessment(self, choice: Choice) -> Frozen<Assessment> {
  claim if @calendar.start(choice) is some(start) {
    if @since(start) returns window { identical(result.value, window) }
  } else {
    identical(result, @whole)
  }

  if @calendar.start(choice) is some(start) { Frozen.of(@since(start)) } else { @whole }
}

// Whether `row` has the stacks of the whole feed's `source`, in both versions, and is as new as it.
spec fn is_same_fault(row: Row, source: Row) -> Bool {
  row.stacks == source.stacks
    and row.past == source.past
    and (row.comparison is none
      or source.comparison is not none
        and (row.comparison?.verdict == :new) == (source.comparison?.verdict == :new))
}

fn Survey.since(self, start: Str) -> Assessment {
  spec has_comparison = @older.undated == 0
    and @newer.undated == 0
    and min(@older.use_since(start), @newer.use_since(start)) >= @min_hours
  claim (result.overall is not none) == has_comparison
  claim every row in result.rows { (row.comparison is not none) == has_comparison }
  claim is_judged_by_the_rules(result)

  // Moving the window never changes a fault's stacks, or whether it's new.
  claim every row in result.rows {
    any source in @whole.rows { is_same_fault(row, source) }
  }

  // A fault is listed once if it has a report in the window, and otherwise not at all.
  claim every stack: Stack {
    result.rows.sum(row => row.stacks.count_of(stack))
      == @whole.rows.sum(row => if @has_report(row, start) {
        row.stacks.count_of(stack)
      } else {
        0
      })
  }

  claim result.hours.older == @older.use_since(start)
    and result.hours.newer == @newer.use_since(start)
  claim adds_up(result.impact, @newer.reports_since(@newer.sightings.keys(), start))
  claim if result.overall is some(overall) {
    adds_up(overall.older, @older.reports_since(@older.sightings.keys(), start))
  }

  claim every row in result.rows { adds_up(row.impact, @newer.reports_since(row.stacks, start)) }
  claim every row in result.rows {
    if row.comparison is some(comparison) {
      adds_up(comparison.older, @older.reports_since(row.past.counted(row.stacks[0][0]), start))
    }
  }

  claim is_ranked_by_reach(result)

  claim result.window is some(window)
    and window.start == start
    and window.left_out + result.impact.crashes == @whole.impact.crashes
    and window.stuck_in_whole_feed == @whole.impact.stuck

  hours = Hours { older: @older.hours_since(start), newer: @newer.hours_since(start) }
  can_compare = @undated() == 0 and min(hours.older, hours.newer) >= @min_hours
  impact = @newer.total_since(start)
  older: Impact? = if can_compare { @older.total_since(start) } else { none }

  var narrowed = assessment_of(@faults_since(start), hours, impact, older)
  narrowed.window = Window {
    start,
    periods: @calendar.since(start).size,
    left_out: @whole.impact.crashes - impact.crashes,
    undated: @undated(),
    stuck_in_whole_feed: @whole.impact.stuck,
  }

  narrowed
}

spec fn Survey.has_report(self, row: Row, start: Str) -> Bool {
  @newer.reports_since(row.stacks, start).size > 0
}

// The whole feed's faults, in its order, with only their counts changed. If it has too little use
// for its rows to have precedents, then so has any window.
fn Survey.faults_since(self, start: Str) -> List<Fault> {
  claim every fault in result {
    any row in @whole.rows {
      fault.stacks == row.stacks
        and fault.past == row.past
        and fault.precedent == row.comparison?.precedent
    }
  }

  claim every fault in result {
    adds_up(fault.newer, @newer.reports_since(fault.stacks, start))
      and adds_up(fault.older, @older.reports_since(fault.past.counted(fault.stacks[0][0]), start))
  }

  claim every stack: Stack {
    result.sum(fault => fault.stacks.count_of(stack))
      == @whole.rows.sum(row => if @has_report(row, start) {
        row.stacks.count_of(stack)
      } else {
        0
      })
  }

  var found = List<Fault>()
  for row in @whole.rows {
    newer = @newer.impact_since(row.stacks, start)
    if newer.crashes == 0 { continue }
    found.push(Fault {
      stacks: row.stacks,
      newer,
      older: @older.impact_since(row.past.old_rate_stacks(row.site()), start),
      past: row.past,
      precedent: row.comparison?.precedent,
    })
  }

  found
}

// The row may be from any of this survey's assessments.
pub fn Survey.trend_of(self, row: Row) -> read Trend {
  at = @whole.rows.find_where(other => other.stacks[0] == row.stacks[0])
    else panic("a window's faults are the whole feed's")
  @trends[at]
}

// The older version's point, and the newer's, over a run of the calendar's periods.
pub fn Survey.points(self, trend: Trend, periods: [Text]) -> (Point, Point) {
  (
    Point { reach: trend.older.over(periods), hours: @older.hours_over(periods) },
    Point { reach: trend.newer.over(periods), hours: @newer.hours_over(periods) },
  )
}
