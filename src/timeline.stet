// One version's hours and reports, by the period that they're in.
import ./stacks { Stack }
import ./tally { Hits, Impact, Tally, same_counts, without_repeats }

// A report that has a period.
pub data Sighting { period: Text, install: Text, uptime: Size }

pub type Timeline {
  pub readonly hours: Map<Text, Size> = Map(),
  pub readonly sightings: Map<Stack, List<Sighting>> = Map(),
  pub readonly crash_periods: Set<Text> = Set(),
  pub readonly undated: Size = 0,  // The reports that have no period.
}

pub fn Timeline.new() -> Timeline { Timeline {} }

pub fn Timeline.set_hours(edit self, period: Str, hours: Size) { @hours[period] = hours }

pub fn Timeline.add(edit self, stack: Stack, sighting: Sighting) {
  @crash_periods.add(sighting.period)
  @sightings.get_or_insert(stack, []).push(sighting)
}

pub fn Timeline.add_undated(edit self) { @undated += 1 }

// The dated reports of this stack, of which there may be none.
pub spec fn Timeline.of(self, stack: Stack) -> [Sighting] { @sightings.get(stack) else [] }

pub spec fn Timeline.use_since(self, start: Str) -> Int {
  @hours.entry_list().sum(entry => if entry.key >= start { entry.value } else { 0 })
}

pub spec fn Timeline.reports_since(self, stacks: [Stack], start: Str) -> [Sighting] {
  stacks.flat_map(stack => @of(stack).filter(report => report.period >= start))
}

// The installations that sent these reports, each of them once.
pub spec fn installs_in(reports: [Sighting]) -> [Text] {
  claim result.all_distinct(install => install)
  claim every install: Text {
    result.has(install) == any report in reports { report.install == install }
  }

  without_repeats(reports.map(report => report.install))
}

pub spec fn Timeline.reach_since(self, stacks: [Stack], start: Str) -> Int {
  installs_in(@reports_since(stacks, start)).size
}

pub spec fn startup_crashes_in(reports: [Sighting], install: Str) -> Int {
  reports.count(report => report.install == install and report.uptime <= 60)
}

pub spec fn adds_up(impact: Impact, reports: [Sighting]) -> Bool {
  opaque
  installs = installs_in(reports)
  impact.reach == installs.size
    and impact.crashes == reports.size
    and impact.stuck == installs.count(install => startup_crashes_in(reports, install) >= 2)
}

spec fn is_tally_of(tally: Tally, reports: [Sighting]) -> Bool {
  tally.crashes() == reports.size and every install: Text {
    tally.has(install) == (any report in reports { report.install == install })
      and tally.startup_crashes_of(install) == startup_crashes_in(reports, install)
  }
}

pub fn Timeline.hours_since(self, start: Str) -> Size {
  claim result == @use_since(start) <= @hours.values().sum()

  var total = 0
  for period, hours in @hours {
    if period >= start { total += hours }
  }

  total
}

// An installation counts once, however many of the periods and stacks it crashed in.
pub fn Timeline.impact_since(self, stacks: [Stack], start: Str) -> Impact {
  spec reports = @reports_since(stacks, start)
  claim adds_up(result, reports)

  var total = Tally.new()
  for at, stack in stacks {
    invariant is_tally_of(total, @reports_since(stacks[..at], start))

    if @sightings.get(stack) is some(seen) { add_since(edit total, seen, start) }
  }

  proof a_tally_has_the_installs_of_its_reports(total, reports)
  total.impact()
}

proof fn a_tally_has_the_installs_of_its_reports(tally: Tally, reports: [Sighting]) {
  spec counted = tally.by_install.keys()
  spec installs = installs_in(reports)

  require is_tally_of(tally, reports)

  claim counted.size == installs.size
  claim counted.count(install => tally.startup_crashes_of(install) >= 2)
    == installs.count(install => startup_crashes_in(reports, install) >= 2)

  prove every install: Text { installs.has(install) == tally.has(install) }
  same_counts(counted, installs, install => startup_crashes_in(reports, install) >= 2)
}

fn add_since(edit total: Tally, seen: [Sighting], start: Str) {
  spec added = seen.filter(report => report.period >= start)
  claim total.crashes() == (old total).crashes() + added.size
  claim every install: Text {
    total.has(install)
      == ((old total).has(install) or added.any(report => report.install == install))
  }

  claim every install: Text {
    total.startup_crashes_of(install)
      == (old total).startup_crashes_of(install) + startup_crashes_in(added, install)
  }

  for sighting in seen {
    if sighting.period >= start { total.add(sighting.install, Hits.of_crash(sighting.uptime)) }
  }
}

pub fn Timeline.total_since(self, start: Str) -> Impact { @impact_since(@sightings.keys(), start) }

// The installations that crashed by some stacks, kept so that a run of periods can be counted
// without going through its reports.
pub type Reach {
  by_period: Map<Text, Int> = Map(),
  // Those of a period that had crashed in an earlier one, by the last in which they did.
  returning: Map<Text, Map<Text, Int>> = Map(),
}

pub fn Timeline.reach_by_period(self, stacks: [Stack]) -> Reach {
  var reports = List<(Str, Str)>()
  for stack in stacks {
    seen = @sightings.get(stack) else continue
    for sighting in seen { reports.push((sighting.period, sighting.install)) }
  }

  reports.sort_by(((period, _)) => period)
  var reach = Reach {}, last_crashed = Map<Str, Str>()
  for (period, install) in reports {
    last = last_crashed.put(install, period)
    if last == period { continue }
    reach.by_period.increment(period)
    if last is some(earlier) {
      reach.returning.get_or_insert(period, Map()).increment(earlier)
    }
  }

  reach
}

// An installation counts once, in the first of these periods that it crashed in. They have to be in
// order, and leave none out between them.
pub fn Reach.over(self, periods: [Text]) -> Size {
  var total = 0
  for at, period in periods {
    total += @by_period.get(period) else 0
    returning = @returning.get(period) else continue
    total -= periods[..at].sum(earlier => returning.get(earlier) else 0)
  }

  total
}

pub fn Timeline.hours_over(self, periods: [Text]) -> Size {
  periods.sum(period => @hours.get(period) else 0)
}

pub proof fn more_stacks_reach_no_fewer(
  timeline: Timeline,
  fewer: [Stack],
  more: [Stack],
  start: Str,
) {
  require every stack in fewer { more.has(stack) or not timeline.sightings.has(stack) }
  claim timeline.reach_since(fewer, start) <= timeline.reach_since(more, start)

  prove every report in timeline.reports_since(fewer, start) {
    timeline.reports_since(more, start).has(report)
  }

  pigeonhole(
    installs_in(timeline.reports_since(fewer, start)),
    install => install,
    installs_in(timeline.reports_since(more, start)),
  )
}
