// One version's hours and reports, by the period that they're in.
import ./stacks { Stack }
import ./tally { Hits, Impact, Tally }

// A report that has a period.
pub data Sighting { period: Text, install: Text, uptime: Size }

pub type Timeline {
  pub readonly hours: Map<Text, Size> = Map(),
  pub readonly sightings: Map<Stack, List<Sighting>> = Map(),
  pub readonly crash_periods: Set<Text> = Set(),
  pub readonly undated: Size = 0,  // The reports that have no period.
}

pub fn Timeline.new() -> Timeline { Timeline {} }

pub fn Timeline.set_hours(edit self, period: Str, hours: Size) { @hours[period] = hours }

pub fn Timeline.add(edit self, stack: Stack, sighting: Sighting) {
  @crash_periods.add(sighting.period)
  @sightings.get_or_insert(stack, []).push(sighting)
}

pub fn Timeline.add_undated(edit self) { @undated += 1 }

pub fn Timeline.hours_since(self, start: Str) -> Size {
  @hours.keys().filter(period => period >= start).sum(period => @hours[period])
}

// An installation counts once, however many of the periods and stacks it crashed in.
pub fn Timeline.impact_since(self, stacks: [Stack], start: Str) -> Impact {
  var total = Tally.new()
  for stack in stacks {
    seen = @sightings.get(stack) else continue
    for sighting in seen {
      if sighting.period >= start { total.add(sighting.install, Hits.of_crash(sighting.uptime)) }
    }
  }

  total.impact()
}

pub fn Timeline.total_since(self, start: Str) -> Impact { @impact_since(@sightings.keys(), start) }

// The installations that crashed by these stacks, in each period that had any.
pub fn Timeline.reach_by_period(self, stacks: [Stack]) -> Map<Text, Size> {
  var by_period = Map<Text, Set<Text>>()
  for stack in stacks {
    seen = @sightings.get(stack) else continue
    for sighting in seen {
      by_period.get_or_insert(sighting.period, Set()).add(sighting.install)
    }
  }

  var reach = Map<Text, Size>()
  for period, installs in by_period { reach[period] = installs.size }
  reach
}
