// What the feed has said so far about the two versions. Reading a report again changes nothing.
import json { Json }
import ./stacks { Stack }
import ./tally { Hits, Tally }
import ./timeline { Sighting, Timeline }

pub type Name = Text where not it.is_empty(), "can't be empty"

// One line of the feed.
pub type Entry = crash(Crash) | usage(Usage)

pub data Crash {
  id: Name,
  version: Name,
  install: Name,
  uptime: Size,       // Seconds from the launch to the crash.
  stack: List<Text>,  // The innermost frame is first.
  period: Name? = none,
}

// The hours of use in one period, over all of a version's installations.
pub data Usage { version: Name, period: Name, hours: Size }

pub Entry is Json { tag = :member("type") }

pub data BadLine { reason: Text }

pub type Version {
  pub readonly name: Text,
  pub readonly hours: Size = 0,
  pub readonly crashes: Map<Stack, Tally> = Map(),
  pub readonly timeline: Timeline = Timeline.new(),
  report_ids: Set<Text> = Set(),
}
  // A total that's sent again can't make a version look more used than it is.
  claim @hours == @timeline.hours.values().sum()

  // No report is lost or counted twice.
  claim @crashes.values().sum(tally => tally.crashes()) == @report_ids.size
  claim @timeline.sightings.values().sum(seen => seen.size) + @timeline.undated == @report_ids.size
  claim every stack, _ in @timeline.sightings { @crashes.has(stack) }

pub spec fn Version.reports(self) -> Int { @report_ids.size }

// The crashes by this stack, of which there may be none.
pub spec fn Version.tally(self, stack: Stack) -> Tally { @crashes.get(stack) else Tally.new() }

// Whether `after` counts this crash under this stack, and otherwise has just what `before` had.
spec fn is_filed(crash: Crash, stack: Stack, before: Version, after: Version) -> Bool {
  every other: Stack {
    (was, now) = (before.tally(other), after.tally(other))
    after.crashes.has(other) == (before.crashes.has(other) or other == stack)
      and every install: Text {
        is_here = other == stack and install == crash.install
        now.has(install) == (was.has(install) or is_here)
          and now.crashes_of(install) == was.crashes_of(install) + Int(is_here)
          and now.startup_crashes_of(install)
            == was.startup_crashes_of(install) + Int(is_here and crash.uptime <= 60)
      }
  }
}

// Whether `after` has this crash in its period or with none, and otherwise what `before` had.
spec fn is_dated(crash: Crash, stack: Stack, before: Timeline, after: Timeline) -> Bool {
  after.undated == before.undated + Int(crash.period is none)
    and (every period: Text {
      after.crash_periods.has(period)
        == (before.crash_periods.has(period) or crash.period == period)
    })
    and every other: Stack {
      if other == stack and crash.period is some(period) {
        after.of(other)
          == before.of(other) + [Sighting { period, install: crash.install, uptime: crash.uptime }]
      } else {
        after.of(other) == before.of(other)
      }
    }
}

// Whether `after` is what this entry should make of `before`.
spec fn is_updated(before: Version, after: Version, entry: Entry, skipped: [Text]) -> Bool {
  match entry {
    :crash(crash) if crash.version == before.name and not before.report_ids.has(crash.id) =>
      after.name == before.name
        and identical(after.timeline.hours, before.timeline.hours)
        and after.report_ids.keys() == before.report_ids.keys() + [crash.id]
        and is_filed(crash, stacks.reduce(crash.stack, skipped), before, after)
        and is_dated(crash, stacks.reduce(crash.stack, skipped), before.timeline, after.timeline)
    :usage(usage) if usage.version == before.name => after.name == before.name
      and identical(after.crashes, before.crashes)
      and identical(after.report_ids, before.report_ids)
      and identical(after.timeline.sightings, before.timeline.sightings)
      and identical(after.timeline.crash_periods, before.timeline.crash_periods)
      and after.timeline.undated == before.timeline.undated
      and every period: Text {
        after.timeline.hours.get(period)
          == if period == usage.period { usage.hours } else { before.timeline.hours.get(period) }
      }
    else => identical(after, before)
  }
}

// A report that's sent again is ignored, or one crash could look like a repeated failure.
fn Version.add_crash(edit self, crash: Crash, skipped: [Text]) {
  claim @report_ids.has(crash.id)
  claim if (old @report_ids).has(crash.id) { identical(@crashes, old @crashes) }

  if @report_ids.has(crash.id) { return }
  @report_ids.add(crash.id)
  stack = stacks.reduce(crash.stack, skipped)
  if crash.period is some(period) {
    @timeline.add(stack, Sighting { period, install: crash.install, uptime: crash.uptime })
  } else {
    @timeline.add_undated()
  }

  edit tally = @crashes.get_or_insert(stack, Tally.new())
  tally.add(crash.install, Hits.of_crash(crash.uptime))
}

// A later total for a period replaces the earlier one.
fn Version.set_usage(edit self, usage: Usage) {
  claim if succeeds { @timeline.hours.get(usage.period) == usage.hours }

  replaced = @timeline.hours.get(usage.period) else 0
  @hours = Size.of(@hours - replaced + usage.hours)
    else fail BadLine { reason: "the version's hours are too many to add up" }

  @timeline.set_hours(usage.period, usage.hours)
}

pub type Ledger {
  pub readonly older: Version,
  pub readonly newer: Version,
  // Kept so that a misspelled version can be noticed.
  pub readonly other_versions: Set<Text> = Set(),
  skipped_frames: List<Text>,
}

pub fn Ledger.new(older: Str, newer: Str, skipped_frames: [Text] = []) -> Ledger {
  claim result.older.name == older and result.newer.name == newer
  claim result.skipped_frames == skipped_frames
  claim every version in [result.older, result.newer] {
    version.crashes.is_empty()
      and version.timeline.hours.is_empty()
      and version.timeline.crash_periods.is_empty()
  }

  Ledger { older: Version { name: older }, newer: Version { name: newer }, skipped_frames }
}

pub fn Ledger.add_line(edit self, line: [u8]) {
  if line.trim().is_empty() { return }
  @add(json.decode<Entry>(line) catch e { fail BadLine { reason: "{e}" } })
}

pub fn Ledger.add(edit self, entry: Entry) {
  // An entry changes only the version that it names. The command line refuses two equal names.
  claim if succeeds and @older.name != @newer.name {
    is_updated(old @older, @older, entry, @skipped_frames)
      and is_updated(old @newer, @newer, entry, @skipped_frames)
  }

  claim @skipped_frames == old @skipped_frames
  claim if fails { identical(self, old self) }

  // Only more hours than can be added up are refused.
  claim if fails {
    entry is :usage(usage) and max(@older.hours, @newer.hours) + usage.hours > Size.largest()
  }

  name = match entry {
    :crash(crash) => crash.version
    :usage(usage) => usage.version
  }

  if name != @older.name and name != @newer.name {
    @other_versions.add(name)
    return
  }

  edit version = if name == @older.name { @older } else { @newer }
  match entry {
    :crash(crash) => version.add_crash(crash, @skipped_frames)
    :usage(usage) => version.set_usage(usage)
  }
}
