import random { Rng }
import ./assessment { Row, Verdict }
import ./ledger { Name }
import ./samples

// A plain model: it keeps the feed's lines, and counts a window by looking at every one.
data Crashed { version: Text, install: Text, stack: Stack, uptime: Size, period: Name? }
data Used { version: Text, period: Text, hours: Size }
data Feed { crashes: List<Crashed>, usage: List<Used> }

const min_hours = 10_000
const periods: List<Text> = ["d1", "d10", "d2", "d3"]
const starts: List<Text> = periods + ["", "d15", "d9"]

// Bursts of crashes on overlapping installations, by stacks that can be alike or renamed.
fn random_feed(edit rng: Rng) -> Feed {
  var crashes = List<Crashed>()
  for _ in 0..rng.below(12) {
    version = "{rng.between(1, 2)}"
    site = ["a", "b", "only{version}"][rng.below(3)]
    stack: Stack = [site, "c", "d", ["e", "f"][rng.below(2)]].first_items(rng.between(1, 4))
      .map(name => Text(name))
    period: Name = periods[rng.below(4)]
    for _ in 0..[1, 3, 40][rng.below(3)] {
      uptime = [60, 61, 900][rng.below(3)]
      crashes.push(Crashed { version, install: "{rng.below(60)}", stack, uptime, period })
    }
  }

  if rng.chance(0.15) and not crashes.is_empty() { crashes[rng.below(crashes.size)].period = none }
  usage = List.filled_by(rng.below(16), _ => Used {
    version: "{rng.between(1, 2)}",
    period: periods[rng.below(4)],
    hours: [0, 9_999, 10_000, 50_000][rng.below(4)],
  })

  Feed { crashes, usage }
}

fn Feed.survey(self) -> Survey {
  var sample = samples.new()
  for used in @usage { sample.set_hours_in(used.period, used.version, used.hours) }
  for crash in @crashes {
    sample.crash(crash.version, crash.install, crash.stack, crash.uptime, crash.period)
  }

  Survey.new(sample.ledger, min_hours)
}

fn Feed.hours(self, version: Str, within: [Text]) -> Size {
  within.sum(period => {
    @usage.last_where(used => used.version == version and used.period == period)?.hours else 0
  })
}

fn Feed.impact(self, version: Str, within: [Text], counts: fn(Stack) -> Bool) -> Impact {
  own = @crashes.filter(crash => {
    crash.version == version and counts(crash.stack) and within.any(name => crash.period == name)
  })

  by_install = own.group_by(crash => crash.install).values()
  Impact {
    reach: by_install.size,
    crashes: own.size,
    most_by_one: by_install.map(crashes => crashes.size).max() else 0,
    stuck: by_install.count(crashes => crashes.count(crash => crash.uptime <= 60) >= 2),
  }
}

fn Row.was(self, stack: Stack) -> Bool {
  @past.lookalikes.has(stack) and (stack[0] == @site() or @past.former_site == stack[0])
}

test "a window counts just its own hours and reports, for the whole feed's faults" (seed: Int) {
  var rng = random.new(seed)
  feed = random_feed(edit rng)
  survey = feed.survey()
  for start in starts {
    within = periods.filter(period => period >= start)
    shown = survey.since(start)
    hours = Hours { older: feed.hours("1", within), newer: feed.hours("2", within) }
    expect shown.hours == hours and shown.impact == feed.impact("2", within, _ => true)
    expect shown.window?.left_out
      == feed.crashes.count(crash => crash.version == "2") - shown.impact.crashes

    waits =
      feed.crashes.any(crash => crash.period is none) or min(hours.older, hours.newer) < min_hours
    expect (shown.advice() is :wait) == waits
    if not waits {
      expect shown.overall?.older == feed.impact("1", within, _ => true)
    }

    listed = survey.whole.rows
      .map(row => Row { ..row, impact: feed.impact("2", within, stack => row.stacks.has(stack)) })
      .filter(row => row.impact.crashes > 0)
      .sorted_by(row => -row.impact.reach)
    expect shown.rows.map(row => (row.stacks, row.impact))
      == listed.map(row => (row.stacks, row.impact))
    for at, row in shown.rows {
      expect (row.comparison is none) == waits
      comparison = row.comparison else continue
      expect comparison.older == feed.impact("1", within, stack => listed[at].was(stack))
      expect (comparison.verdict is :new) == (listed[at].comparison?.verdict == Verdict.new)
    }
  }
}

test "each point of a trend is from its periods alone, and counts an installation once" (
  seed: Int,
) {
  var rng = random.new(seed)
  feed = random_feed(edit rng)
  survey = feed.survey()
  for row in survey.since("d2").rows + survey.whole.rows {
    for first in 0..periods.size {
      for last in first..periods.size {
        within = periods[first..last + 1]
        (older, newer) = survey.points(survey.trend_of(row), within)
        expect older.reach == feed.impact("1", within, stack => row.was(stack)).reach
        expect newer.reach == feed.impact("2", within, stack => row.stacks.has(stack)).reach
        expect older.hours == feed.hours("1", within) and newer.hours == feed.hours("2", within)
      }
    }
  }
}

test "a window that has every period judges as the whole feed does" (seed: Int) {
  var rng = random.new(seed), feed = random_feed(edit rng)
  feed.crashes.retain(crash => crash.period is not none)
  survey = feed.survey()
  expect Assessment { ..survey.since(""), window: none } == survey.whole.value
}

test "giving reports their periods changes nothing for the whole feed" (seed: Int) {
  var rng = random.new(seed)
  feed = random_feed(edit rng)
  undated = Feed { ..feed, crashes: feed.crashes.map(crash => Crashed { ..crash, period: none }) }
  expect feed.survey().assessment(:whole_feed) == undated.survey().assessment(:usual)
}

test "faults that tie in a window keep the whole feed's order" {
  (wider, other) = each(("a", "b"), ("b", "a"))
  var sample = samples.new()
  for site in [other, wider] { sample.crash("2", "ann", [site], period: "d2") }
  sample.crash("2", "bob", [wider], period: "d1")
  expect Survey.new(sample.ledger, 1).since("d2").rows.map(row => row.site()) == [wider, other]
}
