// The feed's periods, and where among them the window starts.
import ./timeline { Timeline }

// The window that the user has asked for.
pub type Choice =
  | usual  // From the release if any report has a period, and otherwise the whole feed.
  | whole_feed
  | from_release
  | since(Text)

pub type Calendar {
  pub readonly periods: List<Text>,
  pub readonly release: Text?,  // The first period in which the newer version was used.
  has_dated_report: Bool,
}
  claim every at in 1..@periods.size { @periods[at - 1] < @periods[at] }

pub fn Calendar.new(older: Timeline, newer: Timeline) -> Calendar {
  claim every period: Text {
    result.periods.has(period) == any version in [older, newer] {
      version.hours.has(period) or version.crash_periods.has(period)
    }
  }

  claim if result.release is some(release) { newer.hours.get(release) is some(hours) and hours > 0 }

  // No use of the newer version is ever before the release.
  claim every period, hours in newer.hours {
    hours == 0 or result.release is some(release) and release <= period
  }

  var named = older.crash_periods.union(newer.crash_periods)
  has_dated_report = not named.is_empty()
  named.extend(older.hours.keys())
  named.extend(newer.hours.keys())
  prove every period: Text {
    if older.hours.has(period) or newer.hours.has(period) { named.has(period) }
  }

  prove every period: Text {
    if older.crash_periods.has(period) or newer.crash_periods.has(period) { named.has(period) }
  }

  periods = named.keys().sorted()
  prove every period: Text { periods.has(period) == named.has(period) }
  release: Text? = periods.first_where(period => newer.hours.get(period) is some(1..))
  Calendar { periods, release, has_dated_report }
}

// The whole feed has no start.
pub fn Calendar.start(self, choice: Choice) -> Text? {
  match choice {
    :usual => if @has_dated_report { @release } else { none }
    :whole_feed => none
    :from_release => @release
    :since(start) => start
  }
}

// The periods of the window that has this start, which needn't be one of them.
pub fn Calendar.since(self, start: Str) -> [Text] { @periods[@count_before(start)..] }

fn Calendar.count_before(self, start: Str) -> Size {
  @periods.partition_point(period => period < start)
}

pub type Move = toggle | add_earlier | drop_first

// A move that has nothing to do leaves the choice as it is, so a start still follows the release.
pub fn Calendar.moved(self, choice: Choice, move: Move) -> Choice {
  start = @start(choice) else {
    return if move is :toggle and @release is not none { :from_release } else { choice }
  }

  first = @count_before(start)
  match move {
    :toggle => :whole_feed
    :add_earlier => if first > 0 { :since(@periods[first - 1]) } else { choice }
    :drop_first => if @periods.get(first + 1) is some(second) { :since(second) } else { choice }
  }
}
