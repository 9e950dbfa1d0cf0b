import ./samples { Sample }

fn Sample.calendar(self) -> Calendar {
  Calendar.new(@ledger.older.timeline, @ledger.newer.timeline)
}

// The periods are d1 to d4, and the release is d3.
fn four_days() -> Sample {
  var sample = samples.new()
  for (version, period, hours) in [("2", "d4", 5), ("2", "d3", 1), ("2", "d2", 0), ("1", "d2", 9)] {
    sample.set_hours_in(period, version, hours)
  }

  sample.crash("1", "ann", ["f"], period: "d1")
  sample
}

test "the periods are those that the counted lines name, sorted as text" {
  var sample = four_days()
  sample.crash("2", "ann", ["f"], period: "d10")
  sample.crash("3", "ann", ["f"], period: "d5")
  sample.set_hours_in("d6", "3", 9)
  expect sample.calendar().periods == ["d1", "d10", "d2", "d3", "d4"]
}

test "the release is the first period in which the new version has hours, by its latest totals" {
  var sample = four_days()
  expect sample.calendar().start(:usual) == "d3"
  sample.set_hours_in("d3", "2", 0)
  expect sample.calendar().start(:usual) == "d4"
  sample.set_hours_in("d4", "2", 0)
  expect sample.calendar().start(each(Choice.usual, Choice.from_release)) is none
}

test "it's the whole feed until a report has a period, unless a window was asked for" {
  var sample = samples.new()
  sample.set_hours_in("d1", "2", 5)
  sample.crash("2", "ann", ["f"])
  calendar = sample.calendar()
  expect calendar.start(:usual) is none and calendar.start(:since("a")) == "a"
  expect calendar.start(calendar.moved(:usual, :toggle)) == "d1"
}

test "a window is every period from its start, which needn't be one" {
  calendar = four_days().calendar()
  expect calendar.since("d3") == ["d3", "d4"] and calendar.since("d25") == ["d3", "d4"]
  expect calendar.since("").size == 4 and calendar.since("d9").is_empty()
}

test "each move goes where it should, or leaves the choice alone" {
  (before, move, after): (Choice, Move, Choice) = each(
    (:usual, :toggle, :whole_feed),
    (:since("d9"), :toggle, :whole_feed),
    (:whole_feed, :toggle, :from_release),
    (:whole_feed, :add_earlier, :whole_feed),
    (:whole_feed, :drop_first, :whole_feed),
    (:usual, :add_earlier, :since("d2")),
    (:since("d25"), :add_earlier, :since("d2")),
    (:since("d9"), :add_earlier, :since("d4")),
    (:since("d1"), :add_earlier, :since("d1")),
    (:from_release, :drop_first, :since("d4")),
    (:since("d25"), :drop_first, :since("d4")),
    (:since("d35"), :drop_first, :since("d35")),
    (:since("d9"), :drop_first, :since("d9")),
  )
  expect four_days().calendar().moved(before, move) == after
}

test "with no release, or only one period, a move leaves the start following the release" {
  var sample = samples.new()
  sample.crash("2", "ann", ["f"], period: "d1")
  expect sample.calendar().moved(:usual, each(Move.all)) is :usual
  sample.set_hours_in("d1", "2", 5)
  expect sample.calendar().moved(:usual, each(Move.add_earlier, Move.drop_first)) is :usual
}
