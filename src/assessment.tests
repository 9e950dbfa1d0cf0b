import random
import ./frames/spellings
import ./samples { Sample }

fn Sample.assessment(self) -> Assessment { assess(@ledger, 10_000) }

fn verdict(older: Int, older_hours: Size, newer: Int, newer_hours: Size) -> Verdict? {
  var sample = samples.new()
  sample.set_hours(older_hours, newer_hours)
  sample.spread("1", older, ["a", "b", "c"])
  sample.spread("2", newer, ["a", "b", "c"])
  sample.assessment().rows[0].comparison?.verdict
}

test "nothing is compared until both versions have enough use" {
  (older, newer) = each((9_999, 50_000), (50_000, 9_999), (0, 0))
  var sample = samples.new()
  sample.spread("2", 100, ["a", "b", "c"])
  sample.set_hours(older, newer)
  assessment = sample.assessment()
  expect assessment.advice() is :wait and assessment.rows[0].comparison is none
  expect assessment.rows[0].impact.reach == 100

  sample.set_hours(10_000, 10_000)
  expect sample.assessment().advice() is :hold
}

test "a few installations that keep crashing rank below a wider fault, and hold nothing" {
  var sample = samples.new()
  sample.set_hours(10_000, 10_000)
  for number in 0..600 { sample.crash("2", "{number % 3}", ["loop"]) }
  sample.spread("2", 4, ["wider"])
  assessment = sample.assessment()
  expect assessment.rows.map(row => (row.site(), row.is_repeating()))
    == [("wider", false), ("loop", true)]
  expect assessment.advice() is :carry_on
}

test "a fault is repeating on under 20 installations, from three crashes each" {
  (installs, crashes, is_repeating) = each((19, 57, true), (19, 56, false), (20, 200, false))
  var sample = samples.new()
  for number in 0..crashes { sample.crash("2", "{number % installs}", ["loop"]) }
  expect sample.assessment().rows[0].is_repeating() == is_repeating
}

test "a new fault holds the release from 20 installations and 1 in 10,000 hours" {
  (installs, hours, advice) =
    each((20, 200_000, Advice.hold), (20, 200_001, Advice.carry_on), (19, 10_000, Advice.carry_on))
  var sample = samples.new()
  sample.set_hours(hours, hours)
  sample.spread("1", 30, ["fixed"])
  sample.spread("2", installs, ["fresh"])
  expect sample.assessment().advice() == advice
}

test "an old fault is judged by its rate, and not by its count" {
  expect verdict(30, 10_000, 300, 100_000) == :known
  expect verdict(300, 1_000_000, 30, 10_000) == :worse
  expect verdict(100, 10_000, 199, 10_000) == :known
  expect verdict(100, 10_000, 200, 10_000) == :worse
}

test "a rise that could be chance isn't called worse" {
  expect verdict(1, 10_000, 300, 1_000_000) == :known
  expect verdict(1, 1_000_000, 19, 10_000) == :known
}

test "the allowance for chance is rounded down as a whole, for the old count too" {
  expect [0, 1, 5, 24, 25].map(count => margin(count)) == [3, 5, 7, 12, 13]
  expect verdict(8, 10_000, 30, 10_000) == :worse and verdict(8, 10_000, 29, 10_000) == :known
}

test "an old fault that's much worse holds the release, even if the total is steady" {
  var sample = samples.new()
  sample.set_hours(10_000, 10_000)
  sample.spread("1", 5, ["a"])
  sample.spread("1", 60, ["fixed"])
  sample.spread("2", 60, ["a"])
  expect sample.assessment().advice() is :hold and not sample.assessment().is_worse_overall()
}

// This test and the next four show the limits on changed stacks, which README.md gives.
test "one report of a renamed function's old name turns a steady fault into a cause to hold" {
  var sample = samples.new()
  sample.set_hours(10_000, 10_000)
  sample.spread("1", 100, ["Flush", "Paint", "Tick"])
  sample.spread("2", 100, ["Submit", "Paint", "Tick"])
  expect sample.assessment().advice() is :carry_on
  sample.spread("2", 1, ["Flush", "Paint", "Tick"])
  expect sample.assessment().advice() is :hold
    and sample.assessment().rows[0].is_widespread_and(:new)
}

test "one report halfway between a new fault and a fixed one turns a hold into carry on" {
  var sample = samples.new()
  sample.set_hours(10_000, 10_000)
  sample.spread("1", 100, ["Flush", "a", "b", "c", "d", "e"])
  sample.spread("1", 1, ["x", "y", "z"])  // So these callers aren't taken for renames too.
  sample.spread("2", 100, ["Av1", "a", "b", "x", "y", "z"])
  expect sample.assessment().advice() is :hold
  sample.spread("2", 1, ["Av1", "a", "b", "c", "d", "e"])
  expect sample.assessment().advice() is :carry_on
}

test "of two steady faults that are renamed under the same callers, one is worse" {
  var sample = samples.new()
  sample.set_hours(10_000, 10_000)
  for site in ["Flush", "Parse"] { sample.spread("1", 100, ["{site}", "Paint", "Tick"]) }
  for site in ["Submit", "Read"] { sample.spread("2", 100, ["{site}", "Paint", "Tick"]) }
  expect sample.assessment().rows.count(row => row.is_widespread_and(:worse)) == 1
}

test "one report of an inlined function's old stack takes a steady fault's record" {
  var sample = samples.new()
  sample.set_hours(100_000, 100_000)
  sample.spread("1", 100, ["Blit", "Paint", "Layout", "Flush", "Tick", "Loop"])
  sample.spread("2", 100, ["Paint", "Layout", "Flush", "Tick", "Loop"])
  expect sample.assessment().advice() is :carry_on
  sample.spread("2", 1, ["Blit", "Paint", "Layout", "Flush", "Tick", "Loop"])
  expect sample.assessment().advice() is :hold
    and sample.assessment().rows[0].is_widespread_and(:worse)
}

test "a function that's renamed along with its caller is new" {
  var sample = samples.new()
  sample.set_hours(100_000, 100_000)
  sample.spread("1", 100, ["Flush", "Paint", "Tick", "Loop"])
  sample.spread("2", 100, ["Submit", "Draw", "Tick", "Loop"])
  expect sample.assessment().rows[0].is_widespread_and(:new)
}

test "a new fault can't borrow the record of many small old ones under its callers" {
  var sample = samples.new()
  sample.set_hours(100_000, 100_000)
  for number in 0..100 {
    sample.spread("1", 1, ["Rare{number}", "Dispatch", "Loop"])
    sample.spread("2", 1, ["Odd{number}", "Dispatch", "Loop"])
  }

  sample.spread("2", 80, ["Av1", "Dispatch", "Loop"])
  assessment = sample.assessment()
  expect assessment.advice() is :hold
  expect assessment.rows[0].site() == "Av1" and assessment.rows[0].comparison?.older.reach == 1
}

test "many small faults hold the release together" {
  var sample = samples.new()
  sample.set_hours(10_000, 10_000)
  for number in 0..30 { sample.spread("2", 1, ["site{number}"]) }
  expect sample.assessment().is_worse_overall() and sample.assessment().advice() is :hold
}

test "no crashes and the most hours are no cause to hold" {
  var sample = samples.new()
  sample.set_hours(Size.largest(), Size.largest())
  expect sample.assessment().advice() is :carry_on
}

test "no counts are too large to compare" (newer: Size, older: Size, hours: Hours) {
  _ = is_worse(newer, older, hours) or is_widespread(newer, hours.newer)
}

test "an old fault is known when its parameters are written out" {
  (older, newer) =
    each(("Task::operator()", "Task::operator()(int)"), ("Fill", "Fill(Row<N+0x10>)"))
  var sample = samples.new()
  sample.set_hours(10_000, 10_000)
  sample.spread("1", 30, [older])
  sample.spread("2", 30, [newer])
  expect sample.assessment().advice() is :carry_on and sample.assessment().rows[0].site() == older
}

test "an old fault is known when its parameters are followed by more than const" {
  var sample = samples.new()
  sample.set_hours(10_000, 10_000)
  sample.spread("1", 30, ["Paint"])
  sample.spread("2", 30, ["Paint(int) const &"])
  expect sample.assessment().advice() is :carry_on and sample.assessment().rows[0].site() == "Paint"
}

test "a crash in an unrelated function is new, though its name ends as an old one's did" {
  (older, newer) = each(
    ("Parse<std::string>", "Draw<std::string>"),
    ("-[View draw:]", "-[Socket send:]"),
    ("parse[abi:cxx11]", "draw[abi:cxx11]"),
    ("parse.cold", "draw.cold"),
    ("liba.so(+0x10)", "libb.so(+0x20)"),
    ("css::parse::\{\{closure}}", "wr::draw::\{\{closure}}"),
  )
  var sample = samples.new()
  sample.set_hours(100_000, 100_000)
  sample.spread("1", 100, [older])
  sample.spread("2", 100, [newer])
  expect sample.assessment().advice() is :hold
    and sample.assessment().rows[0].is_widespread_and(:new)
}

test "how the frames are written changes no count, verdict or advice" (seed: Int) {
  var rng = random.new(seed), plain = samples.new()
  plain.set_hours(10_000, 10_000)
  var written = copy plain
  names = spellings.functions + ["abort", "memcpy", "0x7ffe", "main"]
  for fault in 0..4 {
    stack = rng.sample(names, rng.below(9))
    for version in ["1", "2"] {
      for number in 0..[0, 3, 25][rng.below(3)] {
        install = "{fault} {number}"
        plain.crash(version, install, stack)
        written.crash(version, install, stack.map(name => spellings.frame(edit rng, name)))
      }
    }
  }

  expect written.assessment() == plain.assessment()
  expect written.assessment().advice() == plain.assessment().advice()
}
