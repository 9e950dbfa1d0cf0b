// A Session runs the view with no terminal.
import extra/tui { Frame }
import ./assessment { assess }
import ./display { fault_style }
import ./ledger { Name }
import ./samples { Sample }
import ./survey { Survey }

const down = "\x1b[B"
const release = Release { source: "feed", older: "1", newer: "2", min_hours: 10_000 }

type Tester { app: App = App.new(:usual), session: ui.Session, status: Status = Status {} }

fn Tester.new(sample: Sample, size: (Int, Int) = (80, 24)) -> Tester {
  var tester = Tester { session: ui.Session.new(size) }
  tester.update(sample)
  tester
}

fn Tester.update(edit self, sample: Sample) {
  @count(Frozen.of(Survey.new(sample.ledger, release.min_hours)))
}

fn Tester.count(edit self, survey: Frozen<Survey>) {
  @status.figures = Figures { survey, assessment: survey.assessment(@app.window) }
}

// The screen once the figures have caught up with these keys.
fn Tester.settle(edit self, keys: Str) -> Frame {
  _ = @press(keys)
  @count(@status.figures?.survey else panic("a tester always has figures"))
  @press("")
}

fn Tester.press(edit self, keys: Str) -> Frame {
  @session.send_keys(keys)
  @session.render((edit provider) => with ui.View = edit provider {
    show(edit @app, release, @status, Moment.epoch())
  })
}

fn Tester.text(edit self, keys: Str = "") -> Text { words_on(@press(keys)) }

// The screen's text, with each run of spaces made into one.
pub fn words_on(screen: Frame) -> Text {
  screen.text().lines().map(line => line.words().list().join(" ")).join("\n")
}

fn rollout() -> Sample {
  var sample = samples.new()
  sample.set_hours(100_000, 20_000)
  sample.spread("1", 100, ["Flush", "Paint", "Tick"])
  sample.spread("2", 21, ["Submit", "Paint", "Tick"])
  sample.spread("1", 10, ["Parse", "Load"])
  sample.spread("2", 30, ["Parse", "Load"])
  sample.spread("2", 40, ["Decode", "Play"])
  for number in 0..90 {
    sample.crash("2", "{number % 2}", ["Migrate", "Open"], uptime: 2)
  }

  sample
}

test "faults are ranked by installations, with each version's rate" {
  var tester = Tester.new(rollout())
  expect tester.text().contains("old 1 100,000 110 11.0 110\nnew 2 20,000 93 46.5 181")
  expect tester.text().contains("HOLD 1 widespread new fault, 1 old fault much worse")
  expect tester.text().contains("""
    NEW Decode 40 20.0 - 40 widespread
    WORSE Parse 30 15.0 1.0 30 widespread
    known Submit 21 10.5 10.0 21 widespread
    NEW Migrate 2 1.0 - 90 2 repeating
    """)
}

test "a fault that's too rare for the amount of use isn't given as a cause to hold" {
  var sample = samples.new()
  sample.set_hours(1_000_000, 1_000_000)
  sample.spread("1", 500, ["Fixed"])
  sample.spread("1", 1, ["Parse", "Load"])
  sample.spread("2", 100, ["Decode", "Play"])
  sample.spread("2", 99, ["Parse", "Load"])
  sample.spread("2", 98, ["Scale", "Print"])
  sample.spread("2", 1, ["Rare", "Once"])
  var tester = Tester.new(sample)
  expect tester.text().contains("HOLD 1 widespread new fault\n")
  expect tester.text().contains("""
    NEW Decode 100 1.0 - 100 widespread
    WORSE Parse 99 1.0 <0.1 99
    NEW Scale 98 1.0 - 98
    NEW Rare 1 <0.1 - 1
    """)
  expect assess(sample.ledger, 1).rows.map(row => fault_style(row).color)
    == [:red, :yellow, :yellow, :yellow]
}

test "a hold for many small faults says why" {
  var sample = samples.new()
  sample.set_hours(10_000, 10_000)
  for number in 0..30 { sample.spread("2", 1, ["site{number}"]) }
  var tester = Tester.new(sample)
  expect tester.text().contains("HOLD crashes overall much worse\n")
}

test "before there's enough use, the screen has counts and no comparison" {
  (older, newer) = each((100_000, 0), (0, 100_000), (100_000, 9_999), (9_999, 100_000))
  var sample = rollout()
  sample.set_hours(older, newer)
  var tester = Tester.new(sample)
  text = tester.text()
  expect text.contains("- Parse 30 - - 30") and text.contains("old 1 {older.with_commas()} - - -")
  expect text.contains("new 2 {newer.with_commas()} 93 - 181")
  for word in ["NEW", "WORSE", "known", "widespread", "HOLD", "CARRY", "New or worse ("] {
    expect not text.contains(word)
  }
}

test "the selection stays on its fault when the ranking changes" {
  var sample = rollout(), tester = Tester.new(sample)
  expect ui.highlighted_text(tester.press(down)).contains("Parse")
  sample.spread("2", 99, ["Submit", "Paint", "Tick"])
  tester.update(sample)
  expect ui.highlighted_text(tester.press("")).contains("Parse")
}

// Early is first over all three days, Late is first from d2, and only Late is in d3.
fn three_days() -> Sample {
  var sample = samples.new()
  for day in ["d1", "d2", "d3"] {
    for version in ["1", "2"] { sample.set_hours_in(day, version, 10_000) }
  }

  for (site, period, installs) in [("Early", "d1", 9), ("Early", "d2", 1), ("Late", "d3", 2)] {
    for number in 0..installs { sample.crash("2", "{number}", [site], period: Text(period)) }
  }

  sample
}

test "the selection stays on its fault as the window moves, if that's still listed" {
  var tester = Tester.new(three_days())
  expect ui.highlighted_text(tester.press("")).contains("Early")
  expect ui.highlighted_text(tester.settle("]")).contains("Early")
  expect tester.text().contains("NEW Late 2 1.0 - 2\nNEW Early 1 0.5 - 1\n")
  expect ui.highlighted_text(tester.settle("]")).contains("Late")
  expect ui.highlighted_text(tester.settle("[[")).contains("Late")
}

test "keys work while the window moves, and the line describes the figures that are shown" {
  var tester = Tester.new(three_days())
  text = tester.text("]]{down}\r")
  expect text.contains("Since d1 (3 periods).\n") and text.contains("1. Late")
  _ = tester.settle("")
  expect tester.text().contains("Since d3 (1 period). 10 ") and tester.text().contains("1. Late")
}

test "the details and the trend follow the window, and close for good if their fault isn't in it" {
  (keys, shown) =
    each(("\r", "1 crash on 1 installation"), ("t", "d2 1 1.0 -\n\n"), ("\rt", "Period"))
  var tester = Tester.new(three_days())
  _ = tester.settle(keys + "]")
  expect tester.text().contains(shown)
  expect tester.settle("]").text().contains("All (1)")
  expect tester.settle("w").text().contains("All (2)")
}

test "Esc goes back from a trend to where it was opened" {
  var tester = Tester.new(three_days())
  expect tester.text("{down}t").contains("Late\nPeriod Installs Rate Was\nd3 2 2.0 -\n")
  expect ui.highlighted_text(tester.press("\x1b")).contains("Late")
  expect tester.text("\rt").contains("Late\nPeriod ")
  expect tester.text("\x1b").contains("1. Late")
  expect tester.text("\x1b").contains("All (2)")
}

test "a long trend scrolls, and is still drawn when the window shrinks under it" {
  var sample = three_days()
  for day in 10..60 { sample.set_hours_in("e{day}", "1", 1) }
  var tester = Tester.new(sample)
  expect tester.text("t").contains("Was\ne59 0 - - ┃\n") and not tester.text().contains("d1 9")
  expect tester.text(down).contains("Was\ne58 ")
  expect tester.text("\x1b[F").contains("d2 1 1.0 - ┃\nd1 9 9.0 - ┃\n")
  _ = tester.settle("]")
  expect tester.text().contains("d2 1 1.0 - ┃\n") and not tester.text().contains("d1 9")
}

test "g is in the trend's line of keys, and does nothing anywhere else" {
  (there, back) = each(("", "t"), ("\r", "t"), ("t?", "?"))
  var tester = Tester.new(three_days())
  before = tester.text(there)
  expect tester.text("g") == before and not before.contains("g group")
  text = tester.text(back)
  expect text.contains("Early\nPeriod Installs ")
  expect text.ends_with("\nescape back g group periods w window ? help q quit")
}

test "g changes nothing but the trend, and three of them leave that as it was" {
  var tester = Tester.new(three_days())
  (list, details) = (tester.text(down), tester.text("\r"))
  single = tester.text("t")
  expect tester.text("g").cut_text("By 6").0 == single.cut_text("Period").0
  expect tester.text("\x1b") == details and tester.text("\x1b") == list
  expect tester.text("tgg") == single
}

test "the periods in a row stay as chosen, whichever fault, list or window is shown" {
  keys = each(down, "\t", "\t\t\t", "\r", "w", "]]")
  var tester = Tester.new(three_days())
  _ = tester.press("tg\x1b")
  _ = tester.settle(keys)
  expect tester.text("t").contains("\nBy 6 periods Installs ")
}

test "g goes back to the latest row of a trend that was scrolled" {
  var sample = three_days()
  for day in 100..200 { sample.set_hours_in("e{day}", "1", 1) }
  var tester = Tester.new(sample)
  expect tester.text("t\x1b[F").contains("d1 9 9.0 - ┃\n")
  expect tester.text("g").contains("Was\ne199 0 - - ┃\ne193 to e198 0 - - ┃\n")
}

test "the window and the list are chosen apart from each other" {
  var tester = Tester.new(three_days())
  text = tester.settle("]\t\t").text()
  expect text.contains("Since d2") and text.contains("No one fault")
  expect tester.settle("[").text().contains("No one fault")
}

test "a long name keeps its end, and control characters aren't sent on" {
  var sample = samples.new()
  sample.crash("2", "ann", ["{"space::".repeat(20)}\x1b[2JFlush"])
  var tester = Tester.new(sample)
  expect tester.text().contains("- …") and tester.text().contains("space::?[2JFlush 1")
}

// The list, a known fault's details and trend, and a new one's details, with this in each frame
// and period.
fn screens_with(mark: Str) -> List<Text> {
  var sample = samples.new()
  for (version, site, caller) in [
    ("1", "Flush", "Paint"),
    ("2", "Draw", "Paint"),
    ("2", "Seek", "Play"),
  ] {
    period: Name = "d{mark}1"
    sample.set_hours_in(period, version, 10_000)
    sample.crash(version, site, ["{site}{mark}Tile", "{caller}{mark}All"], period: period)
  }

  var tester = Tester.new(sample)
  ["", "\r", "t", "\x1b", "\x1b", "{down}\r"].map(keys => tester.text(keys))
}

test "every screen shows a control character in a frame or a period as the list does" {
  mark = each("\n", "\r", "\r\n", "\t", "\0", "\x1b", "\x7f", "\u{85}", "\u{202e}")
  expect screens_with(mark) == screens_with("?".repeat(mark.char_count()))
}

test "a long name in wide characters keeps its end too" {
  var sample = samples.new()
  sample.crash("2", "ann", ["{"描画::".repeat(10)}Flush"])
  var tester = Tester.new(sample)
  expect tester.text().contains("::Flush 1")
}

test "a name keeps its end on a screen of any width, whatever its characters" {
  var sample = samples.new()
  sample.crash("2", "ann", [each("a", "é", "描", "a描", "e\u{301}", "\x1b").repeat(40) + "End"])
  var tester = Tester.new(sample, (each(56..100), 24))
  expect tester.text().contains("End 1 ")
}

test "any keys and clicks work on a screen of any size" (columns: u8, rows: u8, choices: List<u8>) {
  var tester = Tester.new(each(rollout(), three_days()), (Int(columns), Int(rows)))
  _ = tester.press("")
  for choice in choices.first_items(30) {
    events = tester.session.active_events()
    tester.session.send_event(events[choice % events.size])
    _ = tester.settle("")
  }
}

test "repeated failures at startup are called out, even before there's enough use" {
  var sample = rollout()
  sample.set_hours(0, 0)
  sample.crash("2", "once", ["Parse", "Load"], uptime: 1)
  for _ in 0..2 { sample.crash("2", "twice", ["Decode", "Play"], uptime: 1) }
  var tester = Tester.new(sample)
  expect tester.text().contains("STUCK 3 installations crashed repeatedly at startup.")
  expect tester.text("\t").contains("This waits until")
  expect tester.text("\t").contains("- Migrate 2 - - 90 2 repeating\n- Decode 41 - - 42 1\n\n")
}

test "the stuck faults are in order of stuck installations" {
  var sample = rollout()
  for number in 0..6 {
    sample.crash("2", "{number % 3}", ["Load", "Start"], uptime: 1)
  }

  for number in 0..2 {
    sample.crash("2", "twice", ["Decode", "Play"], uptime: number)
  }

  var tester = Tester.new(sample)
  expect tester.text("\t\t").contains("""
    NEW Load 3 1.5 - 6 3
    NEW Migrate 2 1.0 - 90 2 repeating
    NEW Decode 41 20.5 - 42 1 widespread
    """)
}

test "an installation that fails at startup in two different ways is stuck too" {
  var sample = samples.new()
  for site in ["a", "b"] { sample.crash("2", "ann", [site], uptime: 1) }
  var tester = Tester.new(sample)
  expect tester.text().contains("STUCK 1 installation crashed")
  expect tester.text("\t\t").contains("No one fault has crashed an installation twice at startup.")
}

test "the second list leaves out known faults" {
  var tester = Tester.new(rollout())
  text = tester.text("\x1b[C")
  expect text.contains("New or worse (3)")
    and text.contains("Parse")
    and not text.contains("Submit")
}

test "the details of a renamed fault have both stacks side by side" {
  var tester = Tester.new(rollout())
  text = tester.text("{down}{down}\r")
  expect text.contains("Known: 10.5 for each 10,000 hours, and was 10.0 (100 installations).")
  expect text.contains("77% similar. The function that crashed was probably renamed.")
  expect text.contains("In 2 In 1\n* Submit * Flush\nPaint Paint")
  expect ui.highlighted_text(tester.press("\x1b")).contains("Submit")
}

test "the details of a worse fault give both rates" {
  var tester = Tester.new(rollout())
  expect tester.text("{down}\r")
    .contains("Much worse: 15.0 for each 10,000 hours, and was 1.0 (10 installations).")
}

test "the details explain an old rate of 0" {
  var sample = samples.new()
  sample.set_hours(10_000, 10_000)
  sample.spread("1", 50, ["Flush", "b", "c", "d", "e", "f"])
  sample.spread("2", 60, ["Wrap", "Flush", "b", "c", "d", "e"])
  sample.spread("2", 50, ["Flush", "b", "c", "d", "e", "f"])
  var tester = Tester.new(sample, (120, 24))
  expect tester.text("\r").contains(
    "Much worse: 60.0 for each 10,000 hours. The old stacks like it are at least as close"
  )
}

test "the details stay on their fault when another overtakes it" {
  var sample = rollout(), tester = Tester.new(sample)
  expect tester.text("\r").contains("New: no stack in 1 is 70% similar or more.")
  sample.spread("2", 99, ["Parse", "Load"])
  tester.update(sample)
  expect tester.text().contains("1. Decode < Play")
}

test "the details compare nothing before there's enough use" {
  var sample = rollout()
  sample.set_hours(100_000, 0)
  var tester = Tester.new(sample)
  text = tester.text("{down}{down}\r")
  expect text.contains("21 crashes on 21 installations, at most 1 on any one.\n\n1 stack in 2")
  expect not text.contains("Flush")
}

test "? explains the words, and q quits from there too" {
  var tester = Tester.new(rollout())
  expect tester.text("?").contains("Each counts once")
  expect not tester.text("\x1b").contains("Each counts once")
  _ = tester.press("?q")
  expect tester.session.has_quit()
}

test "the help has the keys, and fits the screen" {
  var tester = Tester.new(rollout())
  text = tester.text("?")
  for words in ["Installs Inst", "t Shows", "g In the", "w Shows", "[ and ] Add", "q quit │"] {
    expect text.contains(words)
  }

  expect text.contains("╭ What the words mean") and text.contains("╯")
}

test "a narrow screen keeps all the numbers" {
  var tester = Tester.new(rollout(), (62, 20))
  expect tester.text().contains("old 1 100,000 110 11.0 110\n")
  expect tester.text().contains("WORSE Parse 30 15.0 1.0 30\n")
}

test "hours of any size show whole, under their title, wherever there's room" {
  hours: Size = min(Int(10).pow(each(4..=17)), Size.largest())
  (older, newer) = each((hours, 10_000), (10_000, hours))
  var sample = samples.new()
  sample.set_hours(older, newer)
  var tester = Tester.new(sample, (each(62, 80, 120), 24))
  for figure in [older, newer] {
    expect tester.text().contains("{figure.with_commas()} 0 0.0 0\n")
  }

  lines = tester.press("").text().lines().map(line => Text(line))
  ends = [(2, "Hours of use"), (3, older.with_commas()), (4, newer.with_commas())].map(
    ((at, words)) => lines[at].cut_text(words).0.char_count() + words.size
  )
  expect ends[0] == ends[1] == ends[2]
}

test "a trend's rate shows whole, however few hours its period has" {
  var sample = three_days()
  sample.set_hours_in("d4", "2", 1)
  installs = each(1, 1_000, 10_000)
  for number in 0..installs { sample.crash("2", "{number}", ["Early"], period: "d4") }
  var tester = Tester.new(sample)
  expect tester.text("t").contains("\nd4 {installs.with_commas()} {installs * 10_000}.0 -\n")
}
