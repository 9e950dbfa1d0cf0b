// These tests run the real main on a fake terminal and disk. Time is simulated.
import json
import sockets { FakeSignals }
import system { FakeDisk, FakeEnv, FakeLog, FakeStdin, FakeStdout }
import unix { FakeTerminal }
import extra/tui
import ./ledger { Crash, Entry, Name, Usage }
import ./view { words_on }

with Env = FakeEnv { vars: Map(), arguments: ["watch", "feed", "--old", "1", "--new", "2"] },
  Fs, Disk, FileInfo = FakeDisk.new(),
  Log = FakeLog.new(),
  Signals = FakeSignals.new(),
  Stdin = FakeStdin { input: [], stays_open: true },
  Stdout, Console = FakeStdout.new(),
  Terminal = FakeTerminal.new()

fn usage(version: Str, hours: Size, period: Str = "mon") -> Text {
  json.encode(Entry.usage(Usage { version, period, hours })) + "\n"
}

// Each of this many installations crashes `times` times. They're numbered from `first`, and are the
// same ones for the same stack.
fn crashes(
  version: Str,
  installs: Int,
  stack: [Text],
  period: Name? = none,
  first: Int = 1,
  times: Int = 1,
  uptime: Size = 900,
) -> Text {
  var lines = ""
  for number in first..first + installs {
    install = "{stack.join(" ")} {number}"
    for time in 0..times {
      id = "{install} {period else "none"} {time}"
      crash = Crash { id, version, install, uptime, stack, period }
      lines.add(json.encode(Entry.crash(crash)) + "\n")
    }
  }

  lines
}

fn append(lines: Str) { io.open_to_write("feed").add(lines) }

// What the terminal shows two seconds from now.
fn next_frame() -> tui.Frame {
  _ = tasks.sleep(2s)
  var pane = tui.Pane.new(80, 24, 0)
  _ = pane.push(Stdout.out)
  pane.frame(0)
}

fn screen() -> Text { next_frame().text() }

fn screen_words(keys: Str = "") -> Text {
  if not keys.is_empty() { Stdin.after(1s, keys) }
  words_on(next_frame())
}

// Runs the program beside these steps, and then quits it.
fn watch<E: Copy + Owned>(feed: Str, steps: concurrent fn() fails E) {
  run_as_written()  // If the q were lost, the program would rightly keep running.
  append(feed)
  (exit_code, _) = tasks.all(
    () => main(),
    () => {
      steps()
      Stdin.after(1s, "q")
    },
  )
  expect exit_code == 0 and Terminal.mode is :normal
}

test "the advice follows the feed as it grows" {
  watch(usage("1", 50_000) + usage("2", 9_999), () => {
    expect screen().contains("No comparison yet: 2 needs 1 more hour.")
    append(usage("2", 10_000))
    expect screen().contains("CARRY ON")
    append(crashes("2", 25, ["paint"]))
    expect screen().contains("HOLD  1 widespread new fault")
  })
}

test "no fault is called new while the older version's reports are still being read" {
  old_crashes = crashes("1", 500, ["paint"])
  watch(
    usage("1", 50_000) + usage("2", 50_000) + crashes("2", 500, ["paint"]) + old_crashes,
    () => {
      expect screen().contains("CARRY ON") and not Stdout.out.contains("HOLD")
    },
  )
}

test "the last whole report stays up while the feed can't be read" {
  watch(ample_use(), () => {
    expect screen().contains("CARRY ON")
    append(crashes("2", 25, ["paint"]))
    io.rename("feed", "feed.1")
    expect screen().contains("Not up to date") and screen().contains("All (0)")
    append(crashes("1", 25, ["paint"]))
    expect screen_words().contains("known paint 25 ") and not Stdout.out.contains("HOLD")
  })
}

test "the options set the use that's needed, and more generic frames" {
  Env.arguments += ["--min-hours", "5", "--skip", "Die*"]
  feed = usage("1", 5)
    + usage("2", 5)
    + crashes("1", 25, ["paint"])
    + crashes("2", 25, ["DieNow", "Die", "paint"])
  watch(feed, () => { expect screen().contains("CARRY ON") })
}

fn ample_use() -> Text { usage("1", 100_000) + usage("2", 100_000) }

test "a new fault isn't hidden under generic frames that name their libraries" {
  top: List<Text> = ["ntdll.dll!RaiseException", "ucrtbase.dll!abort", "mozglue.dll!mozalloc_abort"]
  paint = top + ["xul.dll!Paint", "xul.dll!Tick", "xul.dll!Run"]
  video = top + ["xul.dll!Av1", "xul.dll!Decode", "xul.dll!Pump"]
  feed = crashes("1", 100, paint) + crashes("2", 40, paint) + crashes("2", 90, video)
  watch(ample_use() + feed, () => {
    expect screen_words().contains("HOLD 1 widespread new fault\n")
    expect screen_words().contains("NEW Av1 90 9.0 - 90 widespread\nknown Paint 40 4.0 10.0 40 ")
  })
}

test "a fault is one fault, whatever its library is called on each system" {
  feed = crashes("1", 30, ["Other"])
    + crashes("2", 12, ["xul.dll!Av1", "xul.dll!Decode", "xul.dll!Pump"])
    + crashes("2", 12, ["libxul.so!Av1", "libxul.so!Decode", "libxul.so!Pump"])
  watch(ample_use() + feed, () => {
    expect screen_words().contains("HOLD") and screen_words().contains("All (1)")
    expect screen_words().contains("NEW Av1 24 2.4 - 24 ")
    expect screen_words("\r").contains("1 stack in 2")
  })
}

test "a crash in a library that never crashed before is new" {
  (older, newer) = each(("oldscan.dll", "newgpu.dll"), ("liba.so.1", "libb.so.1"))
  feed = crashes("1", 100, ["{older}+0x10", "BaseThreadInitThunk"])
    + crashes("2", 100, ["{newer}+0x20", "BaseThreadInitThunk"])
  watch(ample_use() + feed, () => {
    expect screen_words().contains("HOLD") and screen_words().contains("NEW {newer} 100 ")
  })
}

test "an old fault is known after its addresses move" {
  mark = each("@", "+")
  older = ["11", "22", "33"].map(at => "nv.dll{mark}0x{at}") + ["Draw", "Paint", "Run"]
  newer = ["51", "62", "73"].map(at => "nv.dll{mark}0x{at}") + ["Draw", "Paint", "Run"]
  watch(ample_use() + crashes("1", 100, older) + crashes("2", 100, newer), () => {
    expect screen_words().contains("CARRY ON")
    expect screen_words().contains("known nv.dll 100 10.0 10.0 ")
  })
}

test "an old fault is known after the build's endings change" {
  feed = crashes("1", 100, ["wr::draw::h0123456789abcdef", "wr::frame::h1111111111111111"])
    + crashes("2", 100, ["wr::draw::hfedcba9876543210", "wr::frame::h2222222222222222"])
  watch(ample_use() + feed, () => {
    expect screen_words().contains("CARRY ON")
    expect screen_words().contains("known wr::draw 100 10.0 10.0 ")
    expect screen_words("\r").contains("An old stack is 100% similar.\n")
  })
}

test "what only looks like a library or a build's ending stays in the name" {
  stack: List<Text> = [
    "operator!=(A, B)", "xul!Vec::operator!()", "cache::h264", "libstdc++.so.6!Sort(int)+0x1c",
  ]
  watch(ample_use() + crashes("2", 1, stack), () => {
    expect screen_words("\r").contains("1. operator!= < Vec::operator! < cache::h264 < Sort\n")
  })
}

test "--skip matches a frame with its library or without" {
  (pattern, site) = each(("", "Die"), ("ucrtbase.dll!*", "Av1"), ("Die", "Av1"))
  if not pattern.is_empty() { Env.arguments += ["--skip", pattern] }
  watch(ample_use() + crashes("2", 1, ["ucrtbase.dll!Die", "xul.dll!Av1"]), () => {
    expect screen_words().contains("NEW {site} 1 ")
  })
}

test "a new fault isn't hidden under generic frames as glibc writes them, or in folders" {
  (top, shape): (List<Text>, Str) = each(
    (
      [
        "/lib/libc.so.6(raise+0x10) [0x7f01]",
        "libc.so.6(abort+0x12)",
        "libmozglue.so(mozalloc_abort+0x20)[0x7f03]",
      ],
      "./browser(NAME+0x1c) [0x7f04]",
    ),
    (
      [
        "/lib/libc.so.6!raise",
        `C:\Program Files (x86)\B\ucrtbase.dll!abort`,
        "Browser Framework!mozalloc_abort",
      ],
      "Browser Framework!NAME",
    ),
  )
  paint = top + ["Paint", "Tick", "Run"].map(name => shape.replace("NAME", name))
  video = top + ["Av1", "Decode", "Pump"].map(name => shape.replace("NAME", name))
  feed = crashes("1", 100, paint) + crashes("2", 40, paint) + crashes("2", 90, video)
  watch(ample_use() + feed, () => {
    expect screen_words().contains("HOLD 1 widespread new fault\n")
    expect screen_words().contains("NEW Av1 90 9.0 - 90 widespread\nknown Paint 40 4.0 10.0 40 ")
  })
}

test "an old fault is known after its decimal offsets and lines move" {
  feed = crashes("1", 100, ["abort + 120", "Paint(int) + 28 (paint.cpp:12)", "Tick + 112"])
    + crashes("2", 100, ["abort + 124", "Paint(int) + 32 (paint.cpp:14)", "Tick + 120"])
  watch(ample_use() + feed, () => {
    expect screen_words().contains("CARRY ON")
    expect screen_words().contains("known Paint 100 10.0 10.0 ")
    expect screen_words("\r").contains("1. Paint < Tick\n")
  })
}

test "an old fault is known after its endings in square brackets change" {
  feed = crashes("1", 100, ["xul.dll!Paint(int) [paint.cpp : 12 + 0x5]"])
    + crashes("2", 50, ["xul.dll!Paint(int) [paint.cpp : 14 + 0x5]"])
    + crashes("2", 50, ["Paint(int) [clone .isra.0] [clone .cold]"])
  watch(ample_use() + feed, () => {
    expect screen_words().contains("CARRY ON") and screen_words().contains("All (1)")
    expect screen_words().contains("known Paint 100 10.0 10.0 ")
    expect screen_words("\r").contains("1 stack in 2")
  })
}

test "what only looks like glibc's form or a library with spaces is a function" {
  stack: List<Text> = [
    "Fill(a+0x10)",
    "bool operator!=(A, B)",
    "Row<N + 1>::Get",
    "-[View draw:]",
    "Vec::operator []",
    "libnv.so(+0x1c) [0x7f05]",
  ]
  watch(ample_use() + crashes("2", 1, stack), () => {
    expect screen_words("\r")
      .replace("\n", " ")
      .contains(
        "1. Fill < bool operator!= < Row<N + 1>::Get < -[View draw:] < Vec::operator [] < libnv.so "
      )
  })
}

test "--skip matches a frame in glibc's form, with its folder or without" {
  (pattern, site) =
    each(("", "Die"), ("libc.so.6!*", "Av1"), ("/lib/libc.so.6!*", "Av1"), ("Die", "Av1"))
  if not pattern.is_empty() { Env.arguments += ["--skip", pattern] }
  watch(ample_use() + crashes("2", 1, ["/lib/libc.so.6(Die+0x10) [0x7f01]", "Av1"]), () => {
    expect screen_words().contains("NEW {site} 1 ")
  })
}

test "--skip of all of a library skips its frames with no function" {
  (pattern, site) = each(("libc.so.6!*", "Av1"), ("libc.so.6!Die*", "libc.so.6"))
  Env.arguments += ["--skip", pattern]
  feed = crashes("2", 1, ["/lib/libc.so.6(+0x42520) [0x7f01]", "libc.so.6+0x51", "Av1"])
  watch(ample_use() + feed, () => { expect screen_words().contains("NEW {site} 1 ") })
}

test "a new fault isn't lost when its frames begin with an address" {
  shape = each(
    "0x7ff6a1b2 in NAME ()",
    "0x7ff6a1b2 NAME + 32",
    "#1  0x7ff6a1b2 in NAME (n=3) at a.cpp:14",
  )
  feed = crashes("1", 100, ["Evict", "Trim", "Sweep"].map(name => shape.replace("NAME", name)))
    + crashes("2", 100, ["Av1", "Decode", "Play"].map(name => shape.replace("NAME", name)))
  watch(ample_use() + feed, () => {
    expect screen_words().contains("HOLD") and screen_words().contains("All (1)")
    expect screen_words().contains("NEW Av1 100 10.0 - ")
  })
}

test "an old fault is known as a debugger writes it" {
  frames: List<Text> = [
    "#0  Paint (tile=0x7ffe, n=3) at gfx/paint.cpp:14",
    "#0  0x7f04 in Paint(int) () from /lib/libxul.so",
    "0x7f04 xul.dll!Paint+0x1c",
    "Paint.part.0.cold+0x1c",
    "libxul.so(Paint.llvm.123+0x1c)",
  ]
  feed = crashes("1", 100, ["Paint", "Tick"])
    + frames.map(frame => crashes("2", 20, [frame, "Tick"])).join("")
  watch(ample_use() + feed, () => {
    expect screen_words().contains("CARRY ON") and screen_words().contains("All (1)")
    expect screen_words().contains("known Paint 100 10.0 10.0 ")
    expect screen_words("\r").contains("1 stack in 2")
  })
}

test "an address with no function is generic, and --skip sees a debugger's library" {
  (pattern, first) = each(("", "Die < "), ("libc.so.6!*", ""))
  if not pattern.is_empty() { Env.arguments += ["--skip", pattern] }
  stack: List<Text> = [
    "0x7f01",
    "0x7f02 + 8",
    "0x7f03 in ?? ()",
    "abort.cold",
    "0x7f04 in Die () from /lib/libc.so.6",
    "0x7f05 in Task::operator() (this=0x1) at t.cpp:3",
    "Row.part",
    "Row.colder",
  ]
  watch(ample_use() + crashes("2", 1, stack), () => {
    expect screen_words("\r").contains("1. {first}Task::operator() < Row.part < Row.colder\n")
  })
}

test "a fault in a closure is known only if the function that it came from is" {
  closure = each(
    "F()::'lambda'()::operator()() const",
    "F()::'lambda0'(int)::operator()(int) const",
    "F::__l2::<lambda_1>::operator()",
    "`F'::`2'::<lambda_1>::operator()",
    "F::closure$0",
    "F.func1",
    "F.func1.2",
  )
  (newer, advice, verdict, was) =
    each(("media::Decode", "HOLD", "NEW", "-"), ("disk::Evict", "CARRY ON", "known", "10.0"))
  feed = crashes("1", 100, [closure.replace("F", "net::Evict"), "net::Evict", "Loop::Run"])
    + crashes("2", 100, [closure.replace("F", newer), newer, "Loop::Run"])
  watch(ample_use() + feed, () => {
    text = screen_words()
    expect text.contains(advice) and text.contains("All (1)")
    expect text.contains("Pattern\n{verdict} ") and text.contains(" 100 10.0 {was} 100 ")
  })
}

// Each version has as many of these, so that crashes overall don't double.
fn steady_crashes() -> Text {
  crashes("1", 600, ["Steady", "Base"]) + crashes("2", 600, ["Steady", "Base"])
}

test "a library in each user's own folder is one fault, and --skip may give one folder" {
  (pattern, faults) = each(
    ("", "NEW av1.dll 500 50.0 - 500 widespread"),
    (`C:\Users\u7\Browser\av1.dll`, "NEW av1.dll 499 49.9 - 499 widespread\nNEW Decode 1 0.1 - 1"),
    ("av1.dll", "NEW Decode 500 50.0 - 500 widespread"),
  )
  if not pattern.is_empty() { Env.arguments += ["--skip", pattern] }
  var feed = ample_use() + steady_crashes()
  for user in 0..500 {
    feed += crashes("2", 1, [`C:\Users\u` + "{user}" + `\Browser\av1.dll+0x51`, "Decode", "Play"])
  }

  watch(feed, () => {
    text = screen_words()
    expect text.contains("HOLD 1 widespread new fault\n")
    expect text.contains("Pattern\nknown Steady 600 60.0 60.0 600 widespread\n{faults}\n\n")
  })
}

test "a steady fault is known once it crashes in a piece of its function" {
  feed = crashes("1", 100, ["Paint", "Tick", "Loop"])
    + crashes("2", 100, ["Paint.cold", "Tick", "Loop"])
    + ["1", "2"].map(version => crashes(version, 50, ["Blit", "Clip", "Paint", "Tick"])).join("")
  watch(ample_use() + feed, () => {
    expect screen_words().contains("CARRY ON")
    expect screen_words()
      .contains("known Paint 100 10.0 10.0 100 widespread\nknown Blit 50 5.0 5.0 ")
  })
}

test "a new fault isn't split between its function and a piece of it" {
  feed = ["Av1", "Av1.cold"].map(site => crashes("2", 15, [site, "Decode", "Play"])).join("")
  watch(ample_use() + steady_crashes() + feed, () => {
    expect screen_words().contains("HOLD") and screen_words().contains("NEW Av1 30 3.0 - ")
  })
}

test "a newline in a frame breaks no line of the details" {
  watch(ample_use() + crashes("2", 1, ["Paint\nTile", "Loop"]), () => {
    text = screen_words("\r")
    expect text.contains("─\nPaint?Tile\n") and text.contains("\n1. Paint?Tile < Loop\n")
  })
}

test "tens of billions of hours show whole" {
  watch(usage("1", 28_000_000_000) + usage("2", 10_000_000_000), () => {
    expect screen_words().contains("\nold 1 28,000,000,000 0 0.0 0\nnew 2 10,000,000,000 0 0.0 0\n")
  })
}

test "one more installation doesn't lift a hold" {
  installs = each(24..=27)
  feed = crashes("1", 5, ["Paint", "Tick"]) + crashes("2", installs, ["Paint", "Tick"])
  watch(ample_use() + feed, () => {
    text = screen_words()
    if installs < 26 {
      expect text.contains("CARRY ON") and text.contains("known Paint {installs} ")
    } else {
      expect text.contains("HOLD 1 old fault much worse, crashes overall much worse\n")
      expect text.contains("WORSE Paint {installs} ")
    }
  })
}

// An unchanged fault, with four days of the old version beside one of the new.
fn steady_feed() -> Text {
  days: List<Text> = ["d1", "d2", "d3", "d4"]
  days.map(day => usage("1", 100_000, day) + crashes("1", 100, ["Draw"], day)).join("")
    + usage("2", 50_000, "d4")
    + crashes("2", 50, ["Draw"], "d4")
}

fn is_steady_since_release(text: Str) -> Bool {
  text.contains("\nSince d4 (1 period).\nVersion ")
    and text.contains("old 1 100,000 100 10.0 100\nnew 2 50,000 50 10.0 50\n")
    and text.contains("CARRY ON")
    and text.contains("known Draw 50 10.0 10.0 ")
}

test "an unchanged fault is compared from the release on" {
  watch(steady_feed(), () => { expect is_steady_since_release(screen_words()) })
}

test "w goes to the whole feed and back, and the brackets move the start" {
  watch(steady_feed(), () => {
    whole = screen_words("w")
    expect not whole.contains("Since") and whole.contains("HOLD")
    expect whole.contains("old 1 400,000 100 2.5 400\n")
      and whole.contains("WORSE Draw 50 10.0 2.5 ")
    expect not screen_words("[").contains("Since") and not screen_words("]").contains("Since")
    expect is_steady_since_release(screen_words("w"))

    wider = screen_words("[")
    expect wider.contains("Since d3 (2 periods).\n") and wider.contains("HOLD")
    expect wider.contains("WORSE Draw 50 10.0 5.0 ")
    expect is_steady_since_release(screen_words("]]"))

    // It has been moved, so it no longer follows the release.
    append(usage("2", 50_000, "d2"))
    expect is_steady_since_release(screen_words())
    expect screen_words("ww").contains("Since d2 (3 periods).\n")
  })
}

// A new fault that has stopped.
fn fading_feed() -> Text {
  ["d1", "d2", "d3"].map(day => usage("1", 100_000, day) + usage("2", 100_000, day)).join("")
    + crashes("1", 25, ["Draw"], "d3")
    + crashes("2", 25, ["Draw"], "d3")
    + crashes("2", 60, ["Av1"], "d1")
    + crashes("2", 30, ["Av1"], "d2", first: 41)
}

test "a fault that has stopped leaves the list as the start moves on" {
  watch(fading_feed(), () => {
    first = screen_words()
    expect first.contains("Since d1 (3 periods).\n") and first.contains("HOLD")
    expect first.contains("NEW Av1 70 2.3 - 90 widespread\nknown Draw 25 0.8 0.8 ")

    second = screen_words("]")
    expect second.contains("Since d2 (2 periods). 60 reports of the new version are left out.\n")
    expect second.contains("HOLD 1 widespread new fault\n") and second.contains("NEW Av1 30 1.5 - ")

    third = screen_words("]")
    expect third.contains("Since d3 (1 period). 90 reports") and third.contains("CARRY ON")
    expect third.contains("All (1)") and third.contains("known Draw 25 2.5 2.5 ")
  })
}

test "a trend has the periods of the window or of the whole feed, latest first" {
  watch(steady_feed(), () => {
    expect screen_words("t").contains("Draw\nPeriod Installs Rate Was\nd4 50 10.0 10.0\n\n")
    expect screen_words("w")
      .contains("Was\nd4 50 10.0 10.0\nd3 0 - 10.0\nd2 0 - 10.0\nd1 0 - 10.0\n\n")
  })
}

test "a new fault's trend shows that it has stopped, and has no old rates" {
  watch(fading_feed(), () => {
    expect screen_words("t").contains("Was\nd3 0 0.0 -\nd2 30 3.0 -\nd1 60 6.0 -\n\n")
  })
}

// The old version is steady, and the new has as many crashes as the period's number.
fn growing_period(number: Int) -> Text {
  period: Name = "p{number.zero_pad(2)}"
  first = number * 100 + 1
  usage("1", 100_000, period)
    + crashes("1", 10, ["Draw"], period, first)
    + usage("2", 10_000, period)
    + crashes("2", number, ["Draw"], period, first)
}

fn growing_feed() -> Text { List.filled_by(14, at => growing_period(at + 1)).join("") }

// Whether these are the trend's first title and all of its rows.
fn has_trend(text: Str, title: Str, rows: [Str]) -> Bool {
  text.contains("\n{title} Installs Rate Was\n{rows.join("\n")}\n\n")
}

test "g puts 6 periods in a row of the trend, then 24, and then 1 again" {
  watch(growing_feed(), () => {
    expect has_trend(screen_words("tg"), "By 6 periods", [
      "p13 to p14 27 13.5 1.0",
      "p07 to p12 57 9.5 1.0",
      "p01 to p06 21 3.5 1.0",
    ])
    expect has_trend(screen_words("g"), "By 24 periods", ["p01 to p14 105 7.5 1.0"])

    // The 14 rows take two screens.
    both = screen_words("g") + screen_words("\x1b[F")
    expect both.contains("\nPeriod Installs Rate Was\np14 14 14.0 1.0 ")
    for number in 1..=14 {
      expect both.contains("\np{number.zero_pad(2)} {number} {number}.0 1.0 ")
    }
  })
}

test "rows are cut from the window's first period" {
  watch(growing_feed(), () => {
    expect has_trend(screen_words("tg]"), "By 6 periods", [
      "p14 14 14.0 1.0",
      "p08 to p13 63 10.5 1.0",
      "p02 to p07 27 4.5 1.0",
    ])
  })
}

test "g does nothing before the trend is open" {
  watch(growing_feed(), () => {
    expect screen_words("gt").contains("\nPeriod Installs Rate Was\np14 14 14.0 1.0 ")
  })
}

test "a new period joins the latest row, and leaves the others alone" {
  watch(growing_feed(), () => {
    expect screen_words("tg").contains("\np13 to p14 27 ")
    append(growing_period(15))
    expect has_trend(screen_words(), "By 6 periods", [
      "p13 to p15 42 14.0 1.0",
      "p07 to p12 57 9.5 1.0",
      "p01 to p06 21 3.5 1.0",
    ])
  })
}

test "a row's rates come from its totals, and need hours in only one of its periods" {
  var feed = usage("2", 1_000, "p07") + crashes("2", 5, ["Draw"], "p07")
  feed += usage("2", 19_000, "p08") + crashes("2", 19, ["Draw"], "p08", first: 6)
  for number in 1..=9 {
    period: Name = "p0{number}"
    feed += usage("1", 100_000, period)
    feed += crashes("1", 10, ["Draw"], period, first: number * 10)
  }

  watch(feed, () => {
    latest = "p07 to p09 24 12.0 1.0"
    expect has_trend(screen_words("tg"), "By 6 periods", [latest])
    expect has_trend(screen_words("w"), "By 6 periods", [latest, "p01 to p06 0 - 1.0"])
  })
}

test "a new fault on another list has the same rows, with no old rates" {
  watch(growing_feed() + crashes("2", 12, ["Av1"], "p08"), () => {
    expect screen_words("tg").contains("\nDraw\nBy 6 periods ")
    expect screen_words("\x1b").contains("\nNEW Av1 12 ")
    text = screen_words("\t\x1b[Bt")
    expect text.contains("\nAv1\nBy 6 periods ")
    expect has_trend(text, "By 6 periods", [
      "p13 to p14 0 0.0 -",
      "p07 to p12 12 2.0 -",
      "p01 to p06 0 0.0 -",
    ])
  })
}

test "rows have no rates before there's enough use" {
  Env.arguments += ["--min-hours", "200000"]
  watch(growing_feed(), () => {
    text = screen_words("tg")
    expect text.contains("WAIT")
    expect has_trend(text, "By 6 periods", [
      "p13 to p14 27 - -", "p07 to p12 57 - -", "p01 to p06 21 - -",
    ])
  })
}

test "a crash whose period is null has none, and a usage line's is a bad line" {
  line = crashes("2", 1, ["Draw"], "p01", first: 0).replace(`"p01"`, "null")
  watch(growing_feed() + line, () => {
    expect not screen().contains("bad line")
    expect screen_words().contains("WAIT No comparison in a window: 1 report has no period.\n")
    for key in ["t", "g"] {
      expect screen_words(key).contains("\nDraw\n1 report has no period.\n\n")
    }

    expect screen_words("w").contains("\nnew 2 140,000 106 7.6 106\n")
    append(usage("2", 5).replace(`"mon"`, "null"))
    expect screen().contains("Skipped 1 bad line")
  })
}

test "installations that crash in every period count once in each row, in both versions" {
  var feed = ""
  for number in 1..=8 {
    period: Name = "p{number}"
    feed += usage("1", 10_000, period) + crashes("1", 6, ["Draw"], period)
    feed += usage("2", 10_000, period) + crashes("2", 3, ["Draw"], period)
  }

  watch(feed, () => {
    expect has_trend(screen_words("tg"), "By 6 periods", [
      "p7 to p8 3 1.5 3.0", "p1 to p6 3 0.5 1.0",
    ])

    // A row that has the whole window agrees with the list.
    expect has_trend(screen_words("g"), "By 24 periods", ["p1 to p8 3 0.4 0.8"])
    expect screen_words("\x1b").contains("known Draw 3 0.4 0.8 24 ")
  })
}

test "a feed whose reports have no period starts whole, and has no comparison in a window" {
  var feed = steady_feed()
  for day in 1..=4 { feed = feed.replace(`],"period":"d` + "{day}\"", "]") }
  watch(feed, () => {
    expect screen_words().contains("HOLD") and not screen_words().contains("Since")
    expect screen_words("t").contains("\n450 reports have no period.\n")
    expect not screen_words().contains("Period")
    expect screen_words("w")
      .contains("WAIT No comparison in a window: 450 reports have no period.\n")
  })
}

test "a window may start after the last period" {
  Env.arguments += ["--since", "d9"]
  watch(steady_feed(), () => {
    text = screen_words()
    expect text.contains("Since d9 (0 periods). 50 reports of the new version are left out.\n")
    expect text.contains("WAIT") and text.contains("All (0)")
    expect is_steady_since_release(screen_words("["))
  })
}

test "while the feed can't be read, the window moves over what was last read whole" {
  watch(steady_feed(), () => {
    expect is_steady_since_release(screen_words())
    append(crashes("2", 25, ["Av1"], "d4"))
    io.rename("feed", "feed.1")
    text = screen_words("[")
    expect text.contains("Not up to date")
      and text.contains("Since d3")
      and text.contains("All (1)")
  })
}

test "a renamed fault that the old version had only before the window is worse, and not new" {
  feed = steady_feed()
    + crashes("1", 30, ["Flush", "Paint", "Tick"], "d1")
    + crashes("2", 40, ["Submit", "Paint", "Tick"], "d4")
  watch(feed, () => {
    expect screen_words().contains("HOLD 1 old fault much worse\n")
    expect screen_words()
      .contains("known Draw 50 10.0 10.0 50 widespread\nWORSE Submit 40 8.0 0.0 ")
    expect screen_words("\x1b[B\r").contains("The old version had it only before this window.")
  })
}

// This is one of the limits on changed stacks, which README.md gives.
test "a fault from before the window can supply a renamed fault's record" {
  feed = steady_feed()
    + crashes("1", 100, ["Flush", "Paint", "Tick"], "d4")
    + crashes("2", 50, ["Submit", "Paint", "Tick"], "d4")
  watch(feed, () => {
    expect screen_words().contains("known Submit 50 10.0 10.0 ")
    append(crashes("1", 300, ["Fixed", "Paint", "Tick"], "d1"))
    expect screen_words().contains("WORSE Submit 50 10.0 0.0 ")
  })
}

// One installation is stuck in d1, one in d2, and one only in both together.
fn stuck_feed() -> Text {
  ["d1", "d2"].map(day => usage("1", 100_000, day) + usage("2", 9_000, day)).join("")
    + crashes("2", 1, ["Migrate"], "d1", first: 1, times: 2, uptime: 2)
    + crashes("2", 1, ["Migrate"], "d2", first: 2, times: 2, uptime: 2)
    + crashes("2", 1, ["Migrate"], "d1", first: 3, uptime: 2)
    + crashes("2", 1, ["Migrate"], "d2", first: 3, uptime: 2)
}

test "an installation is stuck over all of a window's periods together" {
  watch(stuck_feed(), () => {
    expect screen_words().contains("CARRY ON")
    expect screen_words().contains("STUCK 3 installations crashed repeatedly at startup.\n")
  })
}

test "--since fixes the start, which decides the use and who is stuck" {
  Env.arguments += ["--since", "d2"]
  watch(stuck_feed(), () => {
    text = screen_words()
    expect text.contains("Since d2 (1 period). 3 reports of the new version are left out.\n")
    expect text.contains("WAIT No comparison yet: 2 needs 1,000 more hours.\n")
    expect text.contains("1 installation crashed repeatedly at startup (3 in the whole feed).\n")
    expect text.contains("- Migrate 2 - - 3 1\n")
    expect screen_words("t").contains("Was\nd2 2 - -\n\n")
  })
}

test "stuck installations are called out even if the window has none" {
  Env.arguments += ["--since", "d3"]
  watch(stuck_feed(), () => {
    expect screen_words()
      .contains("0 installations crashed repeatedly at startup (3 in the whole feed).\n")
    expect screen_words().contains("No crashes of the new version are in this window.")
    expect screen_words("\t\t").contains("twice at startup in this window.")
  })
}

test "one report with no period stops the comparison in a window" {
  (version, more) = each(("2", " 1 report of the new version is left out."), ("1", ""))
  watch(steady_feed() + crashes(version, 1, ["Draw"], first: 0), () => {
    expect screen_words().contains("Since d4 (1 period).{more}\n")
    expect screen_words().contains("WAIT No comparison in a window: 1 report has no period.\n")
    expect screen_words("\t").contains("This waits until every report has a period.")
  })
}

test "a report whose period is empty or isn't text is a bad line" {
  line = crashes("2", 1, ["Draw"], "d4", first: 0).replace(`"d4"`, each(`""`, "4"))
  watch(steady_feed() + line, () => {
    expect is_steady_since_release(screen_words()) and screen().contains("Skipped 1 bad line")
  })
}

test "the start follows the release as the feed grows, unless it was fixed" {
  (since, line) = each(("", "Since d3 (3 periods).\n"), ("d4", "Since d4 (2 periods).\n"))
  if not since.is_empty() { Env.arguments += ["--since", since] }
  watch(steady_feed(), () => {
    expect is_steady_since_release(screen_words())
    append(usage("2", 50_000, "d3") + usage("2", 50_000, "d5"))
    expect screen_words().contains(line)
  })
}

test "trouble with the feed is on the screen" {
  watch("oops\n" + usage("2.0", 5) + `{"ty`, () => {
    expect screen().contains("Skipped 1 bad line, last at line 1: ")
    expect screen().contains("not counted: 2.0") and screen().contains("last line is unfinished")
    io.remove("feed")
    expect screen().contains("Not up to date") and screen().contains("WAIT")
    append(usage("2", 1234))
    expect screen().contains("1,234") and not screen().contains("Not up to date")
  })
}

test "the screen says so from when the feed is cut short, but not if it's renamed" {
  is_cut = each(true, false)
  warning = "The feed was cut short. Reports may be missing."
  watch(ample_use() + crashes("2", 10, ["Paint"]), () => {
    expect screen_words().contains("new 2 100,000 10 1.0 10\n") and not screen().contains(warning)
    if is_cut { io.open_to_write("feed").resize(0) } else { io.rename("feed", "feed.1") }
    append(crashes("2", 2, ["Tick"]))
    expect screen_words().contains("new 2 100,000 12 1.2 12\n")
    expect screen().contains(warning) == is_cut

    // It stays when the file is longer than ever, and in a fault's details.
    append(crashes("2", 30, ["Run"]))
    expect screen_words().contains("new 2 100,000 42 4.2 42\n")
    expect screen_words("\r").contains(warning) == is_cut
  })
}

test "the demo plays by itself" {
  Env.arguments = ["demo"]
  watch("", () => {
    expect screen().contains("WAIT")
    _ = tasks.sleep(25s)
    expect screen().contains("HOLD")
  })
}

test "the window and the trend work in the demo" {
  Env.arguments = ["demo"]
  watch("", () => {
    expect screen_words().contains("Since 00:00 (") and not screen_words().contains("left out")
    expect screen_words("]".repeat(2)).contains("Since 00:20 (")
    expect screen_words("[").contains("Since 00:10 (")
    expect screen_words("t").contains("Period Installs Rate Was\n03:10 ")
    expect screen_words("g").contains("\n00:10 to 01:00 ")
    expect not screen_words("w").contains("Since")
  })
}

test "Ctrl-C isn't a success" {
  run_as_written()
  append("")
  Stdin.after(1s, "\x03")
  expect main() == 130
}

test "the terminal is put back after SIGTERM" {
  run_as_written()  // If the signal were lost, the program would rightly keep running.
  append("")
  Signals.after(1s, :term)
  _ = main()
  expect Terminal.mode is :normal and Signals.exit_signal == :term
}

test "it says so if there's no terminal" {
  append("")
  Terminal.attached = false
  expect main() == 1 and Log.lines.any(line => line.contains("can't use the terminal"))
}

test "it says so if there's no feed" {
  expect main() == 1 and Log.lines.any(line => line.contains("can't read"))
}

test "a version can't be compared with itself, or on no use" {
  Env.arguments = each(
    ["watch", "f", "--old", "1", "--new", "1"],
    ["watch", "f", "--old=1", "--new=2", "--min-hours=0"],
  )
  expect main() == 2
}
