// These tests run the real main on a fake terminal and disk. Time is simulated.
import json
import sockets { FakeSignals }
import system { FakeDisk, FakeEnv, FakeLog, FakeStdin, FakeStdout }
import unix { FakeTerminal }
import extra/tui
import ./ledger { Crash, Entry, Usage }

with Env = FakeEnv { vars: Map(), arguments: ["watch", "feed", "--old", "1", "--new", "2"] },
  Fs, Disk, FileInfo = FakeDisk.new(),
  Log = FakeLog.new(),
  Signals = FakeSignals.new(),
  Stdin = FakeStdin { input: [], stays_open: true },
  Stdout, Console = FakeStdout.new(),
  Terminal = FakeTerminal.new()

fn usage(version: Str, hours: Size) -> Text {
  json.encode(Entry.usage(Usage { version, period: "mon", hours })) + "\n"
}

// Each report is from a different installation.
fn crashes(version: Str, installs: Int, stack: [Text]) -> Text {
  var lines = ""
  for number in 0..installs {
    id = "{version} {stack.join(" ")} {number}"
    crash = Crash { id, version, install: id, uptime: 900, stack }
    lines.add(json.encode(Entry.crash(crash)) + "\n")
  }

  lines
}

fn append(lines: Str) { io.open_to_write("feed").add(lines) }

// What the terminal shows two seconds from now.
fn screen() -> Text {
  _ = tasks.sleep(2s)
  var pane = tui.Pane.new(80, 24, 0)
  _ = pane.push(Stdout.out)
  pane.frame(0).text()
}

// The screen after these keys, with each run of spaces made into one.
fn screen_words(keys: Str = "") -> Text {
  if not keys.is_empty() { Stdin.after(1s, keys) }
  screen().lines().map(line => line.words().list().join(" ")).join("\n")
}

// Runs the program beside these steps, and then quits it.
fn watch<E: Copy + Owned>(feed: Str, steps: concurrent fn() fails E) {
  run_as_written()  // If the q were lost, the program would rightly keep running.
  append(feed)
  (exit_code, _) = tasks.all(
    () => main(),
    () => {
      steps()
      Stdin.after(1s, "q")
    },
  )
  expect exit_code == 0 and Terminal.mode is :normal
}

test "the advice follows the feed as it grows" {
  watch(usage("1", 50_000) + usage("2", 9_999), () => {
    expect screen().contains("No comparison yet: 2 needs 1 more hour.")
    append(usage("2", 10_000))
    expect screen().contains("CARRY ON")
    append(crashes("2", 25, ["paint"]))
    expect screen().contains("HOLD  1 widespread new fault")
  })
}

test "no fault is called new while the older version's reports are still being read" {
  old_crashes = crashes("1", 500, ["paint"])
  watch(
    usage("1", 50_000) + usage("2", 50_000) + crashes("2", 500, ["paint"]) + old_crashes,
    () => {
      expect screen().contains("CARRY ON") and not Stdout.out.contains("HOLD")
    },
  )
}

test "the last whole report stays up while the feed can't be read" {
  watch(ample_use(), () => {
    expect screen().contains("CARRY ON")
    append(crashes("2", 25, ["paint"]))
    io.rename("feed", "feed.1")
    expect screen().contains("Not up to date") and screen().contains("All (0)")
    append(crashes("1", 25, ["paint"]))
    expect screen_words().contains("known paint 25 ") and not Stdout.out.contains("HOLD")
  })
}

test "the options set the use that's needed, and more generic frames" {
  Env.arguments += ["--min-hours", "5", "--skip", "Die*"]
  feed = usage("1", 5)
    + usage("2", 5)
    + crashes("1", 25, ["paint"])
    + crashes("2", 25, ["DieNow", "Die", "paint"])
  watch(feed, () => { expect screen().contains("CARRY ON") })
}

fn ample_use() -> Text { usage("1", 100_000) + usage("2", 100_000) }

test "a new fault isn't hidden under generic frames that name their libraries" {
  top: List<Text> = ["ntdll.dll!RaiseException", "ucrtbase.dll!abort", "mozglue.dll!mozalloc_abort"]
  paint = top + ["xul.dll!Paint", "xul.dll!Tick", "xul.dll!Run"]
  video = top + ["xul.dll!Av1", "xul.dll!Decode", "xul.dll!Pump"]
  feed = crashes("1", 100, paint) + crashes("2", 40, paint) + crashes("2", 90, video)
  watch(ample_use() + feed, () => {
    expect screen_words().contains("HOLD 1 widespread new fault\n")
    expect screen_words().contains("NEW Av1 90 9.0 - 90 widespread\nknown Paint 40 4.0 10.0 40 ")
  })
}

test "a fault is one fault, whatever its library is called on each system" {
  feed = crashes("1", 30, ["Other"])
    + crashes("2", 12, ["xul.dll!Av1", "xul.dll!Decode", "xul.dll!Pump"])
    + crashes("2", 12, ["libxul.so!Av1", "libxul.so!Decode", "libxul.so!Pump"])
  watch(ample_use() + feed, () => {
    expect screen_words().contains("HOLD") and screen_words().contains("All (1)")
    expect screen_words().contains("NEW Av1 24 2.4 - 24 ")
    expect screen_words("\r").contains("1 stack in 2")
  })
}

test "a crash in a library that never crashed before is new" {
  (older, newer) = each(("oldscan.dll", "newgpu.dll"), ("liba.so.1", "libb.so.1"))
  feed = crashes("1", 100, ["{older}+0x10", "BaseThreadInitThunk"])
    + crashes("2", 100, ["{newer}+0x20", "BaseThreadInitThunk"])
  watch(ample_use() + feed, () => {
    expect screen_words().contains("HOLD") and screen_words().contains("NEW {newer} 100 ")
  })
}

test "an old fault is known after its addresses move" {
  mark = each("@", "+")
  older = ["11", "22", "33"].map(at => "nv.dll{mark}0x{at}") + ["Draw", "Paint", "Run"]
  newer = ["51", "62", "73"].map(at => "nv.dll{mark}0x{at}") + ["Draw", "Paint", "Run"]
  watch(ample_use() + crashes("1", 100, older) + crashes("2", 100, newer), () => {
    expect screen_words().contains("CARRY ON")
    expect screen_words().contains("known nv.dll 100 10.0 10.0 ")
  })
}

test "an old fault is known after the build's endings change" {
  feed = crashes("1", 100, ["wr::draw::h0123456789abcdef", "wr::frame::h1111111111111111"])
    + crashes("2", 100, ["wr::draw::hfedcba9876543210", "wr::frame::h2222222222222222"])
  watch(ample_use() + feed, () => {
    expect screen_words().contains("CARRY ON")
    expect screen_words().contains("known wr::draw 100 10.0 10.0 ")
    expect screen_words("\r").contains("An old stack is 100% similar.\n")
  })
}

test "what only looks like a library or a build's ending stays in the name" {
  stack: List<Text> = [
    "operator!=(A, B)", "xul!Vec::operator!()", "cache::h264", "libstdc++.so.6!Sort(int)+0x1c",
  ]
  watch(ample_use() + crashes("2", 1, stack), () => {
    expect screen_words("\r").contains("1. operator!= < Vec::operator! < cache::h264 < Sort\n")
  })
}

test "--skip matches a frame with its library or without" {
  (pattern, site) = each(("", "Die"), ("ucrtbase.dll!*", "Av1"), ("Die", "Av1"))
  if not pattern.is_empty() { Env.arguments += ["--skip", pattern] }
  watch(ample_use() + crashes("2", 1, ["ucrtbase.dll!Die", "xul.dll!Av1"]), () => {
    expect screen_words().contains("NEW {site} 1 ")
  })
}

test "a new fault isn't hidden under generic frames as glibc writes them, or in folders" {
  (top, shape): (List<Text>, Str) = each(
    (
      [
        "/lib/libc.so.6(raise+0x10) [0x7f01]",
        "libc.so.6(abort+0x12)",
        "libmozglue.so(mozalloc_abort+0x20)[0x7f03]",
      ],
      "./browser(NAME+0x1c) [0x7f04]",
    ),
    (
      [
        "/lib/libc.so.6!raise",
        `C:\Program Files (x86)\B\ucrtbase.dll!abort`,
        "Browser Framework!mozalloc_abort",
      ],
      "Browser Framework!NAME",
    ),
  )
  paint = top + ["Paint", "Tick", "Run"].map(name => shape.replace("NAME", name))
  video = top + ["Av1", "Decode", "Pump"].map(name => shape.replace("NAME", name))
  feed = crashes("1", 100, paint) + crashes("2", 40, paint) + crashes("2", 90, video)
  watch(ample_use() + feed, () => {
    expect screen_words().contains("HOLD 1 widespread new fault\n")
    expect screen_words().contains("NEW Av1 90 9.0 - 90 widespread\nknown Paint 40 4.0 10.0 40 ")
  })
}

test "an old fault is known after its decimal offsets and lines move" {
  feed = crashes("1", 100, ["abort + 120", "Paint(int) + 28 (paint.cpp:12)", "Tick + 112"])
    + crashes("2", 100, ["abort + 124", "Paint(int) + 32 (paint.cpp:14)", "Tick + 120"])
  watch(ample_use() + feed, () => {
    expect screen_words().contains("CARRY ON")
    expect screen_words().contains("known Paint 100 10.0 10.0 ")
    expect screen_words("\r").contains("1. Paint < Tick\n")
  })
}

test "an old fault is known after its endings in square brackets change" {
  feed = crashes("1", 100, ["xul.dll!Paint(int) [paint.cpp : 12 + 0x5]"])
    + crashes("2", 50, ["xul.dll!Paint(int) [paint.cpp : 14 + 0x5]"])
    + crashes("2", 50, ["Paint(int) [clone .isra.0] [clone .cold]"])
  watch(ample_use() + feed, () => {
    expect screen_words().contains("CARRY ON") and screen_words().contains("All (1)")
    expect screen_words().contains("known Paint 100 10.0 10.0 ")
    expect screen_words("\r").contains("1 stack in 2")
  })
}

test "what only looks like glibc's form or a library with spaces is a function" {
  stack: List<Text> = [
    "Fill(a+0x10)",
    "bool operator!=(A, B)",
    "Row<N + 1>::Get",
    "-[View draw:]",
    "Vec::operator []",
    "libnv.so(+0x1c) [0x7f05]",
  ]
  watch(ample_use() + crashes("2", 1, stack), () => {
    expect screen_words("\r")
      .replace("\n", " ")
      .contains(
        "1. Fill < bool operator!= < Row<N + 1>::Get < -[View draw:] < Vec::operator [] < libnv.so "
      )
  })
}

test "--skip matches a frame in glibc's form, with its folder or without" {
  (pattern, site) =
    each(("", "Die"), ("libc.so.6!*", "Av1"), ("/lib/libc.so.6!*", "Av1"), ("Die", "Av1"))
  if not pattern.is_empty() { Env.arguments += ["--skip", pattern] }
  watch(ample_use() + crashes("2", 1, ["/lib/libc.so.6(Die+0x10) [0x7f01]", "Av1"]), () => {
    expect screen_words().contains("NEW {site} 1 ")
  })
}

test "--skip of all of a library skips its frames with no function" {
  (pattern, site) = each(("libc.so.6!*", "Av1"), ("libc.so.6!Die*", "libc.so.6"))
  Env.arguments += ["--skip", pattern]
  feed = crashes("2", 1, ["/lib/libc.so.6(+0x42520) [0x7f01]", "libc.so.6+0x51", "Av1"])
  watch(ample_use() + feed, () => { expect screen_words().contains("NEW {site} 1 ") })
}

test "one more installation doesn't lift a hold" {
  installs = each(24..=27)
  feed = crashes("1", 5, ["Paint", "Tick"]) + crashes("2", installs, ["Paint", "Tick"])
  watch(ample_use() + feed, () => {
    text = screen_words()
    if installs < 26 {
      expect text.contains("CARRY ON") and text.contains("known Paint {installs} ")
    } else {
      expect text.contains("HOLD 1 old fault much worse, crashes overall much worse\n")
      expect text.contains("WORSE Paint {installs} ")
    }
  })
}

test "trouble with the feed is on the screen" {
  watch("oops\n" + usage("2.0", 5) + `{"ty`, () => {
    expect screen().contains("Skipped 1 bad line, last at line 1: ")
    expect screen().contains("not counted: 2.0") and screen().contains("last line is unfinished")
    io.remove("feed")
    expect screen().contains("Not up to date") and screen().contains("WAIT")
    append(usage("2", 1234))
    expect screen().contains("1,234") and not screen().contains("Not up to date")
  })
}

test "the screen says so from when the feed is cut short, but not if it's renamed" {
  is_cut = each(true, false)
  warning = "The feed was cut short. Reports may be missing."
  watch(ample_use() + crashes("2", 10, ["Paint"]), () => {
    expect screen_words().contains("new 2 100,000 10 1.0 10\n") and not screen().contains(warning)
    if is_cut { io.open_to_write("feed").resize(0) } else { io.rename("feed", "feed.1") }
    append(crashes("2", 2, ["Tick"]))
    expect screen_words().contains("new 2 100,000 12 1.2 12\n")
    expect screen().contains(warning) == is_cut

    // It stays when the file is longer than ever, and in a fault's details.
    append(crashes("2", 30, ["Run"]))
    expect screen_words().contains("new 2 100,000 42 4.2 42\n")
    expect screen_words("\r").contains(warning) == is_cut
  })
}

test "the demo plays by itself" {
  Env.arguments = ["demo"]
  watch("", () => {
    expect screen().contains("WAIT")
    _ = tasks.sleep(25s)
    expect screen().contains("HOLD")
  })
}

test "Ctrl-C isn't a success" {
  run_as_written()
  append("")
  Stdin.after(1s, "\x03")
  expect main() == 130
}

test "the terminal is put back after SIGTERM" {
  run_as_written()  // If the signal were lost, the program would rightly keep running.
  append("")
  Signals.after(1s, :term)
  _ = main()
  expect Terminal.mode is :normal and Signals.exit_signal == :term
}

test "it says so if there's no terminal" {
  append("")
  Terminal.attached = false
  expect main() == 1 and Log.lines.any(line => line.contains("can't use the terminal"))
}

test "it says so if there's no feed" {
  expect main() == 1 and Log.lines.any(line => line.contains("can't read"))
}

test "a version can't be compared with itself, or on no use" {
  Env.arguments = each(
    ["watch", "f", "--old", "1", "--new", "1"],
    ["watch", "f", "--old=1", "--new=2", "--min-hours=0"],
  )
  expect main() == 2
}
