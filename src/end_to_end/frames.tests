// How the way that a frame is written, and `--skip`, change what the program shows.
import ../main { screen_words, watch }
import ./feeds { ample_use, crashes }

with main

// Each version has as many of these, so that crashes overall don't double.
fn steady_crashes() -> Text {
  crashes("1", 600, ["Steady", "Base"]) + crashes("2", 600, ["Steady", "Base"])
}

test "a new fault isn't hidden under generic frames that name their libraries" {
  top: List<Text> = ["ntdll.dll!RaiseException", "ucrtbase.dll!abort", "mozglue.dll!mozalloc_abort"]
  paint = top + ["xul.dll!Paint", "xul.dll!Tick", "xul.dll!Run"]
  video = top + ["xul.dll!Av1", "xul.dll!Decode", "xul.dll!Pump"]
  feed = crashes("1", 100, paint) + crashes("2", 40, paint) + crashes("2", 90, video)
  watch(ample_use() + feed, () => {
    expect screen_words().contains("HOLD 1 widespread new fault\n")
    expect screen_words().contains("NEW Av1 90 9.0 - 90 widespread\nknown Paint 40 4.0 10.0 40 ")
  })
}

test "a fault is one fault, whatever its library is called on each system" {
  feed = crashes("1", 30, ["Other"])
    + crashes("2", 12, ["xul.dll!Av1", "xul.dll!Decode", "xul.dll!Pump"])
    + crashes("2", 12, ["libxul.so!Av1", "libxul.so!Decode", "libxul.so!Pump"])
  watch(ample_use() + feed, () => {
    expect screen_words().contains("HOLD") and screen_words().contains("All (1)")
    expect screen_words().contains("NEW Av1 24 2.4 - 24 ")
    expect screen_words("\r").contains("1 stack in 2")
  })
}

test "a crash in a library that never crashed before is new" {
  (older, newer) = each(("oldscan.dll", "newgpu.dll"), ("liba.so.1", "libb.so.1"))
  feed = crashes("1", 100, ["{older}+0x10", "BaseThreadInitThunk"])
    + crashes("2", 100, ["{newer}+0x20", "BaseThreadInitThunk"])
  watch(ample_use() + feed, () => {
    expect screen_words().contains("HOLD") and screen_words().contains("NEW {newer} 100 ")
  })
}

test "a library is new if only its version differs, or if its frame was cut short" {
  (older, newer, site) = each(
    ("libc.so.6+0x10", "libc.so.7+0x10", "libc.so.7"),
    ("liba.so(+0x1c", "libb.so(+0x1c", "libb.so("),
  )
  watch(ample_use() + crashes("1", 100, [older]) + crashes("2", 100, [newer]), () => {
    expect screen_words().contains("HOLD") and screen_words().contains("\nNEW {site} 100 10.0 - ")
  })
}

test "an old fault is known after its addresses move" {
  mark = each("@", "+")
  older = ["11", "22", "33"].map(at => "nv.dll{mark}0x{at}") + ["Draw", "Paint", "Run"]
  newer = ["51", "62", "73"].map(at => "nv.dll{mark}0x{at}") + ["Draw", "Paint", "Run"]
  watch(ample_use() + crashes("1", 100, older) + crashes("2", 100, newer), () => {
    expect screen_words().contains("CARRY ON")
    expect screen_words().contains("known nv.dll 100 10.0 10.0 ")
  })
}

test "an old fault is known after the build's endings change" {
  feed = crashes("1", 100, ["wr::draw::h0123456789abcdef", "wr::frame::h1111111111111111"])
    + crashes("2", 100, ["wr::draw::hfedcba9876543210", "wr::frame::h2222222222222222"])
  watch(ample_use() + feed, () => {
    expect screen_words().contains("CARRY ON")
    expect screen_words().contains("known wr::draw 100 10.0 10.0 ")
    expect screen_words("\r").contains("An old stack is 100% similar.\n")
  })
}

test "what only looks like a library or a build's ending stays in the name" {
  stack: List<Text> = [
    "operator!=(A, B)", "xul!Vec::operator!()", "cache::h264", "libstdc++.so.6!Sort(int)+0x1c",
  ]
  watch(ample_use() + crashes("2", 1, stack), () => {
    expect screen_words("\r").contains("1. operator!= < Vec::operator! < cache::h264 < Sort\n")
  })
}

test "--skip matches a frame with its library or without" {
  (pattern, site) = each(("", "Die"), ("ucrtbase.dll!*", "Av1"), ("Die", "Av1"))
  if not pattern.is_empty() { Env.arguments += ["--skip", pattern] }
  watch(ample_use() + crashes("2", 1, ["ucrtbase.dll!Die", "xul.dll!Av1"]), () => {
    expect screen_words().contains("NEW {site} 1 ")
  })
}

test "a new fault isn't hidden under generic frames as glibc writes them, or in folders" {
  (top, shape): (List<Text>, Str) = each(
    (
      [
        "/lib/libc.so.6(raise+0x10) [0x7f01]",
        "libc.so.6(abort+0x12)",
        "libmozglue.so(mozalloc_abort+0x20)[0x7f03]",
      ],
      "./browser(NAME+0x1c) [0x7f04]",
    ),
    (
      [
        "/lib/libc.so.6!raise",
        `C:\Program Files (x86)\B\ucrtbase.dll!abort`,
        "Browser Framework!mozalloc_abort",
      ],
      "Browser Framework!NAME",
    ),
  )
  paint = top + ["Paint", "Tick", "Run"].map(name => shape.replace("NAME", name))
  video = top + ["Av1", "Decode", "Pump"].map(name => shape.replace("NAME", name))
  feed = crashes("1", 100, paint) + crashes("2", 40, paint) + crashes("2", 90, video)
  watch(ample_use() + feed, () => {
    expect screen_words().contains("HOLD 1 widespread new fault\n")
    expect screen_words().contains("NEW Av1 90 9.0 - 90 widespread\nknown Paint 40 4.0 10.0 40 ")
  })
}

test "an old fault is known after its decimal offsets and lines move" {
  feed = crashes("1", 100, ["abort + 120", "Paint(int) + 28 (paint.cpp:12)", "Tick + 112"])
    + crashes("2", 100, ["abort + 124", "Paint(int) + 32 (paint.cpp:14)", "Tick + 120"])
  watch(ample_use() + feed, () => {
    expect screen_words().contains("CARRY ON")
    expect screen_words().contains("known Paint 100 10.0 10.0 ")
    expect screen_words("\r").contains("1. Paint < Tick\n")
  })
}

test "an old fault is known after its endings in square brackets change" {
  feed = crashes("1", 100, ["xul.dll!Paint(int) [paint.cpp : 12 + 0x5]"])
    + crashes("2", 50, ["xul.dll!Paint(int) [paint.cpp : 14 + 0x5]"])
    + crashes("2", 50, ["Paint(int) [clone .isra.0] [clone .cold]"])
  watch(ample_use() + feed, () => {
    expect screen_words().contains("CARRY ON") and screen_words().contains("All (1)")
    expect screen_words().contains("known Paint 100 10.0 10.0 ")
    expect screen_words("\r").contains("1 stack in 2")
  })
}

test "what only looks like glibc's form or a library with spaces is a function" {
  stack: List<Text> = [
    "Fill(a+0x10)",
    "bool operator!=(A, B)",
    "Row<N + 1>::Get",
    "-[View draw:]",
    "Vec::operator []",
    "libnv.so(+0x1c) [0x7f05]",
  ]
  watch(ample_use() + crashes("2", 1, stack), () => {
    expect screen_words("\r")
      .replace("\n", " ")
      .contains(
        "1. Fill < bool operator!= < Row<N + 1>::Get < -[View draw:] < Vec::operator [] < libnv.so "
      )
  })
}

test "--skip matches a frame in glibc's form, with its folder or without" {
  (pattern, site) =
    each(("", "Die"), ("libc.so.6!*", "Av1"), ("/lib/libc.so.6!*", "Av1"), ("Die", "Av1"))
  if not pattern.is_empty() { Env.arguments += ["--skip", pattern] }
  watch(ample_use() + crashes("2", 1, ["/lib/libc.so.6(Die+0x10) [0x7f01]", "Av1"]), () => {
    expect screen_words().contains("NEW {site} 1 ")
  })
}

test "--skip of all of a library skips its frames with no function" {
  (pattern, site) = each(("libc.so.6!*", "Av1"), ("libc.so.6!Die*", "libc.so.6"))
  Env.arguments += ["--skip", pattern]
  feed = crashes("2", 1, ["/lib/libc.so.6(+0x42520) [0x7f01]", "libc.so.6+0x51", "Av1"])
  watch(ample_use() + feed, () => { expect screen_words().contains("NEW {site} 1 ") })
}

test "a new fault isn't lost when its frames begin with an address" {
  shape = each(
    "0x7ff6a1b2 in NAME ()",
    "0x7ff6a1b2 NAME + 32",
    "#1  0x7ff6a1b2 in NAME (n=3) at a.cpp:14",
  )
  feed = crashes("1", 100, ["Evict", "Trim", "Sweep"].map(name => shape.replace("NAME", name)))
    + crashes("2", 100, ["Av1", "Decode", "Play"].map(name => shape.replace("NAME", name)))
  watch(ample_use() + feed, () => {
    expect screen_words().contains("HOLD") and screen_words().contains("All (1)")
    expect screen_words().contains("NEW Av1 100 10.0 - ")
  })
}

test "an old fault is known as a debugger writes it" {
  frames: List<Text> = [
    "#0  Paint (tile=0x7ffe, n=3) at gfx/paint.cpp:14",
    "#0  0x7f04 in Paint(int) () from /lib/libxul.so",
    "0x7f04 xul.dll!Paint+0x1c",
    "Paint.part.0.cold+0x1c",
    "libxul.so(Paint.llvm.123+0x1c)",
  ]
  feed = crashes("1", 100, ["Paint", "Tick"])
    + frames.map(frame => crashes("2", 20, [frame, "Tick"])).join("")
  watch(ample_use() + feed, () => {
    expect screen_words().contains("CARRY ON") and screen_words().contains("All (1)")
    expect screen_words().contains("known Paint 100 10.0 10.0 ")
    expect screen_words("\r").contains("1 stack in 2")
  })
}

test "an address with no function is generic, and --skip sees a debugger's library" {
  (pattern, first) = each(("", "Die < "), ("libc.so.6!*", ""))
  if not pattern.is_empty() { Env.arguments += ["--skip", pattern] }
  stack: List<Text> = [
    "0x7f01",
    "0x7f02 + 8",
    "0x7f03 in ?? ()",
    "abort.cold",
    "0x7f04 in Die () from /lib/libc.so.6",
    "0x7f05 in Task::operator() (this=0x1) at t.cpp:3",
    "Row.part",
    "Row.colder",
  ]
  watch(ample_use() + crashes("2", 1, stack), () => {
    expect screen_words("\r").contains("1. {first}Task::operator() < Row.part < Row.colder\n")
  })
}

test "a fault in a closure is known only if the function that it came from is" {
  closure = each(
    "F()::'lambda'()::operator()() const",
    "F()::'lambda0'(int)::operator()(int) const",
    "F::__l2::<lambda_1>::operator()",
    "`F'::`2'::<lambda_1>::operator()",
    "F::closure$0",
    "F.func1",
    "F.func1.2",
  )
  (newer, advice, verdict, was) =
    each(("media::Decode", "HOLD", "NEW", "-"), ("disk::Evict", "CARRY ON", "known", "10.0"))
  feed = crashes("1", 100, [closure.replace("F", "net::Evict"), "net::Evict", "Loop::Run"])
    + crashes("2", 100, [closure.replace("F", newer), newer, "Loop::Run"])
  watch(ample_use() + feed, () => {
    text = screen_words()
    expect text.contains(advice) and text.contains("All (1)")
    expect text.contains("Pattern\n{verdict} ") and text.contains(" 100 10.0 {was} 100 ")
  })
}

test "a library in each user's own folder is one fault, and --skip may give one folder" {
  (pattern, faults) = each(
    ("", "NEW av1.dll 500 50.0 - 500 widespread"),
    (`C:\Users\u7\Browser\av1.dll`, "NEW av1.dll 499 49.9 - 499 widespread\nNEW Decode 1 0.1 - 1"),
    ("av1.dll", "NEW Decode 500 50.0 - 500 widespread"),
  )
  if not pattern.is_empty() { Env.arguments += ["--skip", pattern] }
  var feed = ample_use() + steady_crashes()
  for user in 0..500 {
    feed += crashes("2", 1, [`C:\Users\u` + "{user}" + `\Browser\av1.dll+0x51`, "Decode", "Play"])
  }

  watch(feed, () => {
    text = screen_words()
    expect text.contains("HOLD 1 widespread new fault\n")
    expect text.contains("Pattern\nknown Steady 600 60.0 60.0 600 widespread\n{faults}\n\n")
  })
}

test "a folder's drive may be written C:/, in a frame and in --skip" {
  (pattern, stack) = each(
    ("", "Paint < nv.dll < Loop"),
    ("C:/B/xul.dll!*", "nv.dll < Loop"),
    ("C:/A/xul.dll!*", "Paint < nv.dll < Loop"),
  )
  if not pattern.is_empty() { Env.arguments += ["--skip", pattern] }
  feed = crashes("2", 1, ["C:/B/xul.dll!Paint", "C:/Users/ann/nv.dll+0x51", "Loop"])
  watch(ample_use() + feed, () => { expect screen_words("\r").contains("\n1. {stack}\n") })
}

test "a steady fault is known once it crashes in a piece of its function" {
  feed = crashes("1", 100, ["Paint", "Tick", "Loop"])
    + crashes("2", 100, ["Paint.cold", "Tick", "Loop"])
    + ["1", "2"].map(version => crashes(version, 50, ["Blit", "Clip", "Paint", "Tick"])).join("")
  watch(ample_use() + feed, () => {
    expect screen_words().contains("CARRY ON")
    expect screen_words()
      .contains("known Paint 100 10.0 10.0 100 widespread\nknown Blit 50 5.0 5.0 ")
  })
}

test "a new fault isn't split between its function and a piece of it" {
  feed = ["Av1", "Av1.cold"].map(site => crashes("2", 15, [site, "Decode", "Play"])).join("")
  watch(ample_use() + steady_crashes() + feed, () => {
    expect screen_words().contains("HOLD") and screen_words().contains("NEW Av1 30 3.0 - ")
  })
}

test "a piece with an unlisted ending goes by the function that it came from" {
  (older, advice, verdict, was, evidence) = each(
    ("Paint", "CARRY ON", "known", "10.0", "An old stack is 90% similar."),
    ("Draw.part.0.lto_priv.0", "HOLD", "NEW", "-", "New: no stack in 1 is 70% similar or more."),
  )
  feed = crashes("1", 100, [older]) + crashes("2", 100, ["Paint.part.0.lto_priv.0"])
  watch(ample_use() + feed, () => {
    text = screen_words()
    expect text.contains("\n{advice} ")
    expect text.contains("\n{verdict} Paint.part.0.lto_priv.0 100 10.0 {was} 100 ")
    expect screen_words("\r").contains("\n{evidence}")
  })
}
