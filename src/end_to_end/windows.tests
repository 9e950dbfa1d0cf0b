// What the program counts in a window, and how the window moves.
import io
import ../main { append, screen, screen_words, watch }
import ./feeds { crashes, fading_feed, steady_feed, usage }

with main

fn is_steady_since_release(text: Str) -> Bool {
  text.contains("\nSince d4 (1 period).\nVersion ")
    and text.contains("old 1 100,000 100 10.0 100\nnew 2 50,000 50 10.0 50\n")
    and text.contains("CARRY ON")
    and text.contains("known Draw 50 10.0 10.0 ")
}

// One installation is stuck in d1, one in d2, and one only in both together.
fn stuck_feed() -> Text {
  ["d1", "d2"].map(day => usage("1", 100_000, day) + usage("2", 9_000, day)).join("")
    + crashes("2", 1, ["Migrate"], "d1", first: 1, times: 2, uptime: 2)
    + crashes("2", 1, ["Migrate"], "d2", first: 2, times: 2, uptime: 2)
    + crashes("2", 1, ["Migrate"], "d1", first: 3, uptime: 2)
    + crashes("2", 1, ["Migrate"], "d2", first: 3, uptime: 2)
}

test "an unchanged fault is compared from the release on" {
  watch(steady_feed(), () => { expect is_steady_since_release(screen_words()) })
}

test "w goes to the whole feed and back, and the brackets move the start" {
  watch(steady_feed(), () => {
    whole = screen_words("w")
    expect not whole.contains("Since") and whole.contains("HOLD")
    expect whole.contains("old 1 400,000 100 2.5 400\n")
      and whole.contains("WORSE Draw 50 10.0 2.5 ")
    expect not screen_words("[").contains("Since") and not screen_words("]").contains("Since")
    expect is_steady_since_release(screen_words("w"))

    wider = screen_words("[")
    expect wider.contains("Since d3 (2 periods).\n") and wider.contains("HOLD")
    expect wider.contains("WORSE Draw 50 10.0 5.0 ")
    expect is_steady_since_release(screen_words("]]"))

    // It has been moved, so it no longer follows the release.
    append(usage("2", 50_000, "d2"))
    expect is_steady_since_release(screen_words())
    expect screen_words("ww").contains("Since d2 (3 periods).\n")
  })
}

test "a fault that has stopped leaves the list as the start moves on" {
  watch(fading_feed(), () => {
    first = screen_words()
    expect first.contains("Since d1 (3 periods).\n") and first.contains("HOLD")
    expect first.contains("NEW Av1 70 2.3 - 90 widespread\nknown Draw 25 0.8 0.8 ")

    second = screen_words("]")
    expect second.contains("Since d2 (2 periods). 60 reports of the new version are left out.\n")
    expect second.contains("HOLD 1 widespread new fault\n") and second.contains("NEW Av1 30 1.5 - ")

    third = screen_words("]")
    expect third.contains("Since d3 (1 period). 90 reports") and third.contains("CARRY ON")
    expect third.contains("All (1)") and third.contains("known Draw 25 2.5 2.5 ")
  })
}

test "a feed whose reports have no period starts whole, and has no comparison in a window" {
  var feed = steady_feed()
  for day in 1..=4 { feed = feed.replace(`],"period":"d` + "{day}\"", "]") }
  watch(feed, () => {
    expect screen_words().contains("HOLD") and not screen_words().contains("Since")
    expect screen_words("t").contains("\n450 reports have no period.\n")
    expect not screen_words().contains("Period")
    expect screen_words("w")
      .contains("WAIT No comparison in a window: 450 reports have no period.\n")
  })
}

test "a window may start after the last period" {
  Env.arguments += ["--since", "d9"]
  watch(steady_feed(), () => {
    text = screen_words()
    expect text.contains("Since d9 (0 periods). 50 reports of the new version are left out.\n")
    expect text.contains("WAIT") and text.contains("All (0)")
    expect is_steady_since_release(screen_words("["))
  })
}

test "the details count the window's crashes, and list all of the fault's stacks" {
  Env.arguments += ["--since", "d2"]
  feed = ["d1", "d2"].map(day => usage("1", 100_000, day) + usage("2", 100_000, day)).join("")
    + crashes("2", 3, ["A", "B", "C", "D", "E", "F"], "d1")
    + crashes("2", 1, ["A", "B", "C", "D", "E", "G"], "d2")
  watch(feed, () => {
    expect screen_words().contains("All (1)") and screen_words().contains("\nNEW A 1 0.1 - 1\n")
    details = screen_words("\r")
    expect details.contains("\n1 crash on 1 installation, at most 1 on any one.\n")
    expect details.contains("""
      2 stacks in 2, the widest first
      1. A < B < C < D < E < F
      2. A < B < C < D < E < G
      """)
  })
}

test "while the feed can't be read, the window moves over what was last read whole" {
  watch(steady_feed(), () => {
    expect is_steady_since_release(screen_words())
    append(crashes("2", 25, ["Av1"], "d4"))
    io.rename("feed", "feed.1")
    text = screen_words("[")
    expect text.contains("Not up to date")
      and text.contains("Since d3")
      and text.contains("All (1)")
  })
}

test "a renamed fault that the old version had only before the window is worse, and not new" {
  feed = steady_feed()
    + crashes("1", 30, ["Flush", "Paint", "Tick"], "d1")
    + crashes("2", 40, ["Submit", "Paint", "Tick"], "d4")
  watch(feed, () => {
    expect screen_words().contains("HOLD 1 old fault much worse\n")
    expect screen_words()
      .contains("known Draw 50 10.0 10.0 50 widespread\nWORSE Submit 40 8.0 0.0 ")
    expect screen_words("\x1b[B\r").contains("The old version had it only before this window.")
  })
}

// This is one of the limits on changed stacks, which README.md gives.
test "a fault from before the window can supply a renamed fault's record" {
  feed = steady_feed()
    + crashes("1", 100, ["Flush", "Paint", "Tick"], "d4")
    + crashes("2", 50, ["Submit", "Paint", "Tick"], "d4")
  watch(feed, () => {
    expect screen_words().contains("known Submit 50 10.0 10.0 ")
    append(crashes("1", 300, ["Fixed", "Paint", "Tick"], "d1"))
    expect screen_words().contains("WORSE Submit 50 10.0 0.0 ")
  })
}

test "an installation is stuck over all of a window's periods together" {
  watch(stuck_feed(), () => {
    expect screen_words().contains("CARRY ON")
    expect screen_words().contains("STUCK 3 installations crashed repeatedly at startup.\n")
  })
}

test "--since fixes the start, which decides the use and who is stuck" {
  Env.arguments += ["--since", "d2"]
  watch(stuck_feed(), () => {
    text = screen_words()
    expect text.contains("Since d2 (1 period). 3 reports of the new version are left out.\n")
    expect text.contains("WAIT No comparison yet: 2 needs 1,000 more hours.\n")
    expect text.contains("1 installation crashed repeatedly at startup (3 in the whole feed).\n")
    expect text.contains("- Migrate 2 - - 3 1\n")
    expect screen_words("t").contains("Was\nd2 2 - -\n\n")
  })
}

test "stuck installations are called out even if the window has none" {
  Env.arguments += ["--since", "d3"]
  watch(stuck_feed(), () => {
    expect screen_words()
      .contains("0 installations crashed repeatedly at startup (3 in the whole feed).\n")
    expect screen_words().contains("No crashes of the new version are in this window.")
    expect screen_words("\t\t").contains("twice at startup in this window.")
  })
}

test "one report with no period stops the comparison in a window" {
  (version, more) = each(("2", " 1 report of the new version is left out."), ("1", ""))
  watch(steady_feed() + crashes(version, 1, ["Draw"], first: 0), () => {
    expect screen_words().contains("Since d4 (1 period).{more}\n")
    expect screen_words().contains("WAIT No comparison in a window: 1 report has no period.\n")
    expect screen_words("\t").contains("This waits until every report has a period.")
  })
}

test "a report whose period is empty or isn't text is a bad line" {
  line = crashes("2", 1, ["Draw"], "d4", first: 0).replace(`"d4"`, each(`""`, "4"))
  watch(steady_feed() + line, () => {
    expect is_steady_since_release(screen_words()) and screen().contains("Skipped 1 bad line")
  })
}

test "the start follows the release as the feed grows, unless it was fixed" {
  (since, line) = each(("", "Since d3 (3 periods).\n"), ("d4", "Since d4 (2 periods).\n"))
  if not since.is_empty() { Env.arguments += ["--since", since] }
  watch(steady_feed(), () => {
    expect is_steady_since_release(screen_words())
    append(usage("2", 50_000, "d3") + usage("2", 50_000, "d5"))
    expect screen_words().contains(line)
  })
}
