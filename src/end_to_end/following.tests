// What the program shows while its feed grows, changes or can't be read.
import io
import tasks
import ../main { append, screen, screen_words, watch }
import ./feeds { ample_use, crashes, usage }

with main

test "no fault is called new while the older version's reports are still being read" {
  old_crashes = crashes("1", 500, ["paint"])
  watch(
    usage("1", 50_000) + usage("2", 50_000) + crashes("2", 500, ["paint"]) + old_crashes,
    () => {
      expect screen().contains("CARRY ON") and not Stdout.out.contains("HOLD")
    },
  )
}

test "the last whole assessment stays up while the feed can't be read" {
  watch(ample_use(), () => {
    expect screen().contains("CARRY ON")
    append(crashes("2", 25, ["paint"]))
    io.rename("feed", "feed.1")
    expect screen().contains("Not up to date") and screen().contains("All (0)")
    append(crashes("1", 25, ["paint"]))
    expect screen_words().contains("known paint 25 ") and not Stdout.out.contains("HOLD")
  })
}

test "trouble with the feed is on the screen" {
  watch("oops\n" + usage("2.0", 5) + `{"ty`, () => {
    expect screen().contains("Skipped 1 bad line, last at line 1: ")
    expect screen().contains("not counted: 2.0") and screen().contains("last line is unfinished")
    io.remove("feed")
    expect screen().contains("Not up to date") and screen().contains("WAIT")
    append(usage("2", 1234))
    expect screen().contains("1,234") and not screen().contains("Not up to date")
  })
}

test "the screen says so from when the feed is cut short, but not if it's renamed" {
  is_cut = each(true, false)
  warning = "The feed was cut short. Reports may be missing."
  watch(ample_use() + crashes("2", 10, ["Paint"]), () => {
    expect screen_words().contains("new 2 100,000 10 1.0 10\n") and not screen().contains(warning)
    if is_cut { io.open_to_write("feed").resize(0) } else { io.rename("feed", "feed.1") }
    append(crashes("2", 2, ["Tick"]))
    expect screen_words().contains("new 2 100,000 12 1.2 12\n")
    expect screen().contains(warning) == is_cut

    // It stays when the file is longer than ever, and in a fault's details.
    append(crashes("2", 30, ["Run"]))
    expect screen_words().contains("new 2 100,000 42 4.2 42\n")
    expect screen_words("\r").contains(warning) == is_cut
  })
}

test "an empty feed has no data yet, and then the top line gives the age of the last" {
  watch("", () => {
    expect screen().lines()[0].contains("no data yet")
    expect screen_words()
      .replace("\n", " ")
      .contains("WAIT No comparison yet: 1 needs 10,000 more hours, and 2 needs 10,000 more hours.")

    append(usage("1", 9_999))
    text = screen_words()
    expect text.starts_with("crashwatch feed last data 1s ago\n")
    expect text.contains("1 needs 1 more hour, and 2 needs 10,000 more hours.\n")

    _ = tasks.sleep(90s)
    expect screen_words().starts_with("crashwatch feed last data 1m ago\n")
  })
}

test "identical bad lines count once, and the last of them is named" {
  watch(ample_use() + "oops\noops\nnope\noops\n", () => {
    expect screen().contains("Skipped 2 bad lines, last at line 6: ")
  })
}

test "a file that's rewritten in place has its last total for a period, even an older one" {
  (older, first, second) = (usage("1", 100_000), usage("2", 20_000), usage("2", 30_000))
  watch(older + first + second, () => {
    expect screen_words().contains("\nnew 2 30,000 ")
    io.open_to_write("feed").write_at(0, older + second + first)
    expect screen_words().contains("\nnew 2 20,000 ")
  })
}
