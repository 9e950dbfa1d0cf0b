// The command line, the demo, and how the program starts and stops. end_to_end/ has the rest.
import ./end_to_end/feeds { crashes, usage }

with main

const sample_feed: [u8] = embed "../sample/feed.jsonl"

test "the example in README.md shows what it says" {
  Env.arguments = ["watch", "feed", "--old", "128.0", "--new", "129.0"]
  watch(sample_feed.utf8_lossy(), () => {
    text = screen_words()
    expect text.contains("old 128.0 40,000 16 4.0 16\nnew 129.0 20,000 31 15.5 53\n")
    expect text.contains("HOLD 1 widespread new fault, crashes overall much worse\nSTUCK 2 ")
    expect text.contains("""
      NEW Av1::CopyPlane 21 10.5 - 21 widespread
      known Tiles::Submit 8 4.0 4.0 8
      NEW Store::Migrate 2 1.0 - 24 2 repeating
      """)
  })
}

test "the options set the use that's needed, and more generic frames" {
  Env.arguments += ["--min-hours", "5", "--skip", "Die*"]
  feed = usage("1", 5)
    + usage("2", 5)
    + crashes("1", 25, ["paint"])
    + crashes("2", 25, ["DieNow", "Die", "paint"])
  watch(feed, () => { expect screen().contains("CARRY ON") })
}

test "the demo plays by itself" {
  Env.arguments = ["demo"]
  watch("", () => {
    expect screen().contains("WAIT")
    _ = tasks.sleep(25s)
    expect screen().contains("HOLD")
  })
}

test "the window and the trend work in the demo" {
  Env.arguments = ["demo"]
  watch("", () => {
    expect screen_words().contains("Since 00:00 (") and not screen_words().contains("left out")
    expect screen_words("]".repeat(2)).contains("Since 00:20 (")
    expect screen_words("[").contains("Since 00:10 (")
    expect screen_words("t").contains("Period Installs Rate Was\n03:10 ")
    expect screen_words("g").contains("\n00:10 to 01:00 ")
    expect not screen_words("w").contains("Since")
  })
}

test "Ctrl-C isn't a success" {
  run_as_written()
  append("")
  Stdin.after(1s, "\x03")
  expect main() == 130
}

test "the terminal is put back after SIGTERM" {
  run_as_written()  // If the signal were lost, the program would rightly keep running.
  append("")
  Signals.after(1s, :term)
  _ = main()
  expect Terminal.mode is :normal and Signals.exit_signal == :term
}

test "it says so if there's no terminal" {
  append("")
  Terminal.attached = false
  expect main() == 1 and Log.lines.any(line => line.contains("can't use the terminal"))
}

test "it says so if there's no feed" {
  expect main() == 1 and Log.lines.any(line => line.contains("can't read"))
}

test "a version can't be compared with itself, or on no use" {
  Env.arguments = each(
    ["watch", "f", "--old", "1", "--new", "1"],
    ["watch", "f", "--old=1", "--new=2", "--min-hours=0"],
  )
  expect main() == 2
}
