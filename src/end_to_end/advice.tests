// The advice and the figures that the program shows for the whole feed.
import ../main { append, screen, screen_words, watch }
import ./feeds { ample_use, crashes, usage }

with main

test "the advice follows the feed as it grows" {
  watch(usage("1", 50_000) + usage("2", 9_999), () => {
    expect screen().contains("No comparison yet: 2 needs 1 more hour.")
    append(usage("2", 10_000))
    expect screen().contains("CARRY ON")
    append(crashes("2", 25, ["paint"]))
    expect screen().contains("HOLD  1 widespread new fault")
  })
}

test "one more installation doesn't lift a hold" {
  installs = each(24..=27)
  feed = crashes("1", 5, ["Paint", "Tick"]) + crashes("2", installs, ["Paint", "Tick"])
  watch(ample_use() + feed, () => {
    text = screen_words()
    if installs < 26 {
      expect text.contains("CARRY ON") and text.contains("known Paint {installs} ")
    } else {
      expect text.contains("HOLD 1 old fault much worse, crashes overall much worse\n")
      expect text.contains("WORSE Paint {installs} ")
    }
  })
}

test "the details of a repeating fault give its most crashes on one installation, and its stuck" {
  feed = crashes("2", 1, ["Migrate", "Open"], first: 1, times: 5, uptime: 2)
    + crashes("2", 1, ["Migrate", "Open"], first: 2, uptime: 2)
  watch(ample_use() + feed, () => {
    list = screen_words()
    expect list.contains("All (1)") and list.contains("\nNEW Migrate 2 0.2 - 6 1 repeating\n")
    expect screen_words("\r")
      .contains("\n6 crashes on 2 installations, at most 5 on any one. 1 stuck at startup.\n")
    expect screen_words("\r").contains("\nNEW Migrate 2 0.2 - 6 1 repeating\n")
  })
}

test "a newline in a frame breaks no line of the details" {
  watch(ample_use() + crashes("2", 1, ["Paint\nTile", "Loop"]), () => {
    text = screen_words("\r")
    expect text.contains("─\nPaint?Tile\n") and text.contains("\n1. Paint?Tile < Loop\n")
  })
}

test "tens of billions of hours show whole" {
  watch(usage("1", 28_000_000_000) + usage("2", 10_000_000_000), () => {
    expect screen_words().contains("\nold 1 28,000,000,000 0 0.0 0\nnew 2 10,000,000,000 0 0.0 0\n")
  })
}
