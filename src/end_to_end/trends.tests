// A fault's trend, as the program shows it.
import ../ledger { Name }
import ../main { append, screen, screen_words, watch }
import ./feeds { crashes, fading_feed, steady_feed, usage }

with main

// The old version is steady, and the new has as many crashes as the period's number.
fn growing_period(number: Int) -> Text {
  period: Name = "p{number.zero_pad(2)}"
  first = number * 100 + 1
  usage("1", 100_000, period)
    + crashes("1", 10, ["Draw"], period, first)
    + usage("2", 10_000, period)
    + crashes("2", number, ["Draw"], period, first)
}

fn growing_feed() -> Text { List.filled_by(14, at => growing_period(at + 1)).join("") }

// Whether these are the trend's first title and all of its rows.
fn has_trend(text: Str, title: Str, rows: [Str]) -> Bool {
  text.contains("\n{title} Installs Rate Was\n{rows.join("\n")}\n\n")
}

test "a trend has the periods of the window or of the whole feed, latest first" {
  watch(steady_feed(), () => {
    expect screen_words("t").contains("Draw\nPeriod Installs Rate Was\nd4 50 10.0 10.0\n\n")
    expect screen_words("w")
      .contains("Was\nd4 50 10.0 10.0\nd3 0 - 10.0\nd2 0 - 10.0\nd1 0 - 10.0\n\n")
  })
}

test "a new fault's trend shows that it has stopped, and has no old rates" {
  watch(fading_feed(), () => {
    expect screen_words("t").contains("Was\nd3 0 0.0 -\nd2 30 3.0 -\nd1 60 6.0 -\n\n")
  })
}

test "g puts 6 periods in a row of the trend, then 24, and then 1 again" {
  watch(growing_feed(), () => {
    expect has_trend(screen_words("tg"), "By 6 periods", [
      "p13 to p14 27 13.5 1.0",
      "p07 to p12 57 9.5 1.0",
      "p01 to p06 21 3.5 1.0",
    ])
    expect has_trend(screen_words("g"), "By 24 periods", ["p01 to p14 105 7.5 1.0"])

    // The 14 rows take two screens.
    both = screen_words("g") + screen_words("\x1b[F")
    expect both.contains("\nPeriod Installs Rate Was\np14 14 14.0 1.0 ")
    for number in 1..=14 {
      expect both.contains("\np{number.zero_pad(2)} {number} {number}.0 1.0 ")
    }
  })
}

test "rows are cut from the window's first period" {
  watch(growing_feed(), () => {
    expect has_trend(screen_words("tg]"), "By 6 periods", [
      "p14 14 14.0 1.0",
      "p08 to p13 63 10.5 1.0",
      "p02 to p07 27 4.5 1.0",
    ])
  })
}

test "g does nothing before the trend is open" {
  watch(growing_feed(), () => {
    expect screen_words("gt").contains("\nPeriod Installs Rate Was\np14 14 14.0 1.0 ")
  })
}

test "a new period joins the latest row, and leaves the others alone" {
  watch(growing_feed(), () => {
    expect screen_words("tg").contains("\np13 to p14 27 ")
    append(growing_period(15))
    expect has_trend(screen_words(), "By 6 periods", [
      "p13 to p15 42 14.0 1.0",
      "p07 to p12 57 9.5 1.0",
      "p01 to p06 21 3.5 1.0",
    ])
  })
}

test "a row's rates come from its totals, and need hours in only one of its periods" {
  var feed = usage("2", 1_000, "p07") + crashes("2", 5, ["Draw"], "p07")
  feed += usage("2", 19_000, "p08") + crashes("2", 19, ["Draw"], "p08", first: 6)
  for number in 1..=9 {
    period: Name = "p0{number}"
    feed += usage("1", 100_000, period)
    feed += crashes("1", 10, ["Draw"], period, first: number * 10)
  }

  watch(feed, () => {
    latest = "p07 to p09 24 12.0 1.0"
    expect has_trend(screen_words("tg"), "By 6 periods", [latest])
    expect has_trend(screen_words("w"), "By 6 periods", [latest, "p01 to p06 0 - 1.0"])
  })
}

test "a new fault on another list has the same rows, with no old rates" {
  watch(growing_feed() + crashes("2", 12, ["Av1"], "p08"), () => {
    expect screen_words("tg").contains("\nDraw\nBy 6 periods ")
    expect screen_words("\x1b").contains("\nNEW Av1 12 ")
    text = screen_words("\t\x1b[Bt")
    expect text.contains("\nAv1\nBy 6 periods ")
    expect has_trend(text, "By 6 periods", [
      "p13 to p14 0 0.0 -",
      "p07 to p12 12 2.0 -",
      "p01 to p06 0 0.0 -",
    ])
  })
}

test "rows have no rates before there's enough use" {
  Env.arguments += ["--min-hours", "200000"]
  watch(growing_feed(), () => {
    text = screen_words("tg")
    expect text.contains("WAIT")
    expect has_trend(text, "By 6 periods", [
      "p13 to p14 27 - -", "p07 to p12 57 - -", "p01 to p06 21 - -",
    ])
  })
}

test "a crash whose period is null has none, and a usage line's is a bad line" {
  line = crashes("2", 1, ["Draw"], "p01", first: 0).replace(`"p01"`, "null")
  watch(growing_feed() + line, () => {
    expect not screen().contains("bad line")
    expect screen_words().contains("WAIT No comparison in a window: 1 report has no period.\n")
    for key in ["t", "g"] {
      expect screen_words(key).contains("\nDraw\n1 report has no period.\n\n")
    }

    expect screen_words("w").contains("\nnew 2 140,000 106 7.6 106\n")
    append(usage("2", 5).replace(`"mon"`, "null"))
    expect screen().contains("Skipped 1 bad line")
  })
}

test "installations that crash in every period count once in each row, in both versions" {
  var feed = ""
  for number in 1..=8 {
    period: Name = "p{number}"
    feed += usage("1", 10_000, period) + crashes("1", 6, ["Draw"], period)
    feed += usage("2", 10_000, period) + crashes("2", 3, ["Draw"], period)
  }

  watch(feed, () => {
    expect has_trend(screen_words("tg"), "By 6 periods", [
      "p7 to p8 3 1.5 3.0", "p1 to p6 3 0.5 1.0",
    ])

    // A row that has the whole window agrees with the list.
    expect has_trend(screen_words("g"), "By 24 periods", ["p1 to p8 3 0.4 0.8"])
    expect screen_words("\x1b").contains("known Draw 3 0.4 0.8 24 ")
  })
}
