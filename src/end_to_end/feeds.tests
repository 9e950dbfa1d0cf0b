// Writes the lines of a feed. The older version is "1" and the newer is "2".
import json
import ../ledger { Crash, Entry, Name, Usage }

pub fn usage(version: Str, hours: Size, period: Str = "mon") -> Text {
  json.encode(Entry.usage(Usage { version, period, hours })) + "\n"
}

// Each of this many installations crashes `times` times. They're numbered from `first`, and are the
// same ones for the same stack.
pub fn crashes(
  version: Str,
  installs: Int,
  stack: [Text],
  period: Name? = none,
  first: Int = 1,
  times: Int = 1,
  uptime: Size = 900,
) -> Text {
  var lines = ""
  for number in first..first + installs {
    install = "{stack.join(" ")} {number}"
    for time in 0..times {
      id = "{install} {period else "none"} {time}"
      crash = Crash { id, version, install, uptime, stack, period }
      lines.add(json.encode(Entry.crash(crash)) + "\n")
    }
  }

  lines
}

pub fn ample_use() -> Text { usage("1", 100_000) + usage("2", 100_000) }

// An unchanged fault, with four days of the old version beside one of the new.
pub fn steady_feed() -> Text {
  days: List<Text> = ["d1", "d2", "d3", "d4"]
  days.map(day => usage("1", 100_000, day) + crashes("1", 100, ["Draw"], day)).join("")
    + usage("2", 50_000, "d4")
    + crashes("2", 50, ["Draw"], "d4")
}

// A new fault that has stopped.
pub fn fading_feed() -> Text {
  ["d1", "d2", "d3"].map(day => usage("1", 100_000, day) + usage("2", 100_000, day)).join("")
    + crashes("1", 25, ["Draw"], "d3")
    + crashes("2", 25, ["Draw"], "d3")
    + crashes("2", 60, ["Av1"], "d1")
    + crashes("2", 30, ["Av1"], "d2", first: 41)
}
