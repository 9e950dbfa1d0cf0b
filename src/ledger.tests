const crash =
  `{"type":"crash","id":"r1","version":"2","install":"a","uptime":90,"stack":["abort","f"]}`

fn usage(version: Str, period: Str, hours: Int) -> Text {
  json.object()
    .put("type", "usage")
    .put("version", version)
    .put("period", period)
    .put("hours", hours)
    .finish()
}

// `value` is written as JSON.
fn crash_in(value: Str) -> Text { crash.replace(`"uptime"`, `"period":` + value + `,"uptime"`) }

fn ledger_of(lines: [Str]) -> Ledger {
  var ledger = Ledger.new("1", "2")
  for line in lines { ledger.add_line(line) }
  ledger
}

test "a crash is filed under its version and its reduced stack" {
  ledger = ledger_of([crash, "", " \r", crash.replace("r1", "r2").replace("abort", "raise")])
  expect ledger.older.crashes.is_empty() and ledger.newer.crashes.keys() == [["f"]]
  expect ledger.newer.crashes.value_at(0).impact() is tally.Impact { reach: 1, crashes: 2, .. }
}

test "a report that's sent twice counts once" {
  expect ledger_of([crash, crash]).newer.crashes.value_at(0).impact().crashes == 1
}

test "a crash is also filed under its period, if it has one" {
  timeline = ledger_of([crash_in(`"mon"`), crash.replace("r1", "r2")]).newer.timeline
  expect timeline.sightings.values() == [[Sighting { period: "mon", install: "a", uptime: 90 }]]
  expect timeline.crash_periods.keys() == ["mon"] and timeline.undated == 1
}

test "a crash whose period is null has none" {
  expect ledger_of([crash_in("null")]) == ledger_of([crash])
}

test "a report that's sent again keeps the period that it first had, or none" {
  first = each(Text(crash), crash_in(`"mon"`))
  expect ledger_of([first, crash_in(`"tue"`), crash]) == ledger_of([first])
}

test "periods add up, and a later total for a period replaces the earlier one" {
  ledger = ledger_of([
    usage("1", "mon", 70),
    usage("2", "mon", 5),
    usage("1", "tue", 20),
    usage("1", "mon", 30),
  ])
  expect ledger.older.hours == 50 and ledger.newer.hours == 5
}

test "other versions are named, and not counted" {
  ledger = ledger_of([usage("3", "mon", 9), crash.replace(`"2"`, `"2.0"`)])
  expect ledger.other_versions.keys() == ["3", "2.0"]
  expect ledger.newer.hours == 0 and ledger.newer.crashes.is_empty()
}

test "a bad line is refused and changes nothing" {
  var ledger = ledger_of([usage("2", "mon", Size.largest())])
  before = copy ledger
  lines: List<Text> = [
    "not json",
    `{"type":"ping"}`,
    crash.replace(`"a"`, `""`),
    crash.replace("90", "-1"),
    crash.replace(`"uptime":90,`, ""),
    crash_in(`""`),
    crash_in("4"),
    crash_in(`["mon"]`),
    usage("1", "mon", 1).replace(`"mon"`, "null"),
    usage("2", "mon", -1),
    usage("2", "tue", 1),
  ]
  for line in lines { expect ledger.add_line(line) fails BadLine { .. } }
  expect ledger == before
}

test "no line causes a panic" (line: List<u8>, entry: Entry) {
  var ledger = Ledger.new("1", "2")
  ledger.add_line(line) catch _ {}
  ledger.add_line(json.encode(entry))
}
