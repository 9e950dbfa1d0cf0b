fn tally_of(installs: [Str]) -> Tally {
  var tally = Tally.new()
  for install in installs { tally.add(install, Hits { crashes: 1 }) }
  tally
}

test "an installation counts once, however often it crashes" {
  expect tally_of(["a", "a", "b", "a"]).impact()
    is Impact { reach: 2, crashes: 4, most_by_one: 3, .. }
}

test "an installation that is in two tallies counts once in their sum" {
  var tally = tally_of(["a", "b"])
  tally.add_all(tally_of(["b", "c"]))
  expect tally.impact() is Impact { reach: 3, crashes: 4, most_by_one: 2, .. }
}

test "an installation is stuck after its second crash in the first minute" {
  var tally = Tally.new()
  for (install, uptime) in [("a", 60), ("b", 0), ("b", 61), ("c", 1)] {
    tally.add(install, Hits.of_crash(uptime))
  }

  expect tally.impact().stuck == 0
  tally.add("a", Hits.of_crash(60))
  expect tally.impact().stuck == 1
}
