// Counts crashes by installation, so that how far a fault reaches is kept apart from how often it
// happens.

// A crash this many seconds after the launch, or sooner, is a crash at startup.
pub const startup_seconds = 60

// One installation's crashes.
pub data Hits { crashes: Size = 0, at_startup: Size = 0 }

pub fn Hits.of_crash(uptime: Size) -> Hits {
  claim result.crashes == 1 and result.at_startup == Int(uptime <= 60)

  Hits { crashes: 1, at_startup: if uptime <= startup_seconds { 1 } else { 0 } }
}

pub type Tally { pub readonly by_install: Map<Text, Hits> = Map() }

// What a tally adds up to.
pub data Impact {
  reach: Size,  // The number of installations that crashed.
  crashes: Size,
  most_by_one: Size,  // The crashes of the installation that had the most.
  stuck: Size,        // The installations that crashed at startup more than once.
}

pub fn Tally.new() -> Tally { Tally {} }

pub fn Tally.reach(self) -> Size { @by_install.size }

pub fn Tally.has(self, install: Str) -> Bool { @by_install.has(install) }

pub spec fn Tally.crashes(self) -> Int { @by_install.values().sum(hits => hits.crashes) }

pub spec fn Tally.crashes_of(self, install: Str) -> Int { @by_install.get(install)?.crashes else 0 }

pub spec fn Tally.startup_crashes_of(self, install: Str) -> Int {
  @by_install.get(install)?.at_startup else 0
}

pub fn Tally.add(edit self, install: Str, hits: Hits) {
  // An installation counts once, however often it crashes.
  claim @reach() == (old self).reach() + if (old self).has(install) { 0 } else { 1 }
  claim every other: Text { @has(other) == ((old self).has(other) or other == install) }

  claim @crashes() == (old self).crashes() + hits.crashes
  claim every other: Text {
    added = if other == install { hits } else { Hits {} }
    @crashes_of(other) == (old self).crashes_of(other) + added.crashes
      and @startup_crashes_of(other) == (old self).startup_crashes_of(other) + added.at_startup
  }

  edit total = @by_install.get_or_insert(install, Hits {})
  total.crashes += hits.crashes
  total.at_startup += hits.at_startup
}

pub fn Tally.add_all(edit self, more: Tally) {
  claim every install: Text {
    @has(install) == ((old self).has(install) or more.has(install))
  }

  claim @crashes() == (old self).crashes() + more.crashes()
  claim every install: Text {
    @startup_crashes_of(install)
      == (old self).startup_crashes_of(install) + more.startup_crashes_of(install)
  }

  for install, hits in more.by_install { @add(install, hits) }
}

pub fn Tally.impact(self) -> Impact {
  claim result.reach == @reach() and result.crashes == @crashes()
  claim result.stuck == @by_install.keys().count(install => @startup_crashes_of(install) >= 2)

  var crashes = 0, most_by_one = 0
  for _, hits in @by_install {
    crashes += hits.crashes
    most_by_one = max(most_by_one, hits.crashes)
  }

  stuck = @by_install.count((_, hits) => hits.at_startup > 1)
  Impact { reach: @reach(), crashes, most_by_one, stuck }
}

pub spec fn without_repeats(installs: [Text]) -> [Text] {
  claim result.all_distinct(install => install)
  claim every install: Text { result.has(install) == installs.has(install) }

  last = installs.last() else return []
  earlier = without_repeats(installs[..installs.size - 1])
  if earlier.has(last) { earlier } else { earlier + [last] }
}

pub proof fn same_counts<T: Exact>(a: [T], b: [T], f: fn(T) -> Bool) {
  require a.all_distinct(item => item), b.all_distinct(item => item)
  require a.all(item => b.has(item)), b.all(item => a.has(item))
  claim a.size == b.size and a.count(f) == b.count(f)

  prove is_permutation(a, b)
}
