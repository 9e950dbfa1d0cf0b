// Adds up a version's crashes by several stacks.
import ./ledger { Version }
import ./stacks { Stack }
import ./tally { Impact, Tally, same_counts, without_repeats }

// Those of the stacks that crashed in this function.
pub spec fn at_site(stacks: [Stack], site: Str) -> [Stack] {
  stacks.filter(stack => stack[0] == site)
}

// The installations that crashed by any of these stacks, each of them once.
pub spec fn installs_hit(version: Version, stacks: [Stack]) -> [Text] {
  claim result.all_distinct(install => install)
  claim every install: Text {
    result.has(install) == any stack in stacks { version.tally(stack).has(install) }
  }

  without_repeats(stacks.flat_map(stack => version.tally(stack).by_install.keys()))
}

pub spec fn crashes_by(version: Version, stacks: [Stack]) -> Int {
  stacks.sum(stack => version.tally(stack).crashes())
}

pub spec fn startup_crashes_by(version: Version, stacks: [Stack], install: Str) -> Int {
  stacks.sum(stack => version.tally(stack).startup_crashes_of(install))
}

pub spec fn is_impact_of(impact: Impact, version: Version, stacks: [Stack]) -> Bool {
  opaque
  installs = installs_hit(version, stacks)
  impact.reach == installs.size
    and impact.crashes == crashes_by(version, stacks)
    and impact.stuck == installs.count(install => startup_crashes_by(version, stacks, install) >= 2)
}

// The version has to have each of these stacks.
pub fn impact_of(version: Version, stacks: [Stack]) -> Impact {
  claim is_impact_of(result, version, stacks)

  total = combine(version, stacks)
  proof same_counts(
    total.by_install.keys(),
    installs_hit(version, stacks),
    install => startup_crashes_by(version, stacks, install) >= 2,
  )
  total.impact()
}

fn combine(version: Version, stacks: [Stack]) -> Tally {
  // An installation that crashed by several of the stacks is in the result once.
  claim every install: Text {
    result.has(install) == any stack in stacks { version.tally(stack).has(install) }
  }

  claim result.crashes() == crashes_by(version, stacks)
  claim every install: Text {
    result.startup_crashes_of(install) == startup_crashes_by(version, stacks, install)
  }

  var total = Tally.new()
  for stack in stacks { total.add_all(version.crashes[stack]) }
  total
}

pub proof fn all_stacks_have_every_report(version: Version) {
  claim crashes_by(version, version.crashes.keys()) == version.reports()
}

pub proof fn more_stacks_hit_no_fewer(version: Version, some_stacks: [Stack], more: [Stack]) {
  require every stack in some_stacks { more.has(stack) or not version.crashes.has(stack) }
  claim installs_hit(version, some_stacks).size <= installs_hit(version, more).size

  pigeonhole(installs_hit(version, some_stacks), install => install, installs_hit(version, more))
}

pub proof fn a_stuck_installation_is_counted(
  impact: Impact,
  version: Version,
  stacks: [Stack],
  install: Text,
) {
  require is_impact_of(impact, version, stacks), startup_crashes_by(version, stacks, install) >= 2
  claim 1 <= impact.stuck <= impact.reach

  prove installs_hit(version, stacks).has(install)
}
