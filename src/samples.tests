// Builds ledgers for the tests. The older version is "1" and the newer is "2".
import ./ledger { Crash, Ledger, Name, Usage }

pub type Sample { pub ledger: Ledger = Ledger.new("1", "2"), reports: Size = 0 }

pub fn new() -> Sample { Sample {} }

pub fn Sample.crash(
  edit self,
  version: Str,
  install: Str,
  stack: [Text],
  uptime: Size = 600,
  period: Name? = none,
) {
  @reports += 1
  @ledger.add(:crash(Crash { id: "{@reports}", version, install, uptime, stack, period }))
}

// Crashes once on each of this many installations, which are the same ones for the same stack.
pub fn Sample.spread(edit self, version: Str, installs: Int, stack: [Text]) {
  for number in 0..installs { @crash(version, "{stack.join(" ")} {number}", stack) }
}

pub fn Sample.set_hours(edit self, older: Size, newer: Size) {
  @set_hours_in("today", "1", older)
  @set_hours_in("today", "2", newer)
}

pub fn Sample.set_hours_in(edit self, period: Str, version: Str, hours: Size) {
  @ledger.add(:usage(Usage { version, period, hours }))
}
