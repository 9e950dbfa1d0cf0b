import random
import ./samples
import ./stacks { reduce }

// A line for each fault: its site, its reach in the newer and the older version, and its precedent.
fn summary(sample: samples.Sample) -> List<Text> {
  find(sample.ledger).map(fault => {
    origin = if fault.precedent is some(found) { "was {found.older[0]}" } else { "new" }
    "{fault.stacks[0][0]} {fault.newer.reach} {fault.older.reach} {origin}"
  })
}

test "similar stacks are one fault, and an installation that has both counts once" {
  var sample = samples.new()
  sample.crash("2", "ann", ["abort", "a", "b", "c", "d", "e", "f"])
  sample.crash("2", "ann", ["a", "b", "c", "x", "y", "z"])
  sample.crash("2", "bob", ["a", "b", "c", "x", "y", "z"])
  expect summary(sample) == ["a 2 0 new"]
}

test "crashes in different functions are different faults" {
  var sample = samples.new()
  sample.spread("2", 3, ["a", "b", "c", "d", "e", "f"])
  sample.spread("2", 2, ["x", "b", "c", "d", "e", "f"])
  sample.spread("2", 1, ["y", "a", "b", "c", "d", "e"])
  expect summary(sample) == ["a 3 0 new", "x 2 0 new", "y 1 0 new"]
}

test "an old fault is recognized after a rename, and keeps its record" {
  var sample = samples.new()
  sample.spread("1", 5, ["Flush", "Paint", "Tick", "Run"])
  sample.spread("2", 4, ["Submit", "Paint", "Tick", "Run"])
  sample.spread("2", 3, ["Decode", "Load", "Tick", "Run"])
  expect summary(sample) == ["Submit 4 5 was Flush", "Decode 3 0 new"]
  expect find(sample.ledger)[0].precedent?.is_renamed == true
}

test "a fault isn't new if even its rarest stack has a precedent" {
  var sample = samples.new()
  sample.spread("1", 1, ["a", "p", "q", "d", "e", "f"])
  sample.spread("1", 1, ["other", "b", "c"])
  sample.spread("2", 9, ["a", "b", "c", "d", "e", "f"])
  sample.spread("2", 1, ["a", "b", "q", "d", "e", "f"])
  expect summary(sample) == ["a 10 1 was a"]
}

test "an old stack's installations count toward only the fault that's most like it" {
  var sample = samples.new()
  sample.spread("1", 50, ["gfx::Flush", "b", "c", "d", "e", "f"])
  sample.spread("2", 60, ["Fresh", "b", "c", "d", "e", "f"])
  sample.spread("2", 50, ["render::Flush", "b", "c", "d", "e", "f"])
  expect summary(sample) == ["Fresh 60 0 was gfx::Flush", "render::Flush 50 50 was gfx::Flush"]
}

test "a renamed fault's old rate is that of the widest function, however many stacks it had" {
  var sample = samples.new()
  sample.spread("1", 5, ["Rare", "b", "c", "d", "e", "g"])
  for number in 0..20 {
    sample.spread("1", 2, ["Flush", "b", "c", "d", "e", "caller{number}"])
  }

  sample.spread("2", 40, ["Submit", "b", "c", "d", "e", "f"])
  expect find(sample.ledger)[0].older.reach == 40
}

test "a function that was inlined adds to the old rate of the one that it's now in" {
  var sample = samples.new()
  sample.spread("1", 7, ["a", "b", "c", "d", "e", "f"])
  sample.spread("1", 9, ["helper", "a", "b", "c", "d", "e"])
  sample.spread("2", 16, ["a", "b", "c", "d", "e", "f"])
  expect summary(sample) == ["a 16 16 was a"]
}

data Report { version: Text, install: Text, frames: List<Text> }

// Some functions are in both versions, and the others can pass for renames.
fn random_reports(edit rng: random.Rng) -> List<Report> {
  List.filled_by(rng.below(30), _ => {
    version = "{rng.between(1, 2)}"
    names: List<Text> = ["a", "b", "c", "d", "e", "abort", "v{version}::m", "only{version}"]
    frames = rng.sample(names, rng.below(7))
    Report { version, install: "{rng.below(5)}", frames }
  })
}

fn faults_of(reports: [Report]) -> List<Fault> {
  var sample = samples.new()
  for report in reports { sample.crash(report.version, report.install, report.frames) }
  find(sample.ledger)
}

fn Report.stack(self) -> Stack { reduce(@frames, []) }

test "each report is in one fault, whose reach is its distinct installations" (seed: Int) {
  var rng = random.new(seed)
  reports = random_reports(edit rng)
  faults = faults_of(reports)
  newer = reports.filter(report => report.version == "2")
  for report in newer {
    expect faults.count(fault => fault.stacks.has(report.stack())) == 1
  }

  for fault in faults {
    own = newer.filter(report => fault.stacks.has(report.stack()))
    expect fault.newer.crashes == own.size
    expect fault.newer.reach == Set.of(own.map(report => report.install)).size
  }
}

test "a stack that the older version had is never new, and a new fault has no past" (seed: Int) {
  var rng = random.new(seed)
  reports = random_reports(edit rng)
  older = reports.filter(report => report.version == "1")
  faults = faults_of(reports)
  for fault in faults {
    twins = older.count(report => fault.stacks.has(report.stack()))
    expect fault.older.crashes >= twins
    if fault.precedent is none { expect twins == 0 and fault.older.crashes == 0 }
  }

  expect faults.sum(fault => fault.older.crashes) <= older.size
}

test "the order of the reports makes no difference" (seed: Int) {
  var rng = random.new(seed)
  var reports = random_reports(edit rng)
  before = faults_of(reports)
  rng.shuffle(edit reports)
  expect faults_of(reports) == before
}
