import random
import system { FakeDisk }
import tasks

with Fs, Disk, FileInfo = FakeDisk.new()

fn crash(id: Int) -> Text {
  `{"type":"crash","id":"ID","version":"2","install":"é","uptime":9,"stack":["f"]}`.replace(
    "ID",
    "{id}",
  )
}

fn Lines.crashes(self) -> Int {
  @ledger.newer.crashes.values().sum(tally => tally.impact().crashes)
}

fn follow(contents: Str) -> Follower {
  io.save("feed", contents)
  var follower = Follower.open("feed", Ledger.new("1", "2"))
  follower.catch_up()
  follower
}

fn Follower.after_adding(edit self, contents: Str) -> Int {
  io.open_to_write("feed").add(contents)
  @catch_up()
  @lines.crashes()
}

test "it doesn't matter where the chunks are cut" {
  text = "{crash(1)}\r\n\noops\n{crash(2)}\n"
  cut = each(0..=text.size)
  var lines = Lines.new(Ledger.new("1", "2")), splitter = Splitter.new()
  splitter.push(text.bytes[..cut], edit lines)
  splitter.try_unfinished(edit lines)
  splitter.push(text.bytes[cut..], edit lines)
  expect lines.crashes() == 2 and lines.trouble.bad_lines == 1
  expect lines.trouble.last_bad_line.starts_with("line 3: ")
}

test "a half-written line waits, and a whole one counts once without its newline" {
  var follower = follow(crash(1).trim_suffix("]}"))
  expect follower.lines.crashes() == 0 and follower.lines.trouble == Trouble { has_half_line: true }
  expect follower.after_adding("]}") == 1
  expect follower.after_adding("\n{crash(2)}\n") == 2
  expect follower.lines.trouble == Trouble {}
}

test "nothing is lost when the file is rotated" {
  var follower = follow("{crash(1)}\n")
  io.open_to_write("feed").add("{crash(2)}\n")
  io.rename("feed", "feed.1")
  follower.catch_up()
  expect follower.lines.crashes() == 2 and follower.lines.trouble.read_error is not none
  expect follower.after_adding("{crash(3)}\n") == 3 and follower.lines.trouble == Trouble {}
}

test "nothing is lost if the writer stays on the old file for a while after a rotation" {
  var follower = follow("{crash(1)}\n")
  io.rename("feed", "feed.1")
  expect follower.after_adding("") == 1
  io.open_to_write("feed.1").add("{crash(2)}\n")
  expect follower.after_adding("{crash(3)}\n") == 3 and follower.lines.trouble == Trouble {}
}

test "nothing is lost if a second writer is still on the old file when the new one is begun" {
  var follower = follow("{crash(1)}\n")
  io.rename("feed", "feed.1")
  expect follower.after_adding("{crash(2)}\n") == 2
  io.open_to_write("feed.1").add("{crash(3)}\n")
  expect follower.after_adding("") == 3 and follower.lines.trouble == Trouble {}
}

test "a half line in the old file is admitted, before the next rotation and after it" {
  var follower = follow("{crash(1)}\n")
  io.rename("feed", "feed.1")
  expect follower.after_adding("{crash(2)}\n") == 2
  io.open_to_write("feed.1").add(crash(3).trim_suffix("]}"))
  expect follower.after_adding("") == 2
    and follower.lines.trouble == Trouble { has_half_line: true }
  io.rename("feed", "feed.2")
  expect follower.after_adding("{crash(4)}\n") == 3
  expect follower.lines.trouble is Trouble { bad_lines: 1, has_half_line: false, .. }
}

test "a line that a rotation cuts short is admitted, and the new file's lines are counted from 1" {
  var follower = follow("{crash(1)}\n{crash(2).trim_suffix("]}")}")
  io.rename("feed", "feed.1")
  expect follower.after_adding("{crash(3)}\n") == 2 and follower.lines.trouble.bad_lines == 1
  expect follower.lines.trouble.last_bad_line.starts_with("line 2: ")
  expect follower.after_adding("oops\n") == 2 and follower.lines.trouble.bad_lines == 2
  expect follower.lines.trouble.last_bad_line.starts_with("line 2: ")
}

test "a file that's emptied and refilled is read from its start, even if it has grown" {
  var follower = follow("{crash(1)}\n")
  io.open_to_write("feed").resize(0)
  expect follower.after_adding("{crash(2)}\n{crash(3)}\n") == 3
  expect follower.lines.trouble == Trouble {}
}

test "a refilled file is noticed even if its reports end just as the earlier ones did" {
  frames = `"Frame",`.repeat(each(40, 4000))
  lines = [1, 2, 3].map(id => crash(id).replace("[", "[{frames}") + "\n")
  var follower = follow(lines[0])
  io.open_to_write("feed").resize(0)
  expect follower.after_adding(lines[1] + lines[2]) == 3 and follower.lines.trouble == Trouble {}
}

test "a total that's rewritten in place is noticed, however much comes after it" {
  usage = `{"type":"usage","version":"2","period":"mon","hours":20000}`
  var follower = follow("{usage}\n" + List.filled_by(1000, id => "{crash(id)}\n").join(""))
  io.open_to_write("feed").write_at(0, usage.replace("20000", "99000"))
  expect follower.after_adding("{crash(1000)}\n") == 1001
  expect follower.lines.ledger.newer.hours == 99_000 and follower.lines.trouble == Trouble {}
}

// The ids are all as long, so that a rewrite needn't change the file's size. It may come in the
// same tick of the clock as the last change, or long after, and far from either end of the file.
test "every report that the file has had is counted, wherever and whenever it's changed" (
  seed: Int,
) {
  var rng = random.new(seed), lines = List<Text>(), follower = follow("")
  blank = " ".repeat([0, 70_000][rng.below(2)])
  for written in 1..=8 {
    line = "{crash(written)}\n{blank}\n"
    if lines.is_empty() or rng.chance(0.4) {
      lines.push(line)
    } else {
      lines[rng.below(lines.size)] = line
    }

    io.open_to_write("feed").write_at(0, lines.join(""))
    for _ in 0..[1, 2, 8][rng.below(3)] {
      follower.catch_up()
      expect follower.lines.crashes() == written and follower.lines.trouble == Trouble {}
      if rng.chance(0.8) { _ = tasks.sleep(500ms) }
    }
  }
}

test "a longer copy of the file counts nothing twice" {
  var follower = follow("{crash(1)}\noops\n")
  io.save("feed", "{crash(1)}\noops\n{crash(2)}\n")
  follower.catch_up()
  expect follower.lines.crashes() == 2 and follower.lines.trouble.bad_lines == 1
}

test "a folder isn't a feed" {
  io.make_folders("feeds")
  expect Follower.open("feeds", Ledger.new("1", "2")) fails io.Error { reason: :is_folder, .. }
}

test "every report counts once, though reads fail and the writer is at work" {
  var follower = follow("")
  text = List.filled_by(6, id => "{crash(id)}\n").join("")
  simulate(
    () => tasks.all(
      () => for _ in 0..8 {
        follower.catch_up()
        _ = tasks.sleep(70ms)
      },
      () => for piece in text.bytes.chunks(50) {
        Fs.files["feed"].extend(piece)
        _ = tasks.sleep(50ms)
      },
    )
  )

  follower.catch_up()
  expect follower.lines.crashes() == 6 and follower.lines.trouble == Trouble {}
}

// The writer may add to the old file after it's renamed, as it does until it's told to reopen it.
test "every report counts once, whenever the file is rotated" {
  (renamed_at, moved_at) = each((1, 1), (2, 2), (1, 3))
  var follower = follow("")
  simulate(
    only: [],
    () => tasks.all(
      () => for _ in 0..6 {
        follower.catch_up()
        _ = tasks.sleep(50ms)
      },
      () => for id in 0..5 {
        name = if renamed_at < id <= moved_at { "feed.1" } else { "feed" }
        Fs.files[name].extend("{crash(id)}\n")
        if id == renamed_at {
          io.rename("feed", "feed.1", durable: false)
          Fs.write_file("feed", "")
        }

        _ = tasks.sleep(50ms)
      },
    ),
  )

  follower.catch_up()
  expect follower.lines.crashes() == 5 and follower.lines.trouble == Trouble {}
}

// Each file has a writer of its own, and either may be in the middle of a line at any read.
test "every report counts once, however the old file's writer and the new one's take turns" (
  seed: Int,
) {
  var rng = random.new(seed), follower = follow("")
  io.rename("feed", "feed.1")
  expect follower.after_adding("{crash(0)}\n") == 1
  var unwritten =
    [[1, 2, 3], [4, 5, 6]].map(ids => ids.map(id => "{crash(id)}\n").join("").into_bytes())
  while unwritten.any(rest => not rest.is_empty()) {
    writer = rng.below(2)
    size = min(rng.below(120), unwritten[writer].size)
    io.open_to_write(if writer == 0 { "feed.1" } else { "feed" }).add(unwritten[writer][..size])
    unwritten[writer].remove_range(0, size)
    follower.catch_up()
    if rng.chance(0.3) { _ = tasks.sleep(3s) }
  }

  expect follower.lines.crashes() == 7 and follower.lines.trouble == Trouble {}
}

// Either file may be cut, by any amount, and may grow again before it's next read.
test "a cut is admitted from the first read that can see it, and nothing else is taken for one" (
  seed: Int,
) {
  var rng = random.new(seed), follower = follow("{crash(0)}\n"), was_cut = false
  var sizes_read = Map.of_pairs([("feed", Fs.files["feed"].size)])
  for id in 1..=12 {
    name = sizes_read.keys()[rng.below(sizes_read.size)]
    file = io.open_to_write("./{name}")
    if rng.chance(0.5) { file.add("{crash(id)}\n") }
    if rng.chance(0.15) {
      file.resize([0, max(file.size() - 1, 0), file.size() / 2][rng.below(3)])
    }

    if rng.chance(0.3) { file.add("{crash(100 + id)}\n") }
    was_cut = was_cut or file.size() < sizes_read[name]
    sizes_read[name] = file.size()

    if rng.chance(0.3) {
      io.rename("feed", "feed.1")
      io.save("feed", "{crash(200 + id)}\n")
      sizes_read["feed.1"] = sizes_read["feed"]
      sizes_read["feed"] = Fs.files["feed"].size
    }

    for _ in 0..[1, 2][rng.below(2)] {
      follower.catch_up()
      expect follower.lines.trouble.was_cut == was_cut
      if rng.chance(0.3) { _ = tasks.sleep(3s) }
    }
  }
}

test "a cut is admitted, whenever it comes and whichever reads fail" {
  var follower = follow("{crash(1)}\n{crash(2)}\n")
  simulate(
    () => tasks.all(
      () => for _ in 0..4 {
        follower.catch_up()
        _ = tasks.sleep(50ms)
      },
      () => {
        Fs.files["feed"].extend("{crash(3)}\n")
        _ = tasks.sleep(50ms)
        Fs.files["feed"].clear()
        _ = tasks.sleep(50ms)
        Fs.files["feed"].extend("{crash(4)}\n")
      },
    )
  )

  follower.catch_up()
  expect follower.lines.crashes() >= 3 and follower.lines.trouble.was_cut
}

// The file is long enough that the follower pauses several times as it compares it.
test "a cut is admitted if it comes in the middle of a read" {
  pauses = each(0..6)
  var follower = follow("{crash(1)}\n{" ".repeat(70_000)}\n")
  tasks.all(
    () => follower.catch_up(),
    () => {
      for _ in 0..pauses { _ = tasks.yield_now() }
      Fs.files["feed"].clear()
    },
  )

  follower.catch_up()
  expect follower.lines.trouble == Trouble { was_cut: true }
}
