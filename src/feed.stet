// Follows a file that another program is writing, and puts its lines in a ledger.
import fnv
import io
import system { Stat }
import tasks
import xxh { Xxh64 }
import ./ledger { Ledger }

// A second change this soon after the first may leave a file's time as it was.
const coarsest_file_time = 2s

// What the screen has to admit about the data.
pub data Trouble {
  bad_lines: Size = 0,
  last_bad_line: Text = "",  // Its number, and what's wrong with it.
  has_half_line: Bool = false,
  read_error: Text? = none,
}

// Splits bytes into lines, however they were cut into chunks.
pub type Lines {
  pub readonly ledger: Ledger,
  pub readonly trouble: Trouble = Trouble {},
  pub readonly bytes_read: Size = 0,
  unfinished: List<u8> = [],
  line_number: Size = 0,
  bad_line_hashes: Set<u64> = Set(),  // A file may be read again, and its bad lines count once.
}

pub fn Lines.new(take ledger: Ledger) -> Lines { Lines { ledger } }

pub fn Lines.push(edit self, chunk: [u8]) {
  @bytes_read += chunk.size
  for at, piece in chunk.split('\n').list() {
    if at > 0 { @end_line() }
    @unfinished.extend(piece)
  }
}

fn Lines.end_line(edit self) {
  line = replace(edit @unfinished, [])
  @line_number += 1
  @ledger.add_line(line) catch bad {
    @bad_line_hashes.add(fnv.hash_64(line))
    @trouble.bad_lines = @bad_line_hashes.size
    @trouble.last_bad_line = "line {@line_number}: {bad.reason}"
  }
}

// A file's last line may never get its newline, so it counts as soon as it's whole. If it can't be
// read, it may be half written, and is judged when it ends.
fn Lines.try_unfinished(edit self) {
  @trouble.has_half_line = false
  @ledger.add_line(@unfinished) catch _ { @trouble.has_half_line = true }
}

fn Lines.start_again(edit self) {
  if not @unfinished.is_empty() { @end_line() }
  @line_number = 0
}

pub type Follower {
  pub readonly lines: Lines,
  path: Path,
  file: io.File,
  at: Size = 0,
  hash: Xxh64 = Xxh64.new(),  // Of the bytes before `at`.
  look: Look? = none,
}

// What the file's size and time have been since when, and whether it's been read so long after that
// that any further change will show in them.
data Look { stat: Stat, since: MonotonicTime, is_settled: Bool = false }

pub fn Follower.open(path: Path, take ledger: Ledger) -> Follower {
  file = io.open(path)
  kind = file.stat().kind
  if kind is not :file {
    fail file.error(if kind is :folder { :is_folder } else { :not_file })
  }

  Follower { lines: Lines.new(ledger), path, file }
}

// Reads all that has been written since the last call. A failure is kept as trouble until a later
// call succeeds.
pub fn Follower.catch_up(edit self) {
  @lines.trouble.read_error = none
  @read_files() catch e { @lines.trouble.read_error = "{e}" }
}

// When a log is rotated, its writer may go on adding to the old file until it begins the new one.
// So the old file is only left after a read that began once the new one had something in it.
fn Follower.read_files(edit self) {
  found = io.stat(@path)
  @read_to_end()
  named = found else fail io.error(@path, :missing)
  is_empty = named.kind is :file and named.size == 0
  if not is_empty and not named.is_same_file(@file.stat()) {
    @file = io.open(@path)
    @start_again()
    @read_to_end()
  }
}

fn Follower.read_to_end(edit self) {
  (stat, now) = (@file.stat(), Clock.monotonic())
  look = if @look is some(last) and last.stat == stat { last } else { Look { stat, since: now } }
  if look.is_settled { return }
  if @was_rewritten() { @start_again() }

  var chunk = List<u8>()
  while @file.read_more(@at, edit chunk) {
    @lines.push(chunk)
    @at += chunk.size
    @hash.add(chunk)
    chunk.clear()
    if not tasks.yield_now() { return }
  }

  @lines.try_unfinished()
  @look = Look { ..look, is_settled: now - look.since >= coarsest_file_time }
}

// Everything that was read is compared, since a total at the top can change and leave the rest.
fn Follower.was_rewritten(self) -> Bool {
  var hash = Xxh64.new(), at = 0, chunk = List<u8>()
  while at < @at and @file.read_more(at, edit chunk) {
    hash.add(chunk.first_items(@at - at))
    at += chunk.size
    chunk.clear()
    if not tasks.yield_now() { return false }
  }

  hash.digest() != @hash.digest()
}

// What was read stays in the ledger, which ignores any line that it has had before.
fn Follower.start_again(edit self) {
  @lines.start_again()
  @at = 0
  @hash = Xxh64.new()
}
