// Follows a file that another program is writing, and puts its lines in a ledger.
import fnv
import io
import system { Stat }
import tasks
import xxh { Xxh64 }
import ./ledger { Ledger }

// A second change this soon after the first may leave a file's time as it was.
const coarsest_file_time = 2s

// What the screen has to admit about the data.
pub data Trouble {
  bad_lines: Size = 0,
  last_bad_line: Text = "",  // Its number, and what's wrong with it.
  has_half_line: Bool = false,
  was_cut: Bool = false,  // Whatever was added just before the cut is lost, so this stays set.
  read_error: Text? = none,
}

// What has been made of the lines so far, whichever file they were in.
pub type Lines {
  pub readonly ledger: Ledger,
  pub readonly trouble: Trouble = Trouble {},
  pub readonly bytes_read: Size = 0,
  bad_line_hashes: Set<u64> = Set(),  // A file may be read again, and its bad lines count once.
}

pub fn Lines.new(take ledger: Ledger) -> Lines { Lines { ledger } }

fn Lines.add(edit self, line: [u8], number: Size) {
  @ledger.add_line(line) catch bad {
    @bad_line_hashes.add(fnv.hash_64(line))
    @trouble.bad_lines = @bad_line_hashes.size
    @trouble.last_bad_line = "line {number}: {bad.reason}"
  }
}

// Splits one file's bytes into lines, however they were cut into chunks.
pub type Splitter { unfinished: List<u8> = [], line_number: Size = 0, has_half_line: Bool = false }

pub fn Splitter.new() -> Splitter { Splitter {} }

pub fn Splitter.push(edit self, chunk: [u8], edit lines: Lines) {
  lines.bytes_read += chunk.size
  for at, piece in chunk.split('\n').list() {
    if at > 0 { @end_line(edit lines) }
    @unfinished.extend(piece)
  }
}

fn Splitter.end_line(edit self, edit lines: Lines) {
  @line_number += 1
  @has_half_line = false
  lines.add(replace(edit @unfinished, []), @line_number)
}

// A file's last line may never get its newline, so it counts as soon as it's whole. If it can't be
// read, it may be half written, and is judged when it ends.
fn Splitter.try_unfinished(edit self, edit lines: Lines) {
  @has_half_line = false
  lines.ledger.add_line(@unfinished) catch _ { @has_half_line = true }
}

// Judges the last line now, since the rest of it isn't expected.
fn Splitter.cut_off(edit self, edit lines: Lines) {
  if not @unfinished.is_empty() { @end_line(edit lines) }
}

// An open file, and how far it has been read.
type Reading {
  file: io.File,
  splitter: Splitter = Splitter {},
  at: Size = 0,
  hash: Xxh64 = Xxh64.new(),  // Of the bytes before `at`.
  look: Look? = none,
}

// The file's size and time, and when they were first seen. Once it has been read long enough after
// that, it's settled: any further change will show in them.
data Look { stat: Stat, since: MonotonicTime, is_settled: Bool = false }

fn Reading.open(path: Path) -> Reading {
  file = io.open(path)
  kind = file.stat().kind
  if kind is not :file {
    fail file.error(if kind is :folder { :is_folder } else { :not_file })
  }

  Reading { file }
}

fn Reading.read_to_end(edit self, edit lines: Lines) {
  (stat, now) = (@file.stat(), Clock.monotonic())
  look = if @look is some(last) and last.stat == stat { last } else { Look { stat, since: now } }
  if look.is_settled { return }
  if stat.size < @at { lines.trouble.was_cut = true }
  if @was_rewritten(edit lines.trouble) { @start_again(edit lines) }

  var chunk = List<u8>()
  while @file.read_more(@at, edit chunk) {
    @splitter.push(chunk, edit lines)
    @at += chunk.size
    @hash.add(chunk)
    chunk.clear()
    if not tasks.yield_now() { return }
  }

  @splitter.try_unfinished(edit lines)
  @look = Look { ..look, is_settled: now - look.since >= coarsest_file_time }
}

// Everything that was read is compared, since a total at the top can change and leave the rest.
fn Reading.was_rewritten(self, edit trouble: Trouble) -> Bool {
  var hash = Xxh64.new(), at = 0, chunk = List<u8>()
  while at < @at and @file.read_more(at, edit chunk) {
    hash.add(chunk.first_items(@at - at))
    at += chunk.size
    chunk.clear()
    if not tasks.yield_now() { return false }
  }

  // It may have been cut since its size was taken.
  if at < @at { trouble.was_cut = true }
  hash.digest() != @hash.digest()
}

// What was read stays in the ledger, which ignores any report that it has had before.
fn Reading.start_again(edit self, edit lines: Lines) {
  @splitter.cut_off(edit lines)
  @splitter = Splitter {}
  @at = 0
  @hash = Xxh64.new()
}

pub type Follower {
  pub readonly lines: Lines,
  path: Path,
  current: Reading,
  rotated: Reading? = none,  // The file before that, which a writer may not have left yet.
}

pub fn Follower.open(path: Path, take ledger: Ledger) -> Follower {
  Follower { lines: Lines.new(ledger), path, current: Reading.open(path) }
}

// Reads all that has been written since the last call. A failure is kept as trouble until a later
// call succeeds.
pub fn Follower.catch_up(edit self) {
  @lines.trouble.read_error = none
  @read_files() catch e { @lines.trouble.read_error = "{e}" }
  @lines.trouble.has_half_line =
    @current.splitter.has_half_line or @rotated?.splitter.has_half_line == true
}

// When a log is rotated, its writer may be in the middle of a line until it begins the new file. So
// the old one's last line is only cut off after a read that began once the new one had something.
fn Follower.read_files(edit self) {
  found = io.stat(@path)
  if edit @rotated is some(rotated) { rotated.read_to_end(edit @lines) }
  @current.read_to_end(edit @lines)
  named = found else fail io.error(@path, :missing)
  is_empty = named.kind is :file and named.size == 0
  if not is_empty and not named.is_same_file(@current.file.stat()) {
    @move_to(Reading.open(@path))
    @current.read_to_end(edit @lines)
  }
}

fn Follower.move_to(edit self, take next: Reading) {
  if edit @rotated is some(oldest) { oldest.splitter.cut_off(edit @lines) }
  @current.splitter.cut_off(edit @lines)
  @rotated = replace(edit @current, next)
}
