// Reduces a report's call stack to the few frames that say where the fault is.
part proofs/stacks

import ./frames/debugger { Call, call_in }
import ./frames/function_names { function_name }
import ./frames/paths { FilePath, begins_with_folder }
import ./frames/symbols { Symbol, cut_at_mark, named, split_library, symbol_in }

pub const max_depth = 6

// The innermost functions that aren't generic, starting with the one that crashed.
pub type Stack = List<Text> where 1 <= it.size <= max_depth

// Stands for a stack that had nothing but generic frames, so that its crash is still counted.
const no_frames = "(no usable frames)"

// Functions that report a crash, or that are on the stack whatever the fault is. A final `*`
// matches any ending.
const generic_frames: List<Text> = [
  // Frames that have no symbol.
  "", "??", "<unknown>", "0x*", "@0x*",
  // Aborting and throwing.
  "abort", "raise", "pthread_kill", "__pthread_kill*", "__GI_*", "__assert*", "_sigtramp",
  "__restore_rt", "__cxa_*", "std::terminate", "__stack_chk_fail", "RaiseException",
  "_CxxThrowException", "KiUserExceptionDispatcher", "core::panicking::*", "std::panicking::*",
  "rust_panic*", "rust_begin_unwind", "MOZ_Crash*", "mozalloc_*", "base::ImmediateCrash",
  "logging::*",
  // Memory and strings, which fail because of what their caller gave them.
  "malloc", "calloc", "realloc", "free", "operator new*", "operator delete*", "memcpy", "memmove",
  "memset", "memcmp", "strlen", "strcmp", "__mem*", "__str*",
  // The start of a process or a thread.
  "main", "_start", "__libc_start*", "start_thread", "clone", "clone3", "BaseThreadInitThunk",
  "RtlUserThreadStart",
]

// `skipped` has the user's own generic frames, written like those above.
pub fn reduce(frames: [Text], skipped: [Text]) -> Stack {
  spec usable = usable_names(frames, skipped)
  claim result == if usable.size == 0 { [no_frames] } else { usable[..min(usable.size, 6)] }

  var kept = List<Text>()
  for at, frame in frames {
    invariant kept == usable_names(frames[..at], skipped) and kept.size <= max_depth

    proof later_frames_come_after(frames, at, skipped)
    if kept.size == max_depth { break }

    // A function is kept once, so that it doesn't matter how deep a recursion went.
    if usable_name(frame, skipped) is some(name) { kept.push_unique(name) }
  }

  if kept.is_empty() { kept.push(no_frames) }
  kept
}

fn usable_name(frame: Str, skipped: [Text]) -> Str? {
  claim (result is not none) == is_usable(frame, skipped)
  claim if result is some(name) { name == name_in(frame) }

  call = call_in(frame)
  symbol = symbol_in(call.text)
  if is_skipped(symbol, skipped) { return none }
  if skipped.is_empty() { return symbol.name }  // Only the user's patterns see a library.
  if call.from is some(path) and is_skipped(symbol.in_library(path), skipped) { return none }
  symbol.name
}

// The names of the frames that aren't skipped, in order, each where it first appears.
spec fn usable_names(frames: [Text], skipped: [Text]) -> [Text] {
  last = frames.last() else return []
  earlier = usable_names(frames[..frames.size - 1], skipped)
  if is_usable(last, skipped) and not earlier.has(name_in(last)) {
    earlier + [name_in(last)]
  } else {
    earlier
  }
}

spec fn name_in(frame: Str) -> Text { symbol_in(call_in(frame).text).name }

spec fn is_usable(frame: Str, skipped: [Text]) -> Bool {
  opaque
  call = call_in(frame)
  symbol = symbol_in(call.text)
  is_kept(symbol, skipped)
    and if call.from is some(path) { is_kept(symbol.in_library(path), skipped) } else { true }
}

spec fn is_kept(symbol: Symbol, skipped: [Text]) -> Bool {
  name = symbol.name
  with_library = if symbol.library is some(library) { library + "!" + name } else { name }
  not is_named_by(name, generic_frames)
    and not is_named_by(name, skipped)
    and not is_named_by(with_library, skipped)
    and (symbol.folder == ""
      or not is_named_by(symbol.folder + with_library, skipped.filter(begins_with_folder)))
    and not (symbol.bare_library is some(FilePath { folder, file })
      and (skipped.has(file + "!*") or skipped.has(folder + file + "!*")))
}

spec fn is_named_by(name: [u8], patterns: [Text]) -> Bool {
  any pattern in patterns {
    if pattern.ends_with("*") {
      pattern.bytes[..pattern.size - 1].is_prefix_of(name)
    } else {
      pattern.bytes == name
    }
  }
}

// Whether `frame` is `library!function`.
spec fn has_library(frame: Str, library: Str, function: Str) -> Bool {
  frame == library + "!" + function
    and library != ""
    and not library.starts_with(" ")
    and not library.ends_with(" ")
    and library != "operator"
    and not library.ends_with(" operator")
    and every c in library.bytes {
      c is 'a'..='z' | 'A'..='Z' | '0'..='9' | '.' | '_' | '-' | '+' | ' '
    }
}

pub proof fn a_generic_frame_is_skipped_in_any_library(
  frames: [Text],
  at: Size,
  library: Str,
  function: Str,
  skipped: [Text],
) {
  require at < frames.size, has_library(call_in(frames[at]).text.trim_start(), library, function)
  require is_named_by(function_name(function), generic_frames)
    or is_named_by(function_name(function), skipped)
  claim reduce(frames, skipped) == reduce(frames.without(at), skipped)

  the_library_is_split_off(call_in(frames[at]).text, library, function)
  an_unusable_frame_is_left_out(frames, at, skipped)
}

pub proof fn a_library_changes_nothing_unless_it_is_skipped(
  plain: [Text],
  written: [Text],
  at: Size,
  library: Str,
  skipped: [Text],
) {
  require at < plain.size == written.size,
    every other in 0..plain.size { other == at or written[other] == plain[other] }
  require has_library(call_in(written[at]).text, library, call_in(plain[at]).text),
    call_in(written[at]).from == call_in(plain[at]).from,
    split_library(call_in(plain[at]).text) is none
  require not is_named_by(library + "!" + name_in(plain[at]), skipped)
  claim reduce(written, skipped) == reduce(plain, skipped)

  the_library_is_split_off(call_in(written[at]).text, library, call_in(plain[at]).text)
  frames_that_read_alike(written, plain, skipped)
}

// Only the user's patterns see the library, or `mozalloc_*` would skip all of `mozalloc_hooks.dll`.
// Only those that give a folder see the folder, or `C*` would skip all that's on the drive `C:\`.
fn is_skipped(symbol: Symbol, skipped: [Text]) -> Bool {
  claim result == not is_kept(symbol, skipped)

  name = symbol.name
  if matches_any(name, generic_frames) { return true }
  if skipped.is_empty() { return false }
  with_library = if symbol.library is some(library) { "{library}!{name}" } else { Text(name) }
  matches_any(name, skipped)
    or matches_any(with_library, skipped)
    or (symbol.folder != ""
      and matches_any(symbol.folder + with_library, skipped.filter(begins_with_folder)))
    or (symbol.bare_library is some(FilePath { folder, file })
      and (skipped.has("{file}!*") or skipped.has("{folder}{file}!*")))
}

fn matches_any(name: Str, patterns: [Text]) -> Bool {
  claim result == is_named_by(name, patterns)

  patterns.any(pattern => {
    if pattern.strip_suffix("*") is some(start) { name.starts_with(start) } else { name == pattern }
  })
}
