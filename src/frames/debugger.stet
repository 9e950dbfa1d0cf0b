// Takes off what a debugger writes around a frame, as in `#1  0x7f04 in Paint (n=3) at a.cpp:14`.
import ./function_names { without_endings }
import ./paths { begins_with_folder, cut_after_last_separator }
import ./scanning { before_last_number, decimal_digits, ends_in_address, hex_digits }

// `text` is read as any other frame. `from` is the library that followed it, with its folder.
pub data Call { text: Str, from: Str? = none }

pub fn call_in(frame: Str) -> Call {
  claim never panics
  claim if is_plain(frame) { result == Call { text: frame } }

  text = without_address(after_number(frame, "#", decimal_digits) else frame)
  if text.contains(" (") { without_arguments(text) } else { Call { text } }
}

pub spec fn is_plain(frame: Str) -> Bool {
  not frame.trim_start().starts_with("#")
    and not frame.trim_start().starts_with("0x")
    and not frame.contains(" (")
}

fn without_address(frame: Str) -> Str {
  rest = after_number(frame, "0x", hex_digits) else return frame
  text = if first_word(rest) == "in" { rest.trim_start().trim_prefix("in") } else { rest }

  // With no function, it's generic even if what follows is in no known form.
  if first_word(text) is "??" | "<unknown>" | "()" { "" } else { text }
}

fn first_word(text: Str) -> Str { text.trim_start().cut(' ').0 }

// What follows a first word such as `#1`. It keeps its spaces, which show that the `+ 8` of
// `0x7f02 + 8` is an offset and not a function.
fn after_number(frame: Str, mark: Str, digits: AsciiSet) -> Str? {
  number = try frame.trim_start().strip_prefix(mark)
  rest = number.trim_start_chars(digits)
  if rest.size < number.size and rest.starts_with(" ") { rest } else { none }
}

// The arguments are the first parentheses after a space that end the frame, or that have only a
// file or a library after them.
fn without_arguments(frame: Str) -> Call {
  text = without_endings(frame)
  has_line = before_last_number(text, ":") is not none
  if not has_line and not text.ends_with(")") and not text.contains(") from ") {
    return Call { text: frame }
  }

  has_folder = begins_with_folder(text.trim_start())
  folder_size = if has_folder { cut_after_last_separator(text).folder.size } else { 0 }
  for (start, end) in parentheses_in(text) {
    (through, after) = (text.first_bytes(end), text.last_bytes(text.size - end))

    // An operator's `()` may be the end of its own name.
    called = if through.ends_with("operator ()") { through } else { text.first_bytes(start) }

    // The address in `browser(f+0x1c) (inlined) [0x7f04]` is what marks glibc's form.
    if after.is_empty() and not ends_in_address(frame) { return Call { text: called } }
    if has_line and after.starts_with(" at ") { return Call { text: called } }

    // In `C:\Copy (2) from old\a.dll!f`, they're a part of the folder.
    if after.strip_prefix(" from ") is some(from)
        and (end >= folder_size or begins_with_folder(from)) {
      return Call { text: called, from }
    }
  }

  Call { text: frame }
}

// Where each ` (…)` starts and ends, unless it's inside another or in an ending's square brackets.
// A string or a character in it may hold any brackets.
fn parentheses_in(text: Str) -> List<(Size, Size)> {
  claim every span in result { span.0 <= span.1 <= text.size }

  var found = List<(Size, Size)>(), start = 0, depth = 0, is_quoted = false, is_escaped = false
  for at, byte in text.bytes {
    if is_quoted {
      (is_quoted, is_escaped) = (is_escaped or byte != '"', not is_escaped and byte == '\\')
      continue
    }

    previous = text.get(at - 1)
    if previous == '\'' and text.get(at + 1) == '\'' { continue }
    match byte {
      '(' | '[' if depth > 0 => depth += 1
      '(' | '[' if previous == ' ' => (start, depth) = (at - 1, 1)
      '"' if depth > 0 => is_quoted = true
      ')' | ']' if depth > 0 => {
        depth -= 1
        if depth == 0 and byte == ')' { found.push((start, at + 1)) }
      }
      else => {}
    }
  }

  found
}
