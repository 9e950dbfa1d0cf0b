// Takes off what a debugger writes around a frame, as in `#1  0x7f04 in Paint (n=3) at a.cpp:14`.
import ./symbols {
  begins_with_folder, decimal_digits, ends_in_address, hex_digits, without_endings,
}

// `text` is read as any other frame. `from` is the library that followed it, with its folder.
pub data Call { text: Str, from: Str? = none }

pub fn call_in(frame: Str) -> Call {
  claim never panics
  claim if is_plain(frame) { result == Call { text: frame } }

  text = without_address(after_number(frame, "#", decimal_digits) else frame)
  if text.contains(" (") { without_arguments(text) } else { Call { text } }
}

pub spec fn is_plain(frame: Str) -> Bool {
  not frame.trim_start().starts_with("#")
    and not frame.trim_start().starts_with("0x")
    and not frame.contains(" (")
}

fn without_address(frame: Str) -> Str {
  rest = after_number(frame, "0x", hex_digits) else return frame
  after_in = rest.trim_start().strip_prefix("in") else return rest
  if after_in.is_empty() or after_in.starts_with(" ") { after_in } else { rest }
}

// What follows a first word such as `#1`. It keeps its spaces, which show that the `+ 8` of
// `0x7f02 + 8` is an offset and not a function.
fn after_number(frame: Str, mark: Str, digits: AsciiSet) -> Str? {
  number = try frame.trim_start().strip_prefix(mark)
  rest = number.trim_start_chars(digits)
  if rest.size < number.size and rest.starts_with(" ") { rest } else { none }
}

// The arguments are the first parentheses after a space that end the frame, or that have only a
// file or a library after them. Their strings and characters may hold brackets.
fn without_arguments(frame: Str) -> Call {
  text = without_endings(frame)
  var start = 0, depth = 0, is_quoted = false, is_escaped = false
  for at, byte in text.bytes {
    if is_quoted {
      (is_quoted, is_escaped) = (is_escaped or byte != '"', not is_escaped and byte == '\\')
      continue
    }

    previous = text.get(at - 1)
    if previous == '\'' and text.get(at + 1) == '\'' { continue }
    match byte {
      '(' | '[' if depth == 0 => if previous == ' ' { (start, depth) = (at - 1, 1) }
      '(' | '[' => depth += 1
      '"' if depth > 0 => is_quoted = true
      ')' if depth == 1 => {
        depth = 0
        if cut_out(text, start, at + 1) is some(call) {
          // The address in `browser(f+0x1c) (inlined) [0x7f04]` is what marks glibc's form.
          return if at + 1 == text.size and ends_in_address(frame) {
            Call { text: frame }
          } else {
            call
          }
        }
      }
      ')' | ']' if depth > 0 => depth -= 1
      else => {}
    }
  }

  Call { text: frame }
}

// The call, if the parentheses from `start` to `end` are its arguments.
fn cut_out(frame: Str, start: Int, end: Int) -> Call? {
  (through, after) = (frame.first_bytes(end), frame.last_bytes(frame.size - end))

  // These may be the end of the function's own name.
  text = if through.ends_with("operator ()") { through } else { frame.first_bytes(start) }
  if after.is_empty() or after.starts_with(" at ") and ends_in_line(after) { return Call { text } }
  from = try after.strip_prefix(" from ")
  if continues_folder(frame, from) { none } else { Call { text, from } }
}

fn ends_in_line(text: Str) -> Bool {
  before_number = text.trim_end_chars(decimal_digits)
  before_number.size < text.size and before_number.ends_with(":")
}

// As `old\a.dll!f` does in `C:\Copy (2) from old\a.dll!f`.
fn continues_folder(frame: Str, rest: Str) -> Bool {
  begins_with_folder(frame.trim_start())
    and not begins_with_folder(rest)
    and (rest.has('/') or rest.has('\\'))
}
