// Finds the function in a frame, whatever is written around it.

const library_characters =
  ascii_set_where(c => c is 'a'..='z' | 'A'..='Z' | '0'..='9' | '.' | '_' | '-' | '+')

// Splits `library!function`. In `operator!=` and `Vec::operator!`, the `!` is a part of the name.
pub fn split_library(frame: Str) -> (Str?, Str) {
  claim never panics

  (library, some(function)) = frame.trim_start().cut('!') else return (none, frame)
  if library is "" | "operator" or not library.bytes.all(c => library_characters.has(c)) {
    return (none, frame)
  }

  (library, function)
}

// Drops all that can change with each build. A hash may come before the parameters or after them.
pub fn function_name(frame: Str) -> Str {
  claim never panics

  name = without_hash(without_offset(frame).trim())
  without_hash(without_parameters(without_qualifiers(name)).trim())
}

// A build's ending, as in `wr::draw::h0123456789abcdef`.
fn without_hash(name: Str) -> Str {
  (function, some(hash)) = name.cut_last_text("::h") else return name
  if hash.size == 16 and hash.bytes.all(c => c is '0'..='9' | 'a'..='f') { function } else { name }
}

// Whatever follows an offset is dropped with it.
fn without_offset(frame: Str) -> Str {
  last_close = frame.find_last(')') else 0
  var depth = 0
  for at, byte in frame.bytes {
    match byte {
      '(' => depth += 1
      ')' => depth -= 1
      ' ' | '+' | '@' => {
        in_parentheses = depth > 0 and at < last_close
        if starts_with_offset(frame.bytes[at..], in_parentheses) { return frame.first_bytes(at) }
      }
      else => {}
    }
  }

  frame
}

fn starts_with_offset(text: [u8], in_parentheses: Bool) -> Bool {
  // `f(tile=@0x7ffe)` and `Task<lambda@0x10>::Run` have no offset.
  if text.strip_prefix("@0x") is some(digits) {
    return not in_parentheses and byte_after_hex(digits) is none | some(' ')
  }

  // `f(Row<N+0x10>)` has none either, but glibc's `libxul.so(f+0x1c)` does.
  address = text.strip_prefix("+0x") else text.strip_prefix(" + 0x") else return false
  not in_parentheses or byte_after_hex(address) is some(')')
}

const hex_digits = ascii_set("0123456789abcdefABCDEF")

fn byte_after_hex(text: [u8]) -> u8? { text.get(text.skip(0, hex_digits)) }

const qualifier_gaps = ascii_set(" &")

// What may follow the parameters, as in `f(int) const &`.
fn without_qualifiers(name: Str) -> Str {
  close = name.find_last(')') else return name
  words = name[close + 1..].split_in(qualifier_gaps)
  are_qualifiers = words.all(word => word is "" | "const" | "volatile" | "noexcept")
  if are_qualifiers { name.first_bytes(close + 1) } else { name }
}

// Parentheses may nest, and may also be a part of the name, as in `(anonymous namespace)::f(int)`
// and `Task::operator()`.
fn without_parameters(name: Str) -> Str {
  if not name.ends_with(")") { return name }
  if (name.cut_last(':').1 else name) is "operator()" | "operator ()" { return name }
  var depth = 0
  for at, byte in reverse name.bytes {
    if byte == ')' { depth += 1 }
    if byte == '(' { depth -= 1 }
    if depth == 0 { return name.first_bytes(at) }
  }

  name
}
