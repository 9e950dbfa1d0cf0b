// Strips a function's name of all that can change with each build.
import ./pieces { without_pieces }
import ./scanning { before_last_number, cut_at_opening, cut_last_brackets, hex_digits }

// `Paint(int) const + 32 (a.cpp:14) [clone .cold]` is `Paint`.
pub fn function_name(written: Str) -> Str {
  claim never panics

  undecorated(without_tail(written))
}

// Drops what can only be recognized from the end of a frame: endings in square brackets, and the
// offset before or after them. That may have a note after it, as in `f + 32 (a.cpp:14)`.
pub fn without_tail(written: Str) -> Str {
  // Endings go first, since one may have an offset in it, and again once the offset has gone.
  text = without_endings(written)
  before_note = cut_last_brackets(text, '(', ')')?.0 else text
  without_endings(
    before_decimal_offset(before_note) else before_offset_after_ending(before_note) else text
  )
}

// Drops a hexadecimal offset, the parameters, and the endings of a build or a piece. Any of the
// endings may come before the parameters or after them.
pub fn undecorated(text: Str) -> Str {
  name = without_build(without_endings(up_to_hex_offset(text)).trim())
  without_build(without_endings(without_parameters(without_qualifiers(name))).trim())
}

// Drops each ending such as ` [clone .cold]`. `Vec::operator []` and `-[View draw:]` have none.
pub fn without_endings(frame: Str) -> Str {
  var name = frame.trim_end()
  while cut_last_brackets(name, '[', ']') is some((before, inside)) and not inside.is_empty() {
    name = before.trim_end()
  }

  name
}

// A decimal number is an offset only at the end, or `Row<N + 1>::Get` would have one.
fn before_decimal_offset(text: Str) -> Str? { before_last_number(text, " + ") }

// In `f [a.cpp : 14 + 0x5]+0x1c`, `up_to_hex_offset` would stop at the ending's own offset.
fn before_offset_after_ending(text: Str) -> Str? {
  after = try text.cut_last(']').1
  is_offset = after.trim_end_chars(hex_digits) is "+0x" | " + 0x" | "@0x"
  if is_offset { text.first_bytes(text.size - after.size) } else { none }
}

// Drops the first offset and all after it. `f(tile=@0x7ffe)` and `f(a+0x10)` have none.
pub fn up_to_hex_offset(text: Str) -> Str {
  last_close = text.find_last(')') else 0
  var depth = 0
  for at, byte in text.bytes {
    match byte {
      '(' => depth += 1
      ')' => depth -= 1
      ' ' | '+' | '@' if depth <= 0 or at >= last_close => {
        if starts_with_offset(text.bytes[at..]) { return text.first_bytes(at) }
      }
      else => {}
    }
  }

  text
}

fn starts_with_offset(text: [u8]) -> Bool {
  // `Task<lambda@0x10>::Run` has no offset.
  if text.strip_prefix("@0x") is some(digits) {
    return digits.get(digits.skip(0, hex_digits)) is none | some(' ')
  }

  text.starts_with("+0x") or text.starts_with(" + 0x")
}

fn without_build(name: Str) -> Str { without_pieces(without_hash(without_pieces(name))) }

// A build's ending, as in `wr::draw::h0123456789abcdef`.
fn without_hash(name: Str) -> Str {
  (function, some(hash)) = name.cut_last_text("::h") else return name
  if hash.size == 16 and hash.bytes.all(c => c is '0'..='9' | 'a'..='f') { function } else { name }
}

const qualifier_gaps = ascii_set(" &")

// What may follow the parameters, as in `f(int) const &`.
pub fn without_qualifiers(name: Str) -> Str {
  close = name.find_last(')') else return name
  words = name[close + 1..].split_in(qualifier_gaps)
  are_qualifiers = words.all(word => word is "" | "const" | "volatile" | "noexcept")
  if are_qualifiers { name.first_bytes(close + 1) } else { name }
}

// Parentheses may nest, and may also be a part of the name, as in `(anonymous namespace)::f(int)`
// and `Task::operator()`.
fn without_parameters(name: Str) -> Str {
  unclosed = name.strip_suffix(")") else return name
  if (name.cut_last(':').1 else name) is "operator()" | "operator ()" { return name }
  (function, _) = cut_at_opening(unclosed, '(', ')') else return name
  function
}
