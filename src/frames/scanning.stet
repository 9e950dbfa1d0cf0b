// Finds numbers and brackets in a frame's text.

pub const decimal_digits = ascii_set("0123456789")
pub const hex_digits = ascii_set("0123456789abcdefABCDEF")

pub fn is_number(word: Str) -> Bool { not word.is_empty() and word.bytes.all(c => c.is_digit()) }

// If the text ends in `mark` and a decimal number, returns what's before them.
pub inline fn before_last_number(text: Str, mark: Str) -> Str? {
  through_mark = text.trim_end_chars(decimal_digits)
  if through_mark.size < text.size { through_mark.strip_suffix(mark) } else { none }
}

// As in `browser(f+0x1c) [0x7f04]`.
pub fn ends_in_address(text: Str) -> Bool {
  unclosed = text.trim_end().strip_suffix("]") else return false
  unclosed.trim_end_chars(hex_digits).ends_with("[0x")
}

// Cuts at the innermost bracket that's still open at the end of the text.
pub fn cut_at_opening(text: Str, open: u8, close: u8) -> (Str, Str)? {
  var depth = 1
  for at, byte in reverse text.bytes {
    if byte == close { depth += 1 }
    if byte == open { depth -= 1 }
    if depth == 0 {
      return (text.first_bytes(at), text.last_bytes(text.size - at - 1))
    }
  }

  none
}

// If the text ends in brackets that follow a space, returns what's before that and inside them.
pub fn cut_last_brackets(text: Str, open: u8, close: u8) -> (Str, Str)? {
  if text.bytes.last() != close { return none }
  (before, inside) = try cut_at_opening(text.first_bytes(text.size - 1), open, close)
  (try before.strip_suffix(" "), inside)
}
