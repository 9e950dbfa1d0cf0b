// Finds the function in a frame, whatever is written around it.
import ./function_names {
  function_name, undecorated, up_to_hex_offset, without_endings, without_tail,
}
import ./paths { begins_with_folder, is_library, split_folder }
import ./scanning { cut_at_opening, cut_last_brackets, ends_in_address, hex_digits }

// The parts of `folder/library!function`. A frame that has no library is all function.
pub data Symbol {
  folder: Str = "",
  library: Str? = none,
  function: Str,
  is_only_library: Bool = false,  // It had no function, so `function` is the library.
}

// A library with no function is read as `library+0x1c` is, so its name ends in no decimal offset.
pub fn Symbol.name(self) -> Str {
  claim never panics

  if @is_only_library { undecorated(@function) } else { function_name(@function) }
}

pub fn split_library(frame: Str) -> Symbol {
  claim never panics

  text = frame.trim_start()
  split_at_mark(text)
    else split_glibc(text)
    else split_only_library(text)
    else split_in_folder(text)
    else Symbol { function: frame }
}

const library_characters =
  ascii_set_where(c => c is 'a'..='z' | 'A'..='Z' | '0'..='9' | '.' | '_' | '-' | '+' | ' ')

// Splits `library!function`. In `operator!=` and `Vec::operator!`, the `!` is a part of the name.
fn split_at_mark(text: Str) -> Symbol? {
  rest = text.trim_start_chars(library_characters)
  function = try rest.strip_prefix("!")
  library = text.first_bytes(text.size - rest.size)
  if library.is_empty() or ends_in_operator(library) { return none }
  Symbol { library, function }
}

fn ends_in_operator(name: Str) -> Bool {
  words = name.trim_end()
  words == "operator" or words.ends_with(" operator")
}

// Splits `folder/library+0x1c`. A folder may seem to have an offset, and what follows the real one
// may have a folder, so it runs to the last separator before the notes, or else before any offset.
fn split_only_library(text: Str) -> Symbol? {
  if not begins_with_folder(text) { return none }
  shortened = without_tail(text)
  (folder, _) = split_folder(cut_last_brackets(shortened, '(', ')')?.0 else shortened)
  if split_at_mark(text.trim_prefix(folder)) is not none { return none }
  library_after(folder, text) else library_after(split_folder(up_to_hex_offset(shortened)).0, text)
}

fn library_after(folder: Str, text: Str) -> Symbol? {
  file = function_name(try text.strip_prefix(folder))
  if not is_library(file) or split_at_mark(file) is not none { return none }
  Symbol { folder, function: file, is_only_library: true }
}

// Splits `folder/library!function`. A folder may have a `!` of its own, so the last library wins,
// unless it's inside the brackets of an earlier one's function, as in `/a.so!Div<A/B!=C>`.
fn split_in_folder(text: Str) -> Symbol? {
  if not begins_with_folder(text) { return none }
  var found: Symbol? = none, depth = 0
  for at, byte in text.bytes {
    match byte {
      '(' | '[' | '<' if found is not none => depth += 1
      ')' | ']' | '>' if depth > 0 => depth -= 1
      '/' | '\\' if depth == 0 => if split_at_mark(text[at + 1..]) is some(symbol) {
        found = Symbol { ..symbol, folder: text.first_bytes(at + 1) }
      }
      else => {}
    }
  }

  found
}

// What shows that a name is a function's, even in a frame that ends in an address.
const function_characters = ascii_set("!:()<>[]")

// Splits glibc's `folder/library(function+0x1c) [0x7f04]`. With no function, the library stands in.
fn split_glibc(text: Str) -> Symbol? {
  (path, function) = try cut_at_offset_in_parentheses(without_endings(text))
  (folder, library) = split_folder(path)
  if library.is_empty() or library.ends_with(" ") or ends_in_operator(library) { return none }
  if library.find_in(function_characters) is not none { return none }
  if not ends_in_address(text) and not is_library(library) { return none }
  if function.is_empty() {
    return Symbol { folder, function: library, is_only_library: true }
  }

  Symbol { folder, library, function }
}

// If a frame is a library with no function, returns its folder, which may be empty, and its file.
// `name` is the frame's name as it's read.
pub fn bare_library(symbol: Symbol, name: Str) -> (Str, Str)? {
  claim never panics

  if symbol.is_only_library { return (symbol.folder, symbol.function) }
  if is_library(name) { split_folder(name) } else { none }
}

// What `path!function` means, whatever characters the library's name has.
pub fn in_library(path: Str, function: Str) -> Symbol {
  (folder, library) = split_folder(path)
  Symbol { folder, library, function }
}

// Finds the last `(inside+0x1c)`, and returns what's before it and inside it.
fn cut_at_offset_in_parentheses(text: Str) -> (Str, Str)? {
  var rest = text
  while rest.cut_last(')') is (before, some(_)) {
    if before.trim_end_chars(hex_digits).strip_suffix("+0x") is some(unclosed) {
      return cut_at_opening(unclosed, '(', ')')
    }

    rest = before
  }

  none
}
