// Splits the library off a frame.
import ./function_names {
  function_name, undecorated, up_to_hex_offset, without_endings, without_tail,
}
import ./paths { FilePath, begins_with_folder, is_library, split_folder }
import ./scanning { cut_at_opening, cut_last_brackets, ends_in_address, hex_digits }

// What a frame says, as `folder/library!name` would.
pub data Symbol {
  name: Str,  // What goes in the stack: the function, or the library if there's no function.
  folder: Str = "",
  library: Str? = none,     // The one that the function is in.
  bare_library: FilePath?,  // The one that `name` stands for, if it's no function's.
}

pub fn symbol_in(frame: Str) -> Symbol {
  claim never panics

  split_library(frame) else named(function_name(frame))
}

// Only its name shows that a frame such as `nv.dll+0x51` is a library with no function.
pub inline fn named(name: Str, folder: Str = "", library: Str? = none) -> Symbol {
  bare_library: FilePath? = if is_library(name) { split_folder(name) } else { none }
  Symbol { name, folder, library, bare_library }
}

// The same name in the library at `path`, whatever characters that has.
pub fn Symbol.in_library(self, path: Str) -> Symbol {
  library = split_folder(path)
  named(@name, library.folder, library.file)
}

// The file is read as `file+0x1c` would be, so a number that ends it is no offset.
fn without_function(path: FilePath) -> Symbol {
  Symbol { name: undecorated(path.file), folder: path.folder, bare_library: path }
}

// The first form is the commonest, and no frame of it fits another. The rest go from the strictest
// to the loosest, since a later one would misread an earlier one's frames.
pub fn split_library(frame: Str) -> Symbol? {
  text = frame.trim_start()
  split_at_mark(text)
    // The next would take the function in `/lib/a.so(f+0x1c)` for parameters.
    else split_glibc(text)
    // The next would take the folder in `/Wow!/nv.dll` for a library.
    else split_folder_and_library(text)
    else split_folder_and_mark(text)
}

// Reads `library!function`.
fn split_at_mark(text: Str) -> Symbol? {
  (library, function) = try cut_at_mark(text)
  named(function_name(function), library: library)
}

// What shows that a name is a function's, even in a frame that ends in an address.
const function_characters = ascii_set("!:()<>[]")

// Reads glibc's `folder/library(function+0x1c) [0x7f04]`, which may have no function.
fn split_glibc(text: Str) -> Symbol? {
  (before, function) = try cut_at_offset_in_parentheses(without_endings(text))
  path = split_folder(before)
  library = path.file
  if library.is_empty() or library.ends_with(" ") or ends_in_operator(library) { return none }
  if library.find_in(function_characters) is not none { return none }
  if not ends_in_address(text) and not is_library(library) { return none }
  if function.is_empty() { return without_function(path) }
  named(function_name(function), path.folder, library)
}

// Reads `folder/library+0x1c`. A folder may seem to have an offset, and what follows the real one
// may have a folder, so it runs to the last separator before the notes, or else before any offset.
fn split_folder_and_library(text: Str) -> Symbol? {
  if not begins_with_folder(text) { return none }
  shortened = without_tail(text)
  folder = split_folder(cut_last_brackets(shortened, '(', ')')?.0 else shortened).folder
  if cut_at_mark(text.trim_prefix(folder)) is not none { return none }
  library_after(folder, text)
    else library_after(split_folder(up_to_hex_offset(shortened)).folder, text)
}

fn library_after(folder: Str, text: Str) -> Symbol? {
  file = function_name(try text.strip_prefix(folder))
  if not is_library(file) or cut_at_mark(file) is not none { return none }
  without_function(FilePath { folder, file })
}

// Reads `folder/library!function`. A folder may have a `!` of its own, so the last library wins,
// unless it's inside the brackets of an earlier one's function, as in `/a.so!Div<A/B!=C>`.
fn split_folder_and_mark(text: Str) -> Symbol? {
  if not begins_with_folder(text) { return none }
  var found: (Str, Str, Str)? = none, depth = 0
  for at, byte in text.bytes {
    match byte {
      '(' | '[' | '<' if found is not none => depth += 1
      ')' | ']' | '>' if depth > 0 => depth -= 1
      '/' | '\\' if depth == 0 => if cut_at_mark(text[at + 1..]) is some((library, function)) {
        found = (text.first_bytes(at + 1), library, function)
      }
      else => {}
    }
  }

  (folder, library, function) = try found
  named(function_name(function), folder, library)
}

const library_characters =
  ascii_set_where(c => c is 'a'..='z' | 'A'..='Z' | '0'..='9' | '.' | '_' | '-' | '+' | ' ')

// Cuts `library!function` in two. In `operator!=` and `Vec::operator!`, the `!` is a part of the
// name.
pub fn cut_at_mark(text: Str) -> (Str, Str)? {
  rest = text.trim_start_chars(library_characters)
  function = try rest.strip_prefix("!")
  library = text.first_bytes(text.size - rest.size)
  if library.is_empty() or ends_in_operator(library) { return none }
  (library, function)
}

fn ends_in_operator(name: Str) -> Bool {
  words = name.trim_end()
  words == "operator" or words.ends_with(" operator")
}

// Finds the last `(inside+0x1c)`, and returns what's before it and inside it.
fn cut_at_offset_in_parentheses(text: Str) -> (Str, Str)? {
  var rest = text
  while rest.cut_last(')') is (before, some(_)) {
    if before.trim_end_chars(hex_digits).strip_suffix("+0x") is some(unclosed) {
      return cut_at_opening(unclosed, '(', ')')
    }

    rest = before
  }

  none
}
