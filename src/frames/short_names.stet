// What's left of a function's name if it moves to another namespace, class or style of spelling.
import ./closures { origin_of }
import ./paths { cut_after_last_separator, is_library }
import ./pieces { starts_with_piece }

// Both `gfx::Tiles::FlushAll` and `render.flush_all` are `flushall`. A library's is the whole name
// of its file, since what follows its last dot is only an extension. A closure's is its function's.
pub fn short_name_of(name: Str) -> List<u8> {
  claim never panics
  claim terminates

  // `nv.so(` is what's left of a frame that was cut short, as `nv.so(+0x1c` is.
  if is_library(name.trim_suffix("(")) {
    return cut_after_last_separator(name).file.lower_ascii().into_bytes()
  }

  function = origin_of(name).lower_ascii()
  own_name = if selector_of(function) is some(selector) {
    copy selector.bytes
  } else {
    unqualified(function)
  }

  own_name.filter(byte => byte != '_')
}

// The `draw:with:` of Objective-C's `-[View draw:with:]`, whose colons are a part of its name.
fn selector_of(name: Str) -> Str? {
  method = try (name.strip_prefix("-[") else name.strip_prefix("+["))
  (try method.cut(' ').1).cut(']').0
}

// A colon or a dot drops what's before it, but only back to the bracket that it's in. So
// `css::parse<std::string>` is `parse<string>`, and not `string>`. Parameters are dropped too.
fn unqualified(name: Str) -> List<u8> {
  var kept = List<u8>(), brackets = List<Size>()  // Where each open bracket's contents start.
  for at, byte in name.bytes {
    rest = name.bytes[at..]
    if brackets.is_empty() and starts_with_piece(rest) { break }
    match byte {
      ':' | '.' => if not starts_with_any(rest, before_arguments) {
        kept.truncate(brackets.last() else 0)
      }
      '(' => brackets.push(kept.size)
      ')' => if brackets.pop() is some(start) { kept.truncate(start) }
      else => {
        kept.push(byte)
        if byte is '<' | '[' | '{' { brackets.push(kept.size) }
        if byte is '>' | ']' | '}' { _ = brackets.pop() }
      }
    }
  }

  kept
}

// As in `parse::<T>` and `View.<init>`, where what comes first is no namespace.
const before_arguments: List<Text> = ["::<", ":<", ".<"]

fn starts_with_any(text: [u8], starts: [Text]) -> Bool {
  starts.any(start => text.starts_with(start))
}
