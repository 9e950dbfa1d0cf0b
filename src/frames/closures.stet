// Finds the function that a closure came from, in each form that README.md lists.
import ./function_names { without_qualifiers }
import ./scanning { decimal_digits, is_number }

// Any other name is its own origin.
pub fn origin_of(name: Str) -> Str {
  var depth = 0
  for at, byte in name.bytes {
    match byte {
      ':' | '\'' if depth == 0 => if starts_with_closure(name.last_bytes(name.size - at)) {
        return without_qualifiers(name.first_bytes(at).trim_start_chars("`"))
      }
      '<' if name.first_bytes(at).trim_suffix("<").ends_with("operator") => {}
      '(' | '<' | '[' | '{' => depth += 1
      ')' | '>' | ']' | '}' if depth > 0 => depth -= 1
      else => {}
    }
  }

  without_go_closures(name)
}

const marks: List<Text> = [
  "::\{\{closure",
  "::\{closure",
  "::closure$",
  "::\{lambda",
  "::<lambda",
  "::'lambda",
  "::$_",
]

fn starts_with_closure(text: Str) -> Bool {
  marks.any(mark => text.starts_with(mark))
    or starts_with_lambda_in_block(text, "::__l", "::<lambda")
    or starts_with_lambda_in_block(text, "'::`", "'::<lambda")
}

// Windows numbers the block that a lambda is in, as in `F::__l2::<lambda_1>`.
fn starts_with_lambda_in_block(text: Str, before: Str, after: Str) -> Bool {
  text.strip_prefix(before) is some(number)
    and number.trim_start_chars(decimal_digits).starts_with(after)
}

// `F.func1`, and those inside it, as `F.func1.2` and `F.func1.func2` are.
fn without_go_closures(name: Str) -> Str {
  var origin = name, rest = name
  while rest.cut_last('.') is (before, some(word)) and is_number(word.trim_prefix("func")) {
    decreases rest.size

    if word.starts_with("func") { origin = before }
    rest = before
  }

  origin
}
