// The endings of a piece or a copy that the compiler made of a function, as in `Paint.part.0.cold`.
//
// They're dropped in two steps. `without_pieces` takes them off the end of a name, so that a piece
// is the same frame as its function. It can't get past an unlisted ending, which might be a name of
// its own, so `Paint.part.0.lto_priv.0` stays whole. Its short name then stops where
// `starts_with_piece` says. That makes it `paint`, and not the `0` that all such pieces would
// share.
import ./scanning { before_last_number }

// Each is written `.kind.1`, and `.cold` may also have no number.
const kinds: List<Text> = ["cold", "constprop", "isra", "llvm", "part"]

pub fn without_pieces(name: Str) -> Str {
  var function = name
  while (function.strip_suffix(".cold") else before_numbered_piece(function)) is some(before) {
    function = before
  }

  function
}

fn before_numbered_piece(name: Str) -> Str? {
  (function, some(kind)) = (try before_last_number(name, ".")).cut_last('.') else return none
  if kinds.has(kind) { function } else { none }
}

// `rest` runs to the end of a name.
pub fn starts_with_piece(rest: [u8]) -> Bool {
  ending = rest.strip_prefix(".") else return false
  ending == "cold" or kinds.any(kind => {
    ending.strip_prefix(kind) is some(['.', first, ..]) and first.is_digit()
  })
}
