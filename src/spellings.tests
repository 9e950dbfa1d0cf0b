// Draws the ways in which a report may write a function, for the tests.
import random { Rng }

// None is generic. Some are libraries, and some only seem to have a library, an offset or a
// build's ending.
pub const functions: List<Text> = [
  "Paint",
  "gfx::Paint",
  "abort_download",
  "app.Main.run",
  "(anonymous namespace)::Tick",
  "operator!",
  "operator!=",
  "operator !=",
  "Vec::operator!",
  "Vec::operator+",
  "Vec::operator&",
  "operator()",
  "Task::operator()",
  "Task::operator ()",
  "Task.operator",
  "Task::cooperator",
  "Map<!T>::get",
  "!odd",
  "café!open",
  "-[View draw:]",
  "nv.dll",
  "libc.so.6",
  "_WinMain@16",
  "Task<lambda@0x10>::Run",
  "cache::h264",
  "short::h0123456789abcde",
  "long::h0123456789abcdef0",
  "upper::h0123456789ABCDEF",
  "letter::h0123456789abcdeg",
  "path0123456789abcdef",
  "inner::h0123456789abcdef::f",
]

// Some begin like a generic frame, an operator or an offset.
const odd_libraries: List<Text> = [
  "xul.dll", "libstdc++.so.6", "mozalloc_hooks.dll", "0x.dll", "main", "operators", "a+0x1.so",
]

pub fn library(edit rng: Rng) -> Text {
  if rng.chance(0.5) { return pick(edit rng, odd_libraries) }
  characters(edit rng, "azAZ09._-+", rng.between(1, 8))
}

// The function, with or without each thing that can be written around it.
pub fn frame(edit rng: Rng, function: Str) -> Text {
  start = if rng.chance(0.5) { "{library(edit rng)}!" } else { "" }
  pick(edit rng, ["", " "]) + start + without_library(edit rng, function)
}

pub fn without_library(edit rng: Rng, function: Str) -> Text {
  ending = if rng.chance(0.5) { "::h" + characters(edit rng, "09af", 16) } else { "" }
  var parts: List<Text> = [ending, parameter_list(edit rng)]
  rng.shuffle(edit parts)
  function + parts.join("") + offset(edit rng)
}

const parameters: List<Text> = [
  "()",
  "(int)",
  "(A, void (*)(int))",
  "(If<!B>)",
  "(tile=@0x7ffe)",
  "(tile@0x7ffe = 1)",
  "(Row<N+0x10>, f(int))",
  "(char (&)[N + 0x10 * 2])",
]

// Each qualifier that C++ allows after the parameters may be there or not.
fn parameter_list(edit rng: Rng) -> Text {
  if rng.chance(0.2) { return "" }
  pick(edit rng, parameters)
    + pick(edit rng, ["", "", " const", "const"])
    + pick(edit rng, ["", "", " volatile"])
    + pick(edit rng, ["", "", " &", " &&", "&"])
    + pick(edit rng, ["", "", " noexcept"])
}

fn offset(edit rng: Rng) -> Text {
  if rng.chance(0.5) { return "" }
  mark = pick(edit rng, ["+0x", " + 0x", "@0x"])
  digits = characters(edit rng, "019afAF", rng.between(1, 16))
  mark + digits + pick(edit rng, ["", "", " ", " (inlined)"])
}

pub fn pick(edit rng: Rng, choices: [Text]) -> Text { choices[rng.below(choices.size)] }

fn characters(edit rng: Rng, alphabet: Str, size: Int) -> Text {
  var text = ""
  for _ in 0..size { text.push_char(Char(alphabet[rng.below(alphabet.size)])) }
  text
}
