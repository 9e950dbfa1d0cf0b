// Draws the ways in which a report may write a function, for the tests.
import random { Rng }

// None is generic. Some are libraries, and some only seem to have a library, an offset or a
// build's ending.
pub const functions: List<Text> = [
  "Paint",
  "gfx::Paint",
  "abort_download",
  "app.Main.run",
  "(anonymous namespace)::Tick",
  "operator!",
  "operator!=",
  "operator !=",
  "bool operator!=",
  "const bool operator !",
  "Vec::operator!",
  "Vec::operator/",
  "net/http.Serve",
  "Div<A/B!=C>",
  "Vec::operator+",
  "Vec::operator&",
  "operator()",
  "Task::operator()",
  "Task::operator ()",
  "Task.operator",
  "Task::cooperator",
  "Map<!T>::get",
  "!odd",
  "café!open",
  "-[View draw:]",
  "Vec::operator []",
  "Vec::operator[]",
  "Vec::operator +",
  "Vec::operator>",
  "parse[abi:cxx11]",
  "Row<N + 1>::Get",
  "Row<int [3]>",
  "Row + x",
  "Row+32",
  "nv.dll",
  "libc.so.6",
  "_WinMain@16",
  "Task<lambda@0x10>::Run",
  "cache::h264",
  "short::h0123456789abcde",
  "long::h0123456789abcdef0",
  "upper::h0123456789ABCDEF",
  "letter::h0123456789abcdeg",
  "path0123456789abcdef",
  "inner::h0123456789abcdef::f",
  "Row.part",
  "Row.colder",
  "Row.part.1x",
  "Row.isra.",
  "Row.cold.Draw",
  "Row.apart.1",
  "Row::cold",
  "F.func1.2",
  "index",
  "at",
  "from",
  "#1st",
  "+[View new]",
  "Call<void (int)>::Run",
  "Tick()::'lambda'()::operator()",
]

// Some begin like a generic frame, an operator or an offset.
const odd_libraries: List<Text> = [
  "xul.dll", "libstdc++.so.6", "mozalloc_hooks.dll", "0x.dll", "main", "operators", "a+0x1.so",
  "Browser Framework", "operator new", "My cooperator",
]

pub fn library(edit rng: Rng) -> Text {
  if rng.chance(0.5) { return pick(edit rng, odd_libraries) }
  List
    .filled_by(rng.between(1, 3), _ => characters(edit rng, "azAZ09._-+", rng.between(1, 8)))
    .join(" ")
}

// Some look like a library, parameters or an offset.
const folder_names: List<Text> = [
  "lib",
  "Program Files (x86)",
  "é",
  "Wow!",
  "Wow! Browser",
  "v+0x1",
  "a [b]",
  "Copy (2) from old",
  "Jo (Jo's)",
  "a.so",
  "operator",
]

// It may be empty.
pub fn folder(edit rng: Rng) -> Text {
  if rng.chance(0.4) { return "" }
  var path = pick(edit rng, ["/", "./", "../", `C:\`, `d:\`, "/a(b/", "/a)b/"])
  for _ in 0..rng.below(4) {
    path += pick(edit rng, folder_names) + pick(edit rng, ["/", `\`])
  }

  path
}

// The function, with or without each thing that can be written around it.
pub fn frame(edit rng: Rng, function: Str) -> Text {
  start = pick(edit rng, ["", " "])
  if rng.chance(0.3) {
    written = with_signature(edit rng, function) + offset(edit rng)
    return start + in_backtrace(edit rng, written)
  }

  path = folder(edit rng) + library(edit rng)
  start + in_library(edit rng, path, function)
}

// In any form. In glibc's, a frame with no function would stand for its library.
pub fn in_library(edit rng: Rng, path: Str, function: Str) -> Text {
  written = with_signature(edit rng, function)
  if rng.chance(0.25) {
    call = place(edit rng) + written + offset(edit rng) + pick(edit rng, arguments)
    return "{call} from {path}{endings(edit rng)}"
  }

  whole = if function.is_empty() or rng.chance(0.5) {
    "{path}!{written}{offset(edit rng)}"
  } else {
    as_glibc_writes(edit rng, path, written + endings(edit rng))
  }

  in_backtrace(edit rng, whole)
}

// With or without each thing that a debugger writes around a frame, other than its library.
pub fn in_backtrace(edit rng: Rng, written: Str) -> Text {
  text = place(edit rng) + written
  if rng.chance(0.5) { return text }
  call = text + pick(edit rng, arguments)
  if rng.chance(0.5) { return call }
  "{call} at {folder(edit rng)}paint.cpp:{rng.below(200)}{endings(edit rng)}"
}

// A frame's number, its address, both or neither.
fn place(edit rng: Rng) -> Text {
  gap = " ".repeat(rng.between(1, 3))
  number = pick(edit rng, ["", "#{rng.below(200)}{gap}"])
  address = "0x{hex(edit rng)}{gap}"
  number + pick(edit rng, ["", "", address, "{address}in{gap}"])
}

// A string or a character may hold anything.
const arguments: List<Text> = [
  " ()",
  " (n=3)",
  " (this=0x1, tile=@0x7ffe: \{rows = \{1, 2}})",
  " (f=0x7f04 <Tick(int)+0x10>, p=0x1 [a])",
  " (f=(void (*)(int)) 0x0)",
  " (f=a.so(g+0x1c), h=/lib/a.so!g)",
  ` (s=0x55 ") from a.so")`,
  ` (s=0x55 "\") at a.cpp:1 (", t="\\")`,
  ` (c=41 ')', d=34 '"', e=91 '[')`,
  ` (c=40 '(', d=39 '\'')`,
]

// A library with no function, in any form.
pub fn only_library(edit rng: Rng, path: Str) -> Text {
  written = if rng.chance(0.2) {
    as_glibc_writes(edit rng, path, "")
  } else {
    path + offset(edit rng)
  }

  in_backtrace(edit rng, written)
}

// The address is only needed if the name doesn't show that it's a library's.
pub fn as_glibc_writes(edit rng: Rng, path: Str, function: Str) -> Text {
  frame = "{path}({function}+0x{hex(edit rng)}){endings(edit rng)}"
  if looks_like_library(path) and rng.chance(0.5) { return frame }
  gap = if frame.ends_with(")") and rng.chance(0.5) { "" } else { " " }
  "{frame}{gap}[0x{hex(edit rng)}]"
}

fn looks_like_library(name: Str) -> Bool {
  [".dll", ".so", ".so.6"].any(ending => name.ends_with(ending))
}

fn with_signature(edit rng: Rng, function: Str) -> Text {
  ending = if rng.chance(0.5) { "::h" + characters(edit rng, "09af", 16) } else { "" }
  var parts: List<Text> = [ending, pieces(edit rng), parameter_list(edit rng)]
  rng.shuffle(edit parts)

  // After a library's name, these parentheses would be glibc's.
  if rng.chance(0.1) and not looks_like_library(function) { parts = ["(a+0x10)"] }
  function + parts.join("")
}

// The endings of a piece or a copy that the compiler made.
fn pieces(edit rng: Rng) -> Text {
  List
    .filled_by([0, 0, 1, 3][rng.below(4)], _ => {
      kind = pick(edit rng, ["", ".cold", ".part", ".isra", ".constprop", ".llvm"])
      if kind.is_empty() {
        ".cold"
      } else {
        kind + "." + characters(edit rng, "019", rng.between(1, 24))
      }
    })
    .join("")
}

const parameters: List<Text> = [
  "()",
  "(int)",
  "(A, void (*)(int))",
  "(If<!B>)",
  "(tile=@0x7ffe)",
  "(tile@0x7ffe = 1)",
  "(Row<N+0x10>, f(int))",
  "(f(a+0x10), b)",
  "(a + 0x10)",
  "(a/b!=c)",
  "(char (&)[N + 0x10 * 2])",
]

// Each qualifier that C++ allows after the parameters may be there or not.
fn parameter_list(edit rng: Rng) -> Text {
  if rng.chance(0.2) { return "" }
  pick(edit rng, parameters)
    + pick(edit rng, ["", "", " const", "const"])
    + pick(edit rng, ["", "", " volatile"])
    + pick(edit rng, ["", "", " &", " &&", "&"])
    + pick(edit rng, ["", "", " noexcept"])
}

// There may be endings in square brackets on either side of it.
fn offset(edit rng: Rng) -> Text {
  number = match rng.below(3) {
    0 => ""
    1 => pick(edit rng, ["+0x", " + 0x", "@0x"]) + hex(edit rng) + pick(edit rng, notes)
    else => " + " + characters(edit rng, "019", rng.between(1, 24)) + pick(edit rng, notes)
  }

  endings(edit rng) + number + endings(edit rng)
}

const notes: List<Text> = [
  "",
  "",
  " ",
  " (inlined)",
  " (paint.cpp:14)",
  " (in B (x86) + 3)",
  " (/Wow!/a[1].cpp:2)",
]

const bracketed: List<Text> = [
  " [clone .cold]",
  " [x]",
  " [paint.cpp : 12 + 0x5]",
  " [/Wow!/B (x86)/paint.cpp @ 12]",
  " [with T = int [3]; U = a[]]",
  " [a.so(f+0x1c)]",
  " [0x7f04] [inlined]",
]

fn endings(edit rng: Rng) -> Text {
  List.filled_by([0, 0, 1, 2][rng.below(4)], _ => pick(edit rng, bracketed)).join("")
}

fn hex(edit rng: Rng) -> Text { characters(edit rng, "019afAF", rng.between(1, 16)) }

pub fn pick(edit rng: Rng, choices: [Text]) -> Text { choices[rng.below(choices.size)] }

fn characters(edit rng: Rng, alphabet: Str, size: Int) -> Text {
  var text = ""
  for _ in 0..size { text.push_char(Char(alphabet[rng.below(alphabet.size)])) }
  text
}
