import random
import ./frames/spellings

test "generic frames are skipped wherever they are" {
  frames: List<Text> = ["raise", "abort", "paint", "__memcpy_avx", "0x7ffe12", "draw", "main"]
  expect reduce(frames, []) == ["paint", "draw"]
}

// These are written as real reports have them, and not taken from the program's own list.
test "the usual frames of each system and language are generic" {
  frames: List<Text> = [
    "??",
    "<unknown>",
    "0x00007f3a",
    "@0x7f3a",
    "abort",
    "raise",
    "pthread_kill",
    "__pthread_kill_implementation",
    "__GI_raise",
    "__assert_fail",
    "_sigtramp",
    "__restore_rt",
    "__cxa_throw",
    "std::terminate()",
    "__stack_chk_fail",
    "RaiseException",
    "_CxxThrowException",
    "KiUserExceptionDispatcher",
    "core::panicking::panic_fmt",
    "std::panicking::begin_panic",
    "rust_panic_with_hook",
    "rust_begin_unwind",
    "MOZ_CrashPrintf",
    "mozalloc_handle_oom",
    "base::ImmediateCrash()",
    "logging::LogMessage::~LogMessage()",
    "malloc",
    "calloc",
    "realloc",
    "free",
    "operator new[](unsigned long)",
    "operator delete(void*)",
    "memcpy",
    "memmove",
    "memset",
    "memcmp",
    "strlen",
    "strcmp",
    "__memmove_avx_unaligned_erms",
    "__strlen_avx2",
    "main",
    "_start",
    "__libc_start_call_main",
    "start_thread",
    "clone",
    "clone3",
    "BaseThreadInitThunk",
    "RtlUserThreadStart",
  ]
  for frame in frames { expect reduce([frame, "paint"], []) == ["paint"] }
}

test "a name that only begins like a generic one is kept" {
  expect reduce(["abort_download", "free_tile"], []) == ["abort_download", "free_tile"]
}

test "the user can name more generic frames" {
  expect reduce(["Die", "log::Fatal", "paint", "Diet"], ["Die", "log::*"]) == ["paint", "Diet"]
}

test "offsets and parameters don't make a function different" {
  frame = each("a::f", "a::f+0x1c", "a::f + 0x1c", " a::f(int) const", "a::f(void (*)(int))+0x4")
  expect reduce(["abort()+0x10", frame], []) == ["a::f"]
}

test "a frame with no symbol is generic, even if it has a library or an offset" {
  frame = each(" + 0x1c", "xul.dll!", "xul.dll!+0x1c", "xul.dll!0x1c")
  expect reduce([frame, "paint"], []) == ["paint"]
}

test "the depth of a recursion doesn't matter" {
  expect reduce(["f", "g", "f", "g", "f", "g", "f", "start"], []) == ["f", "g", "start"]
}

test "generic frames don't use up the six that are kept" {
  frames: List<Text> = ["abort", "a", "b", "free", "c", "d", "e", "f", "g"]
  expect reduce(frames, []) == ["a", "b", "c", "d", "e", "f"]
}

test "a crash with no usable frames still has a stack" {
  expect reduce([], []) == [no_frames] and reduce(["abort", "??", " "], []) == [no_frames]
}

test "adding a generic frame changes nothing" (frames: List<Text>, position: u8) {
  var padded = copy frames
  padded.insert(position % (frames.size + 1), "abort")
  expect reduce(padded, []) == reduce(frames, [])
}

test "a frame is its function, however it's written" (seed: Int) {
  var rng = random.new(seed)
  for function in spellings.functions {
    expect reduce([spellings.frame(edit rng, function)], []) == [function]
  }
}

test "every generic frame is skipped, however it's written" (seed: Int) {
  var rng = random.new(seed)
  for pattern in generic_frames {
    frame = spellings.frame(edit rng, pattern.replace("*", "1f"))
    expect reduce([frame, "paint"], []) == ["paint"]
  }
}

test "the user's pattern skips the function or the library that it names, and no other" (
  seed: Int,
) {
  var rng = random.new(seed)
  library = spellings.library(edit rng)
  path = spellings.folder(edit rng) + library
  function = spellings.pick(edit rng, spellings.functions)
  frame = spellings.in_library(edit rng, path, function)
  for pattern in [function, "{function}*", "{library}!{function}", "{library}!*"] {
    expect reduce([frame], [pattern]) == [no_frames]
  }

  for pattern in ["{path}!{function}", "{path}!*"] {
    expect reduce([frame], [pattern]) == [no_frames]
  }

  for pattern in ["{function}x", "x{library}!{function}", "x{library}!*", library, "/x/{path}!*"] {
    expect reduce([frame], [pattern]) == [function]
  }
}

test "a pattern for functions doesn't skip a folder that begins like it" {
  expect reduce([`C:\B\xul.dll!Paint`, "./browser!Tick"], ["C*", ".*"]) == ["Paint", "Tick"]
}

test "in glibc's form, a library with no function is that library, in any folder" (seed: Int) {
  var rng = random.new(seed)
  library = spellings.library(edit rng)
  path = spellings.folder(edit rng) + library
  frame = spellings.as_glibc_writes(edit rng, path, "")
  for skipped in [library, "{library}!Die*", "x{library}!*", "/x/{path}!*", "Die"] {
    expect reduce([frame], [skipped]) == reduce(["{library}+0x1c"], [skipped])
  }

  for skipped in ["{library}!*", "{path}!*"] { expect reduce([frame], [skipped]) == [no_frames] }
}

test "a library with no function is that library, in any folder and any form" (seed: Int) {
  var rng = random.new(seed)
  for library in ["nv.dll", "libc.so.6", "NV.DLL", "My Lib.dylib", "libstdc++.so", "café.exe"] {
    path = spellings.folder(edit rng) + library
    frame = spellings.only_library(edit rng, path)
    expect (frame, reduce([frame], [])) == (frame, [library])
    for pattern in [library, "{library}!*", path, "{path}*", "{path}!*"] {
      expect reduce([frame], [pattern]) == [no_frames]
    }

    // A pattern that gives a folder skips only frames that are written with it.
    for pattern in ["/x/{library}", "/x/{library}!*", "/x/*", "C*"] {
      expect reduce([frame], [pattern]) == [library]
    }
  }
}

test "a library with no function keeps all of its name, even what looks like an offset" {
  expect reduce(["Z + 9(+0x1c) [0x7f04]"], []) == ["Z + 9"]
}

test "a pattern for all of a library skips its frames with no function, in every form" {
  library = each("libc.so.6", "NV.DLL", "My Lib.dylib")
  path = each("", "/lib/", "../", `C:\Program Files (x86)\`) + library
  frame = path + each("", "+0x51", " + 0x51", "@0x51", " + 32 (a.c:1)", "(+0x51)", "+0x51 [x]")
  for pattern in ["{library}!*", "{path}!*"] { expect reduce([frame, "f"], [pattern]) == ["f"] }
  for pattern in ["{library}!Die*", "{library}!", "x{library}!*", "/x/{library}!*"] {
    expect reduce([frame, "f"], [pattern]) == reduce([frame], []) + ["f"]
  }
}

test "a pattern for all of a library doesn't skip a function of that name" {
  expect reduce([each("browser", "browser+0x1c", "a.so!browser")], ["browser!*"]) == ["browser"]
}

test "an address with no function is generic, whatever is written with it" {
  frame = each("", "#1  ")
    + "0x7f04"
    + each(
      "",
      " ",
      " in",
      " in ??",
      " + 8",
      " + 0x8",
      " [0x7f04]",
      " (/lib/a.so+0x1c)",
      " 0x7f00 + 4",
      " in  () from /lib/a.so",
      " in ?? () at a.cpp:14",
      " in ?? () at /lib/libc.so.6",
      " in  () at /lib/libc.so.6",
      " in <unknown> ??:0",
    )
  expect reduce([frame, "paint"], []) == ["paint"]
}

test "a frame that names two libraries is skipped for either" {
  frame = "xul.dll!Paint () from /lib/libxul.so"
  expect reduce([frame], [each("xul.dll!*", "libxul.so!*")]) == [no_frames]
}

test "a note doesn't hide the address that marks glibc's form" {
  expect reduce(["browser(Paint+0x1c) (inlined) [0x7f04]"], []) == ["Paint"]
}

// Anyone can send a report. If the work grew with the square of these, it would pass the time
// limit.
test "a very long frame is read in one pass" {
  frame = each(
    "/" + "a () from b ".repeat(300_000) + "x/y",
    "f" + " () at x".repeat(300_000) + "1".repeat(1_000_000),
    "/a".repeat(1_000_000),
  )
  expect reduce([frame], []) == [frame]
}
