pub fn name_of(frame: Str) -> Str { symbol_in(frame).name }

test "an offset is dropped from parentheses that were cut short" {
  expect name_of("libxul.so(f+0x1c [xul]") == "libxul.so(f"
}

test "parentheses are glibc's after a library's name, or before an address" {
  frame = each(
    "libxul.so(f+0x1c)",
    "libxul.so(f+0x1c) [0x7ffe]",
    "libxul.so(f+0x1c) (inlined)",
    "XUL.DLL(f+0x1c)",
    "libcafé.so(f+0x1c)",
    "browser(f+0x1c)[0x7ffe] ",
    "bin/browser(f+0x1c) [0x7ffe]",
  )
  expect name_of(frame) == "f"
}

test "any other parentheses that end in an offset are parameters" {
  (frame, name) = each(
    ("./browser(f+0x1c)", "./browser"),
    ("libc.so.x(f+0x1c)", "libc.so.x"),
    ("f(libc.so.6(g+0x1c))", "f"),
    ("f(a+0x1c)::g", "f(a+0x1c)::g"),
    ("f (libxul.so+0x1c)", "f"),
  )
  expect name_of(frame) == name
}

test "a library isn't split off after what isn't a folder" {
  frame = each("lib/a.so!f", "~/a.so!f", `.\a.dll!f`, `\\host\a.dll!f`, "C:a.dll!f", "/lib/!f")
  expect name_of(frame) == frame
}

test "a folder runs to the last library, even past a ! of its own" {
  expect name_of("/data/base.apk!/lib/libxul.so!open") == "open"
  expect name_of("./browser!lib/libc.so.6!open") == "open"
}

test "a library with no function loses its folder, whatever follows its offset" {
  expect name_of("/lib/nv.so" + each("+0x1c", "(+0x1c)", "+0x1c/0x40", "+0x1c /src/a.c")) == "nv.so"
}

test "a name that doesn't stand for a library keeps its folder" {
  expect name_of("/opt/browser+0x1c") == "/opt/browser"
}
