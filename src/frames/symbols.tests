test "parentheses inside a name are kept" {
  expect function_name("(anonymous namespace)::f(int)") == "(anonymous namespace)::f"
  expect function_name("unbalanced)") == "unbalanced)"
}

fn name_of(frame: Str) -> Str { split_library(frame).name() }

test "an offset is dropped from parentheses that were cut short" {
  expect name_of("libxul.so(f+0x1c [xul]") == "libxul.so(f"
}

test "parentheses are glibc's after a library's name, or before an address" {
  frame = each(
    "libxul.so(f+0x1c)",
    "libxul.so(f+0x1c) [0x7ffe]",
    "libxul.so(f+0x1c) (inlined)",
    "XUL.DLL(f+0x1c)",
    "libcafé.so(f+0x1c)",
    "browser(f+0x1c)[0x7ffe] ",
    "bin/browser(f+0x1c) [0x7ffe]",
  )
  expect name_of(frame) == "f"
}

test "any other parentheses that end in an offset are parameters" {
  (frame, name) = each(
    ("./browser(f+0x1c)", "./browser"),
    ("libc.so.x(f+0x1c)", "libc.so.x"),
    ("f(libc.so.6(g+0x1c))", "f"),
    ("f(a+0x1c)::g", "f(a+0x1c)::g"),
    ("f (libxul.so+0x1c)", "f"),
  )
  expect name_of(frame) == name
}

test "a library isn't split off after what isn't a folder" {
  frame = each("lib/a.so!f", "~/a.so!f", `.\a.dll!f`, `\\host\a.dll!f`, "C:a.dll!f", "/lib/!f")
  expect name_of(frame) == frame
}

test "a folder runs to the last library, even past a ! of its own" {
  expect name_of("/data/base.apk!/lib/libxul.so!open") == "open"
  expect name_of("./browser!lib/libc.so.6!open") == "open"
}

test "a library with no function loses its folder, whatever follows its offset" {
  expect name_of("/lib/nv.so" + each("+0x1c", "(+0x1c)", "+0x1c/0x40", "+0x1c /src/a.c")) == "nv.so"
}

test "a name that doesn't stand for a library keeps its folder" {
  expect name_of("/opt/browser+0x1c") == "/opt/browser"
}

test "a decimal number is only an offset at the end, or before a last note" {
  (frame, name) = each(
    ("f + 1 + 2", "f + 1"),
    ("f + 32 (a) (b)", "f + 32 (a)"),
    ("f + 32(int)", "f + 32"),
    ("f + 32 bytes", "f + 32 bytes"),
    ("f + 32a", "f + 32a"),
    ("f +32", "f +32"),
    ("f(N + 1)", "f"),
    ("operator + (A, B)", "operator +"),
    ("f(int) (a.cpp:14)", "f(int)"),
  )
  expect name_of(frame) == name
}

test "square brackets stay unless they're closed, follow a space and end the name" {
  frame = each("[0x7f04]", "f[a]", "f [a][b]", "f [a] []", "f [a", "f a]", "f [a]::g")
  expect name_of(frame) == frame
}

test "an ending goes, whatever else was written after it" {
  frame = each("f [a](int)", "f [a]::h0123456789abcdef", "f(int) [a]+0x1c in b", "f(int) [0x7f04]")
  expect name_of(frame) == "f"
}

test "an @ address stays in the name if an offset follows it" {
  expect name_of("lambda@0x10+0x1c") == "lambda@0x10"
}
