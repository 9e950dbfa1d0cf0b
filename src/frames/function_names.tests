import ./symbols { name_of }

test "parentheses inside a name are kept" {
  expect function_name("(anonymous namespace)::f(int)") == "(anonymous namespace)::f"
  expect function_name("unbalanced)") == "unbalanced)"
}

test "a decimal number is only an offset at the end, or before a last note" {
  (frame, name) = each(
    ("f + 1 + 2", "f + 1"),
    ("f + 32 (a) (b)", "f + 32 (a)"),
    ("f + 32(int)", "f + 32"),
    ("f + 32 bytes", "f + 32 bytes"),
    ("f + 32a", "f + 32a"),
    ("f +32", "f +32"),
    ("f(N + 1)", "f"),
    ("operator + (A, B)", "operator +"),
    ("f(int) (a.cpp:14)", "f(int)"),
  )
  expect name_of(frame) == name
}

test "square brackets stay unless they're closed, follow a space and end the name" {
  frame = each("[0x7f04]", "f[a]", "f [a][b]", "f [a] []", "f [a", "f a]", "f [a]::g")
  expect name_of(frame) == frame
}

test "an ending goes, whatever else was written after it" {
  frame = each("f [a](int)", "f [a]::h0123456789abcdef", "f(int) [a]+0x1c in b", "f(int) [0x7f04]")
  expect name_of(frame) == "f"
}

test "an @ address stays in the name if an offset follows it" {
  expect name_of("lambda@0x10+0x1c") == "lambda@0x10"
}
