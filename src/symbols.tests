test "parentheses inside a name are kept" {
  expect function_name("(anonymous namespace)::f(int)") == "(anonymous namespace)::f"
  expect function_name("unbalanced)") == "unbalanced)"
}

test "an offset is dropped from parentheses that it ends, or that were cut short" {
  frame = each("libxul.so(f+0x1c)", "libxul.so(f+0x1c) [0x7ffe]", "libxul.so(f+0x1c [xul]")
  expect function_name(frame) == "libxul.so(f"
}
