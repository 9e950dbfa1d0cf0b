test "a number or an address has to be a whole word, and in has to follow an address" {
  frame = each("#1", "#1st f", "# f", "#a f", "0x f", "0x7fg f", "0x7f+0x1 f", "@0x7f f", "in f")
  expect call_in(frame) == Call { text: frame }
  expect call_in("#1 in f").text == " in f" and call_in("0x7f #1 f").text == " #1 f"
}

test "a file or a library only goes if it follows the arguments" {
  frame = each(
    "f at a.cpp:14",
    "f(int) at a.cpp:14",
    "f(int) from a.so",
    "Look (a) at me",
    "f (a) at b:",
    "f (a) from",
    "f (a at b:1",
    "f [a (b) from c]+0x1c",
  )
  expect call_in(frame) == Call { text: frame }
}
