fn stack(names: Str) -> Stack { names.words().map(name => Text(name)) }

// The first stack of each version is scored. The others only add to the names that it has.
pub fn score_of(older: [Str], newer: [Str]) -> Int {
  functions = Functions.new(older.map(stack), newer.map(stack))
  score(functions.chain(stack(older[0])), functions.chain(stack(newer[0])))
}

// The score of two stacks that have one frame each.
pub fn score_of_names(older: Str, newer: Str) -> Int {
  (was, now): (Stack, Stack) = ([older], [newer])
  functions = Functions.new([was], [now])
  score(functions.chain(was), functions.chain(now))
}

test "a stack scores 100 against itself" {
  names = each("a", "a b", "a b c d e f")
  expect score_of([names], [names]) == 100
}

test "the three innermost frames are enough, and two aren't" {
  expect score_of(["a b c d e f", "x y z"], ["a b c x y z"]) == threshold
  expect score_of(["a b c d e f", "w x y z"], ["a b w x y z"]) == 55
}

test "a frame may be added or inlined" {
  expect score_of(["a b c d e f"], ["a wrapper b c d e"]) == 85
  expect score_of(["a b c d e f"], ["helper a b c d e"]) == 77
}

test "the function that crashed may be renamed" {
  expect score_of(["a b c d e f"], ["x b c d e f"]) == 84
  expect score_of(["a b"], ["x b"]) == 71
}

test "every function may move to another namespace or style" {
  expect score_of(["gfx::Tiles::FlushAll gfx::Paint"], ["render::flush_all render.paint"]) == 90
}

test "it isn't a rename if either version has both names" {
  expect score_of(["png b c d e f", "jpeg"], ["jpeg b c d e f"]) == 65
  expect score_of(["png b c d e f"], ["jpeg b c d e f", "png"]) == 65
}

test "renames alone aren't enough, even with the outer callers in common" {
  expect score_of(["a b c d e f"], ["u v w x y z"]) == 55
  expect score_of(["a b c d e f"], ["x y z d e f"]) == 68
}

// Tries every way to pair the frames from depths i and j on.
fn plain_best(a: Chain, b: Chain, i: Int, j: Int) -> Int {
  if i == a.size or j == b.size { return 0 }
  paired = (weights[i] + weights[j]) * likeness(a[i], b[j]).percent + plain_best(a, b, i + 1, j + 1)
  max(paired, max(plain_best(a, b, i + 1, j), plain_best(a, b, i, j + 1)))
}

test "the score is that of the best pairing, whichever chain comes first" (a: Chain, b: Chain) {
  expect score(a, b) == plain_best(a, b, 0, 0) / (weights[..a.size].sum() + weights[..b.size].sum())
  expect score(a, b) == score(b, a) and 0 <= score(a, b) <= 100
}
