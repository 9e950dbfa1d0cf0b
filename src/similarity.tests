import random
import ./spellings

fn stack(names: Str) -> Stack { names.words().map(name => Text(name)) }

// The first stack of each version is scored. The others only add to the names that it has.
fn score_of(older: [Str], newer: [Str]) -> Int {
  functions = Functions.new(older.map(stack), newer.map(stack))
  score(functions.chain(stack(older[0])), functions.chain(stack(newer[0])))
}

test "a stack scores 100 against itself" {
  names = each("a", "a b", "a b c d e f")
  expect score_of([names], [names]) == 100
}

test "the three innermost frames are enough, and two aren't" {
  expect score_of(["a b c d e f", "x y z"], ["a b c x y z"]) == threshold
  expect score_of(["a b c d e f", "w x y z"], ["a b w x y z"]) == 55
}

test "a frame may be added or inlined" {
  expect score_of(["a b c d e f"], ["a wrapper b c d e"]) == 85
  expect score_of(["a b c d e f"], ["helper a b c d e"]) == 77
}

test "the function that crashed may be renamed" {
  expect score_of(["a b c d e f"], ["x b c d e f"]) == 84
  expect score_of(["a b"], ["x b"]) == 71
}

test "every function may move to another namespace or style" {
  expect score_of(["gfx::Tiles::FlushAll gfx::Paint"], ["render::flush_all render.paint"]) == 90
}

test "it isn't a rename if either version has both names" {
  expect score_of(["png b c d e f", "jpeg"], ["jpeg b c d e f"]) == 65
  expect score_of(["png b c d e f"], ["jpeg b c d e f", "png"]) == 65
}

test "renames alone aren't enough, even with the outer callers in common" {
  expect score_of(["a b c d e f"], ["u v w x y z"]) == 55
  expect score_of(["a b c d e f"], ["x y z d e f"]) == 68
}

// They differ by little, and their endings may be the same.
fn two_libraries(edit rng: random.Rng) -> List<Text> {
  stems: List<Text> = ["gpu", "g_pu", "libgpu", "a.gpu", "b.gpu", "a:gpu", "gpu.so.1"]
  endings: List<Text> = [".dll", ".DLL", ".exe", ".Exe", ".dylib", ".so", ".SO.6", ".so.1.20.6"]
  rng.sample(stems, 2).map(stem => stem + spellings.pick(edit rng, endings))
}

test "two libraries are only as alike as two unrelated functions, at any depth" (seed: Int) {
  var rng = random.new(seed)
  libraries = two_libraries(edit rng)
  inner = ["a", "b", "c"].first_items(rng.below(4)).join(" ")
  outer = ["d", "e"].first_items(rng.below(3)).join(" ")
  expect score_of(["{inner} {libraries[0]} {outer}"], ["{inner} {libraries[1]} {outer}"])
    == score_of(["{inner} one {outer}"], ["{inner} other {outer}"])
}

test "a library is still recognized in another folder or in capitals" {
  newer = each("NV.DLL", "/opt/2/nv.dll", `C:\2\nv.dll`)
  expect score_of(["nv.dll"], [newer]) == 90
}

test "a function whose name only resembles a library's may still move" {
  ending = each("solve", "also", "so6", "so.x", "so.6x", "so..6", "dll.6", "6")
  expect score_of(["a.{ending}"], ["b.{ending}"]) == 90
}

// How compilers write a function, for which NAME stands. Its namespace or class is HOME.
const shapes: List<Text> = [
  "HOME::NAME",
  "app.HOME.NAME",
  "HOME:NAME",
  "(anonymous namespace)::HOME::NAME",
  "HOME<a::B, c::D>::NAME",
  "<HOME::T as core::Trait>::NAME",
  "HOME::\{impl#0}::NAME",
  "HOME::<impl [T]>::NAME",
  "HOME.part.NAME",
  "HOME.cold.NAME",
  "HOME::NAME<std::string>",
  "HOME::NAME<HOME::A, std::vector<HOME::B> >",
  "HOME::NAME::<HOME::A>",
  "HOME::NAME<void (*)(HOME::A)>",
  "HOME.NAME[go.shape.int]",
  "HOME::NAME[abi:cxx11]",
  "-[HOME NAME]",
  "-[HOME NAME:]",
  "+[HOME(Extra) NAME:with:]",
]

// What they add for a closure in that function, or for a piece or a copy of it.
const pieces: List<Text> = [
  "",
  ".cold",
  ".cold.1",
  ".isra.0",
  ".part.12",
  ".constprop.0.isra.0",
  ".llvm.8812",
  "::\{\{closure}}",
  "::\{closure#0}::\{closure#1}",
  "(int)::\{lambda(a::B)#1}::operator()",
  "::<lambda_1>::operator()",
  "::$_0::operator()",
]

fn score_of_names(older: Str, newer: Str) -> Int {
  (was, now): (Stack, Stack) = ([older], [newer])
  functions = Functions.new([was], [now])
  score(functions.chain(was), functions.chain(now))
}

test "a function has moved if it keeps its own name, and not if it keeps only what's around it" {
  for shape in shapes {
    for piece in pieces {
      name = shape + piece
      was = name.replace("HOME", "gfx").replace("NAME", "Parse")
      moved = name.replace("HOME", "render").replace("NAME", "Parse")
      other = name.replace("HOME", "gfx").replace("NAME", "Draw")
      expect (name, score_of_names(was, moved), score_of_names(was, other)) == (name, 90, 55)
    }
  }
}

test "a closure's function is the same with its parameters or without" {
  expect score_of_names("f(int)::\{lambda()#1}::operator()", "f::\{lambda()#1}::operator()") == 90
}

// Each form of closure that README.md lists. FROM stands for its function, and N for any number.
const closure_forms: List<Text> = [
  "FROM()::'lambda'()::operator()",
  "FROM(int) const::'lambdaN'(a::B)::operator()",
  "FROM() const &::\{lambda(int)#N}::operator()",
  "FROM()::$_N::operator()",
  "FROM::<lambda_N>::operator()",
  "FROM::__lN::<lambda_N>::operator()",
  "`FROM'::`N'::<lambda_N>::operator()",
  "FROM::\{\{closure}}",
  "FROM::\{closure#N}",
  "FROM::closure$N",
  "FROM.funcN",
  "FROM.funcN.N",
]

// It may be inside others of the same form.
fn closure_in(edit rng: random.Rng, function: Str) -> Text {
  form = spellings.pick(edit rng, closure_forms)
  var name = Text(function)
  for _ in 0..rng.between(1, 3) {
    name = form.replace("N", "{rng.below(200)}").replace("FROM", name)
  }

  name
}

test "two closures are just as alike as the functions that they came from" (seed: Int) {
  var rng = random.new(seed)
  others: List<Text> = ["NAME", "`anonymous namespace'::NAME", "HOME.(*T).NAME", "HOME::operator<<"]
  for shape in shapes + others {
    was = shape.replace("HOME", "gfx").replace("NAME", "Parse")
    for now in ["net::Parse", shape.replace("HOME", "net").replace("NAME", "Draw"), was] {
      (older, newer) = (closure_in(edit rng, was), closure_in(edit rng, now))

      // A closure is a frame of its own, so it's at most as alike as a function that moved.
      alike = if older == newer { 100 } else { min(score_of_names(was, now), 90) }
      expect (older, newer, score_of_names(older, newer)) == (older, newer, alike)
    }
  }
}

test "a function that only resembles a closure goes by its own name" {
  name = each(
    "HOME.func",
    "HOME.Func1",
    "HOME.func2d",
    "HOME.func1.Draw",
    "HOME::closure",
    "HOME::lambda",
    "HOME::__l2::Local::Draw",
    "`HOME'::`2'::Local::Draw",
    "Call<HOME::closure$0>::Draw",
  )
  expect score_of_names(name.replace("HOME", "gfx"), name.replace("HOME", "net")) == 90
}

test "a template for another type hasn't moved" {
  expect score_of_names("drop<css::Rule>", "drop<av1::Frame>") == 55
}

// Tries every way to pair the frames from depths i and j on.
fn plain_best(a: Chain, b: Chain, i: Int, j: Int) -> Int {
  if i == a.size or j == b.size { return 0 }
  paired = (weights[i] + weights[j]) * likeness(a[i], b[j]).percent + plain_best(a, b, i + 1, j + 1)
  max(paired, max(plain_best(a, b, i + 1, j), plain_best(a, b, i, j + 1)))
}

test "the score is that of the best pairing, whichever chain comes first" (a: Chain, b: Chain) {
  expect score(a, b) == plain_best(a, b, 0, 0) / (weights[..a.size].sum() + weights[..b.size].sum())
  expect score(a, b) == score(b, a) and 0 <= score(a, b) <= 100
}
