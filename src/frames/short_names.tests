// A function that keeps its short name has moved, and scores 90. Any other rename scores 55.
import random
import ../similarity { score_of, score_of_names }
import ./spellings

// How compilers write a function, for which NAME stands. Its namespace or class is HOME.
pub const shapes: List<Text> = [
  "HOME::NAME",
  "app.HOME.NAME",
  "HOME:NAME",
  "(anonymous namespace)::HOME::NAME",
  "HOME<a::B, c::D>::NAME",
  "<HOME::T as core::Trait>::NAME",
  "HOME::\{impl#0}::NAME",
  "HOME::<impl [T]>::NAME",
  "HOME.part.NAME",
  "HOME.cold.NAME",
  "HOME::NAME<std::string>",
  "HOME::NAME<HOME::A, std::vector<HOME::B> >",
  "HOME::NAME::<HOME::A>",
  "HOME::NAME<void (*)(HOME::A)>",
  "HOME.NAME[go.shape.int]",
  "HOME::NAME[abi:cxx11]",
  "-[HOME NAME]",
  "-[HOME NAME:]",
  "+[HOME(Extra) NAME:with:]",
]

// What they add for a piece or a copy of that function.
const piece_endings: List<Text> = [
  "", ".cold", ".cold.1", ".isra.0", ".part.12", ".constprop.0.isra.0", ".llvm.8812",
]

// NAME and HOME in `name` are as in the shapes.
pub fn expect_to_go_by_its_own_name(name: Str) {
  was = name.replace("HOME", "gfx").replace("NAME", "Parse")
  moved = name.replace("HOME", "render").replace("NAME", "Parse")
  other = name.replace("HOME", "gfx").replace("NAME", "Draw")
  expect (name, score_of_names(was, moved), score_of_names(was, other)) == (name, 90, 55)
}

test "a function has moved if it keeps its own name, and not if it keeps only what's around it" {
  for shape in shapes {
    for ending in piece_endings { expect_to_go_by_its_own_name(shape + ending) }
  }
}

test "a template for another type hasn't moved" {
  expect score_of_names("drop<css::Rule>", "drop<av1::Frame>") == 55
}

// They differ by little, and their endings may be the same.
fn two_libraries(edit rng: random.Rng) -> List<Text> {
  stems: List<Text> = ["gpu", "g_pu", "libgpu", "a.gpu", "b.gpu", "a:gpu", "gpu.so.1"]
  endings: List<Text> = [".dll", ".DLL", ".exe", ".Exe", ".dylib", ".so", ".SO.6", ".so.1.20.6"]
  rng.sample(stems, 2).map(stem => stem + spellings.pick(edit rng, endings))
}

test "two libraries are only as alike as two unrelated functions, at any depth" (seed: Int) {
  var rng = random.new(seed)
  libraries = two_libraries(edit rng)
  inner = ["a", "b", "c"].first_items(rng.below(4)).join(" ")
  outer = ["d", "e"].first_items(rng.below(3)).join(" ")
  expect score_of(["{inner} {libraries[0]} {outer}"], ["{inner} {libraries[1]} {outer}"])
    == score_of(["{inner} one {outer}"], ["{inner} other {outer}"])
}

test "a library is still recognized in another folder or in capitals" {
  newer = each("NV.DLL", "/opt/2/nv.dll", `C:\2\nv.dll`)
  expect score_of(["nv.dll"], [newer]) == 90
}

test "a function whose name only resembles a library's may still move" {
  ending = each("solve", "also", "so6", "so.x", "so.6x", "so..6", "dll.6", "6")
  expect score_of(["a.{ending}"], ["b.{ending}"]) == 90
}
