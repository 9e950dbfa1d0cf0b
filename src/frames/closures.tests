// A closure's origin shows in how alike it is to another: 90 if it moved, and 55 if it's unrelated.
import random
import ../similarity { score_of_names }
import ./short_names { expect_to_go_by_its_own_name, shapes }
import ./spellings

// Each form of closure that README.md lists. FROM stands for its function, and N for any number.
const closure_forms: List<Text> = [
  "FROM()::'lambda'()::operator()",
  "FROM(int) const::'lambdaN'(a::B)::operator()",
  "FROM() const &::\{lambda(int)#N}::operator()",
  "FROM(int)::\{lambda(a::B)#N}::operator()",
  "FROM()::$_N::operator()",
  "FROM::$_N::operator()",
  "FROM::<lambda_N>::operator()",
  "FROM::__lN::<lambda_N>::operator()",
  "`FROM'::`N'::<lambda_N>::operator()",
  "FROM::\{\{closure}}",
  "FROM::\{closure#N}",
  "FROM::\{closure#N}::\{closure#N}",
  "FROM::closure$N",
  "FROM.funcN",
  "FROM.funcN.N",
]

// It may be inside others of the same form.
fn closure_in(edit rng: random.Rng, function: Str) -> Text {
  form = spellings.pick(edit rng, closure_forms)
  var name = Text(function)
  for _ in 0..rng.between(1, 3) {
    name = form.replace("N", "{rng.below(200)}").replace("FROM", name)
  }

  name
}

test "a closure has moved if its function has, and not if it keeps only its form" {
  for shape in shapes {
    for form in closure_forms {
      expect_to_go_by_its_own_name(form.replace("N", "1").replace("FROM", shape))
    }
  }
}

test "a closure's function is the same with its parameters or without" {
  expect score_of_names("f(int)::\{lambda()#1}::operator()", "f::\{lambda()#1}::operator()") == 90
}

test "two closures are just as alike as the functions that they came from" (seed: Int) {
  var rng = random.new(seed)
  others: List<Text> = ["NAME", "`anonymous namespace'::NAME", "HOME.(*T).NAME", "HOME::operator<<"]
  for shape in shapes + others {
    was = shape.replace("HOME", "gfx").replace("NAME", "Parse")
    for now in ["net::Parse", shape.replace("HOME", "net").replace("NAME", "Draw"), was] {
      (older, newer) = (closure_in(edit rng, was), closure_in(edit rng, now))

      // A closure is a frame of its own, so it's at most as alike as a function that moved.
      alike = if older == newer { 100 } else { min(score_of_names(was, now), 90) }
      expect (older, newer, score_of_names(older, newer)) == (older, newer, alike)
    }
  }
}

test "a function that only resembles a closure goes by its own name" {
  name = each(
    "HOME.func",
    "HOME.Func1",
    "HOME.func2d",
    "HOME.func1.Draw",
    "HOME::closure",
    "HOME::lambda",
    "HOME::__l2::Local::Draw",
    "`HOME'::`2'::Local::Draw",
    "Call<HOME::closure$0>::Draw",
  )
  expect score_of_names(name.replace("HOME", "gfx"), name.replace("HOME", "net")) == 90
}
