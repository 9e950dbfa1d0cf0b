part of resemblance

pub proof fn same_credits(a: Int, b: Int, f: fn(Int, Int) -> Int, g: fn(Int, Int) -> Int) {
  require every i in 0..a {
    every j in 0..b { f(i, j) == g(i, j) }
  }

  claim best_pairing(a, b, f) == best_pairing(a, b, g)
  decreases a + b

  if a > 0 and b > 0 {
    same_credits(a - 1, b - 1, f, g)
    same_credits(a - 1, b, f, g)
    same_credits(a, b - 1, f, g)
  }
}

pub proof fn no_lower_with_more_credit(
  a: Int,
  b: Int,
  f: fn(Int, Int) -> Int,
  g: fn(Int, Int) -> Int,
) {
  require every i in 0..a {
    every j in 0..b { f(i, j) <= g(i, j) }
  }

  claim percent_paired(a, b, f) <= percent_paired(a, b, g)

  more_credit(a, b, f, g)
}

proof fn more_credit(a: Int, b: Int, f: fn(Int, Int) -> Int, g: fn(Int, Int) -> Int) {
  require every i in 0..a {
    every j in 0..b { f(i, j) <= g(i, j) }
  }

  claim best_pairing(a, b, f) <= best_pairing(a, b, g)
  decreases a + b

  if a > 0 and b > 0 {
    more_credit(a - 1, b - 1, f, g)
    more_credit(a - 1, b, f, g)
    more_credit(a, b - 1, f, g)
  }
}

// One way to pair two stacks is frame by frame.
proof fn at_least_in_step(frames: Int, credit: fn(Int, Int) -> Int, except: Int) {
  require every depth in 0..frames {
    credit(depth, depth) >= if depth == except { 55 } else { 100 }
  }

  claim best_pairing(frames, frames, credit)
    >= 200 * total_weight(frames) - if 0 <= except < frames { 90 * weight(except) } else { 0 }
  decreases frames

  if frames > 0 { at_least_in_step(frames - 1, credit, except) }
}

pub proof fn at_most(a: Int, b: Int, credit: fn(Int, Int) -> Int, most: Int) {
  require most >= 0,
    every i in 0..a {
      every j in 0..b { credit(i, j) <= most }
    }

  claim best_pairing(a, b, credit) <= most * (total_weight(a) + total_weight(b))
  decreases a + b

  if a > 0 and b > 0 {
    at_most(a - 1, b - 1, credit, most)
    at_most(a - 1, b, credit, most)
    at_most(a, b - 1, credit, most)
  }
}

proof fn all_in_step(frames: Int, credit: fn(Int, Int) -> Int) {
  require frames > 0, every depth in 0..frames { credit(depth, depth) == 100 }
  require every i in 0..frames {
    every j in 0..frames { credit(i, j) <= 100 }
  }

  claim percent_paired(frames, frames, credit) == 100

  at_least_in_step(frames, credit, -1)
  at_most(frames, frames, credit, 100)
}

proof fn only_in_step(a: Int, b: Int, credit: fn(Int, Int) -> Int) {
  require a >= 0,
    b >= 0,
    every i in 0..a {
      every j in 0..b { credit(i, j) <= 100 }
    }

  claim if best_pairing(a, b, credit) >= 100 * (total_weight(a) + total_weight(b)) {
    a == b and every depth in 0..a { credit(depth, depth) == 100 }
  }

  decreases a + b

  if a > 0 and b > 0 {
    only_in_step(a - 1, b - 1, credit)
    at_most(a - 1, b - 1, credit, 100)
    at_most(a - 1, b, credit, 100)
    at_most(a, b - 1, credit, 100)
  }
}

proof fn mirrored(a: Int, b: Int, f: fn(Int, Int) -> Int, g: fn(Int, Int) -> Int) {
  require every i in 0..a {
    every j in 0..b { f(i, j) == g(j, i) }
  }

  claim best_pairing(a, b, f) == best_pairing(b, a, g)
  decreases a + b

  if a > 0 and b > 0 {
    mirrored(a - 1, b - 1, f, g)
    mirrored(a - 1, b, f, g)
    mirrored(a, b - 1, f, g)
  }
}
