// What "similar" means in the claims: slow and plain, and with numbers of its own. It must stay
// apart from the code in similarity.stet, which is proved to agree with it.

spec fn weight(depth: Int) -> Int {
  if depth == 0 { 7 } else if depth == 1 { 4 } else if depth == 2 { 3 } else { 2 }
}

pub spec fn total_weight(frames: Int) -> Int {
  claim result >= 0 and (frames <= 0 or result > 0)
  decreases frames

  if frames <= 0 { 0 } else { total_weight(frames - 1) + weight(frames - 1) }
}

// The most that any pairing, in order, can match of two stacks' first `a` and first `b` frames.
// `credit` is the percentage that the frames at two depths earn if they're paired.
pub spec fn best_pairing(a: Int, b: Int, credit: fn(Int, Int) -> Int) -> Int {
  decreases a + b

  if a <= 0 or b <= 0 { return 0 }
  last_pair = (weight(a - 1) + weight(b - 1)) * credit(a - 1, b - 1)
  max(
    best_pairing(a - 1, b - 1, credit) + last_pair,
    max(best_pairing(a - 1, b, credit), best_pairing(a, b - 1, credit)),
  )
}

pub spec fn percent_paired(a: Int, b: Int, credit: fn(Int, Int) -> Int) -> Int {
  if a <= 0 or b <= 0 {
    0
  } else {
    best_pairing(a, b, credit) / (total_weight(a) + total_weight(b))
  }
}
