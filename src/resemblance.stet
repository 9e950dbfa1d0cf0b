// What "similar" means in the claims: slow and plain, and with numbers of its own. It must stay
// apart from the code in similarity.stet, which is proved to agree with it.
part proofs/resemblance

import ./frames/short_names { short_name_of }
import ./stacks { Stack }

// All the stacks of both versions, which decide what can pass for a rename.
pub spec data Corpus { older: [Stack], newer: [Stack] }

pub spec fn has_name(stacks: [Stack], name: Str) -> Bool {
  any stack in stacks { stack.has(name) }
}

spec fn Corpus.could_be_renamed(self, from: Str, to: Str) -> Bool {
  not has_name(@newer, from) and not has_name(@older, to)
}

pub spec fn Corpus.credit(self, a: Str, b: Str) -> Int {
  if a == b { return 100 }
  if not @could_be_renamed(a, b) and not @could_be_renamed(b, a) { return 0 }
  if short_name_of(a) == short_name_of(b) { 90 } else { 55 }
}

pub spec fn Corpus.credit_at(self, a: Stack, i: Int, b: Stack, j: Int) -> Int {
  if a.get(i) is some(name) and b.get(j) is some(other) { @credit(name, other) } else { 0 }
}

pub spec fn Corpus.percent_alike(self, a: Stack, b: Stack) -> Int {
  opaque
  percent_paired(a.size, b.size, (i, j) => @credit_at(a, i, b, j))
}

spec fn weight(depth: Int) -> Int {
  if depth == 0 { 7 } else if depth == 1 { 4 } else if depth == 2 { 3 } else { 2 }
}

pub spec fn total_weight(frames: Int) -> Int {
  claim result >= 0 and (frames <= 0 or result > 0)
  decreases frames

  if frames <= 0 { 0 } else { total_weight(frames - 1) + weight(frames - 1) }
}

// The most that any pairing, in order, can match of two stacks' first `a` and first `b` frames.
// `credit` is the percentage that the frames at two depths earn if they're paired.
pub spec fn best_pairing(a: Int, b: Int, credit: fn(Int, Int) -> Int) -> Int {
  decreases a + b

  if a <= 0 or b <= 0 { return 0 }
  last_pair = (weight(a - 1) + weight(b - 1)) * credit(a - 1, b - 1)
  max(
    best_pairing(a - 1, b - 1, credit) + last_pair,
    max(best_pairing(a - 1, b, credit), best_pairing(a, b - 1, credit)),
  )
}

pub spec fn percent_paired(a: Int, b: Int, credit: fn(Int, Int) -> Int) -> Int {
  if a <= 0 or b <= 0 {
    0
  } else {
    best_pairing(a, b, credit) / (total_weight(a) + total_weight(b))
  }
}

pub proof fn equal_stacks_are_just_alike(corpus: Corpus, a: Stack, b: Stack) {
  require a == b
  claim corpus.percent_alike(a, b) == 100

  all_in_step(a.size, (i, j) => corpus.credit_at(a, i, b, j))
}

pub proof fn only_equal_stacks_are_just_alike(corpus: Corpus, a: Stack, b: Stack) {
  require corpus.percent_alike(a, b) >= 100
  claim a == b

  only_in_step(a.size, b.size, (i, j) => corpus.credit_at(a, i, b, j))
  prove a.size == b.size
  prove every at in 0..a.size { corpus.credit_at(a, at, b, at) == 100 }
}

pub proof fn either_stack_may_come_first(corpus: Corpus, a: Stack, b: Stack) {
  claim corpus.percent_alike(a, b) == corpus.percent_alike(b, a)

  mirrored(
    a.size,
    b.size,
    (i, j) => corpus.credit_at(a, i, b, j),
    (i, j) => corpus.credit_at(b, i, a, j),
  )
}

// Whether `now` is `was` with one function renamed, and at least one other left as it was.
pub spec fn Corpus.is_one_rename(self, was: Stack, now: Stack, depth: Int) -> Bool {
  was.size == now.size >= 2
    and 0 <= depth < was.size
    and @could_be_renamed(was[depth], now[depth])
    and every at, name in was { at == depth or now[at] == name }
}

pub proof fn one_rename_leaves_a_stack_similar(corpus: Corpus, was: Stack, now: Stack, depth: Int) {
  require corpus.is_one_rename(was, now, depth)
  claim corpus.percent_alike(now, was) >= 70

  at_least_in_step(now.size, (i, j) => corpus.credit_at(now, i, was, j), depth)
}

pub spec fn share_no_short_name(a: Stack, b: Stack) -> Bool {
  every name in a {
    every other in b { short_name_of(name) != short_name_of(other) }
  }
}

pub proof fn renames_alone_make_nothing_similar(corpus: Corpus, a: Stack, b: Stack) {
  require share_no_short_name(a, b)
  claim corpus.percent_alike(a, b) < 70

  at_most(a.size, b.size, (i, j) => corpus.credit_at(a, i, b, j), 55)
}
