// How alike two stacks are, allowing for functions that were renamed between the versions.
import ./frames/short_names { short_name_of }
import ./resemblance { Corpus, best_pairing, has_name, percent_paired, same_credits }
import ./stacks { Stack, max_depth }

// Stacks are sufficiently similar if they score this many percent.
pub const threshold = 70

// What a frame is worth at each depth. The function that crashed counts most, so two stacks aren't
// similar just because they have the same callers.
const weights = [7, 4, 3, 2, 2, 2]

// How a function in one stack relates to a function in another.
pub table Likeness | percent: u8 {
  same             | 100
  moved            | 90  // Renamed, but only its namespace, its class or its style of spelling.
  renamed          | 55  // This is too little for a stack to match by renames alone.
  different        | 0
}

pub type SeenIn = older | newer | both

// A function, with its names as numbers. The short name leaves out what a move changes.
pub data Frame { name: Size, short_name: Size, seen_in: SeenIn }

// A stack in the form that's compared.
pub type Chain = List<Frame> where 1 <= it.size <= max_depth

// The functions in both versions' stacks.
pub type Functions { names: Names, pub readonly corpus: ProofOnly<Corpus> }
  claim every name: Text {
    @names.is_in(:older, name) == has_name(@corpus.older, name)
      and @names.is_in(:newer, name) == has_name(@corpus.newer, name)
  }

// Gives each name and each short name a number of its own.
type Names { frames: Map<Text, Frame> = Map(), short_names: Set<List<u8>> = Set() }
  claim every at, entry in @frames.entry_list() { entry.value.name == at }
  claim every name, frame in @frames {
    @short_names.keys().get(frame.short_name) == short_name_of(name)
  }

spec fn Names.is_in(self, version: SeenIn, name: Str) -> Bool {
  @frames.get(name) is some(frame) and (frame.seen_in == version or frame.seen_in is :both)
}

pub spec fn Functions.is_chain_of(self, chain: [Frame], stack: Stack) -> Bool {
  chain.size == stack.size and every at, name in stack { @names.frames.get(name) == chain[at] }
}

pub fn Functions.new(older: [Stack], newer: [Stack]) -> Functions {
  claim identical(result.corpus, Corpus { older, newer })

  var names = Names {}
  names.add_all(older, :older)
  names.add_all(newer, :newer)
  Functions { names, corpus: proof_only(Corpus { older, newer }) }
}

fn Names.add_all(edit self, stacks: [Stack], seen_in: SeenIn) {
  claim every name: Text { @has_gained(old self, name, seen_in, has_name(stacks, name)) }

  for at, stack in stacks {
    for depth, name in stack {
      invariant every other: Text {
        @has_gained(
          old self,
          other,
          seen_in,
          has_name(stacks[..at], other) or stack[..depth].has(other),
        )
      }

      @add(name, seen_in)
    }
  }
}

spec fn Names.has_gained(self, before: Names, name: Str, seen_in: SeenIn, is_added: Bool) -> Bool {
  @is_in(:older, name) == (before.is_in(:older, name) or is_added and seen_in is not :newer)
    and @is_in(:newer, name) == (before.is_in(:newer, name) or is_added and seen_in is not :older)
}

fn Names.add(edit self, name: Str, seen_in: SeenIn) {
  claim every other: Text { @has_gained(old self, other, seen_in, other == name) }

  if edit @frames.get(name) is some(frame) {
    if frame.seen_in != seen_in { frame.seen_in = :both }
    return
  }

  short = short_name_of(name)
  @short_names.add(short)
  short_name = @short_names.position(short) else panic("the short name was just added")
  @frames[name] = Frame { name: @frames.size, short_name, seen_in }
}

// The stack has to be one of those that were passed to `new`.
pub fn Functions.chain(self, stack: Stack) -> Chain {
  claim @is_chain_of(result, stack)

  stack.map(name => @names.frames[name])
}

pub proof fn chains_score_as_their_stacks(
  functions: Functions,
  a: Stack,
  b: Stack,
  chain_a: [Frame],
  chain_b: [Frame],
) {
  require functions.is_chain_of(chain_a, a), functions.is_chain_of(chain_b, b)
  claim plain_score(chain_a, chain_b) == functions.corpus.percent_alike(a, b)

  same_credits(
    a.size,
    b.size,
    (i, j) => credit_at(chain_a, i, chain_b, j),
    (i, j) => functions.corpus.credit_at(a, i, b, j),
  )
}

// A rename makes the old name vanish and a new one appear. If either version has both names, they
// are two functions, however alike they look.
pub fn likeness(a: Frame, b: Frame) -> Likeness {
  if a == b { return :same }
  if a.seen_in == b.seen_in or a.seen_in is :both or b.seen_in is :both { return :different }
  if a.short_name == b.short_name { :moved } else { :renamed }
}

spec fn credit_at(a: [Frame], i: Int, b: [Frame], j: Int) -> Int {
  if a.get(i) is some(frame) and b.get(j) is some(other) {
    likeness(frame, other).percent
  } else {
    0
  }
}

pub spec fn plain_score(a: [Frame], b: [Frame]) -> Int {
  opaque
  percent_paired(a.size, b.size, (i, j) => credit_at(a, i, b, j))
}

spec fn credit_bound_at(a: [Frame], i: Int, b: [Frame], j: Int, known: Int) -> Int {
  if j < known { credit_at(a, i, b, j) } else { 100 }
}

spec fn best_of(a: [Frame], i: Int, b: [Frame], j: Int, known: Int) -> Int {
  best_pairing(i, j, (x, y) => credit_bound_at(a, x, b, y, known))
}

// What `score_bound` works out, as `plain_score` is what `score` does.
pub spec fn plain_bound(a: [Frame], b: [Frame], known: Int) -> Int {
  opaque
  percent_paired(a.size, b.size, (i, j) => credit_bound_at(a, i, b, j, known))
}

pub proof fn all_known(a: Chain, b: Chain) { claim plain_bound(a, b, b.size) == plain_score(a, b) }

pub proof fn no_score_is_above_its_bound(a: Chain, b: Chain, other: Chain, known: Int) {
  require other.size == b.size
  require every j, frame in b {
    j >= known or every own in a {
      likeness(own, other[j]).percent <= likeness(own, frame).percent
    }
  }

  claim plain_score(a, other) <= plain_bound(a, b, known)

  resemblance.no_lower_with_more_credit(
    a.size,
    b.size,
    (i, j) => credit_at(a, i, other, j),
    (i, j) => credit_bound_at(a, i, b, j, known),
  )
}

// Pairs up the frames of two chains in order, in the way that matches the most weight, and returns
// that as a percentage of all their weight. A frame that was added or inlined is left unpaired.
pub fn score(a: Chain, b: Chain) -> Int {
  claim result == plain_score(a, b)

  proof all_known(a, b)
  score_bound(a, b, b.size)
}

// The most that `a` could score against `b`, if only the first `known` frames of `b` stayed as they
// are. Each of the others is taken to be the same as whichever frame it's paired with.
pub fn score_bound(a: Chain, b: Chain, known: Int) -> Int {
  claim result == plain_bound(a, b, known)

  // best[j] is the most that the frames of `a` so far can match with the first j frames of `b`.
  var best = [0; max_depth + 1]
  for i, frame in a {
    invariant every k in 0..=b.size { best[k] == best_of(a, i, b, k, known) }

    var without_either = 0
    for j, other in b {
      invariant without_either == best_of(a, i, b, j, known)
      invariant every k in 0..=b.size {
        best[k] == best_of(a, if k <= j { i + 1 } else { i }, b, k, known)
      }

      credit = if j < known { likeness(frame, other) } else { Likeness.same }
      paired = without_either + (weights[i] + weights[j]) * credit.percent
      without_either = best[j + 1]
      best[j + 1] = max(paired, max(best[j], best[j + 1]))
    }
  }

  best[b.size] / (weights[..a.size].sum() + weights[..b.size].sum())
}
