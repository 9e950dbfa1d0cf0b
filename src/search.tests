import random
import ./similarity { Frame }
import ./stacks { max_depth }

// Chains over a few names, so that many of them overlap. Several names share the last short name.
fn random_chain(edit rng: random.Rng, seen_in: [SeenIn]) -> Chain {
  frames = List
    .filled_by(16, name => Frame {
      name,
      short_name: min(name / 2, 5),
      seen_in: SeenIn.all[name % 3],
    })
    .filter(frame => seen_in.has(frame.seen_in))
  List.filled_by(rng.between(1, max_depth), _ => frames[rng.below(frames.size)])
}

fn score_them_all(wanted: Chain, chains: [Chain]) -> Match? {
  var best: Match? = none
  for at, chain in chains {
    percent = score(wanted, chain)
    if percent > (best?.percent else threshold - 1) { best = Match { at, percent } }
  }

  best
}

test "the closest of any chains is the first with the best score" (seed: Int) {
  var rng = random.new(seed)
  chains = List.filled_by(rng.below(20), _ => random_chain(edit rng, SeenIn.all))
  wanted = random_chain(edit rng, SeenIn.all)
  expect closest_of(wanted, chains) == score_them_all(wanted, chains)
}

test "the index finds what scoring every chain would" (seed: Int) {
  var rng = random.new(seed)
  (version, other): (SeenIn, SeenIn) = each((:older, :newer), (:newer, :older))
  chains = List.filled_by(rng.below([20, 1000][rng.below(2)]), _ => random_chain(edit rng, [
    version,
    :both,
  ]))
  wanted = random_chain(edit rng, [other, :both])
  expect Index.new(chains, version).closest(wanted) == score_them_all(wanted, chains)
}

// What a depth has in every stack of a feed.
type Layer =
  | own
  | moved
  | kept
  | run
  | run_or_own
  | run_or_moved
  | few_methods
  | few_callers
  | event_loop

// The frame at this depth of a version's stack of this number.
fn Layer.frame(self, edit rng: random.Rng, version: SeenIn, number: Size, depth: Size) -> Frame {
  in_both = 100 + (number * max_depth + depth) * 3
  name = in_both + if version is :older { 1 } else { 2 }
  is_run = self is :run or (self is :run_or_own | :run_or_moved and rng.chance(0.2))
  if is_run { return Frame { name, short_name: 0, seen_in: version } }
  caller = 10 + depth * 10 + if self is :few_callers { rng.below(10) } else { 0 }
  match self {
    :moved | :run_or_moved => Frame { name, short_name: in_both, seen_in: version }
    :kept => Frame { name: in_both, short_name: 0, seen_in: :both }
    :few_methods => Frame { name, short_name: rng.below(3), seen_in: version }
    :few_callers | :event_loop => Frame { name: caller, short_name: caller, seen_in: :both }
    else => Frame { name, short_name: name, seen_in: version }
  }
}

test "a search scores few of the chains, however many of their functions share a short name" (
  seed: Int,
) {
  var rng = random.new(seed)
  layers = List.filled_by(rng.between(1, max_depth), _ => Layer.all[rng.below(Layer.all.size)])

  chains: List<Chain> = List.filled_by(4000, number => {
    List.filled_by(layers.size, depth => layers[depth].frame(edit rng, :older, number, depth))
  })

  wanted: Chain =
    List.filled_by(layers.size, depth => layers[depth].frame(edit rng, :newer, 7, depth))
  expect Index.new(chains, :older).search(wanted).scored < 1000
}
