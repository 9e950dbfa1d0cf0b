// Finds the chain that's most like a given one, without scoring them all.
import ./similarity {
  Chain, anchor_depth, has_anchor, is_anchor, no_score_is_above_100, plain_score, score, threshold,
}
import ./stacks { max_depth }

// `at` is a position in an Index's chains.
pub data Match { at: Size, percent: Int }

pub type Index {
  pub readonly chains: List<Chain> = [],
  // For a short name and a depth, the positions of the chains that have that name there.
  holders: Map<(Size, Int), List<Size>> = Map(),
  first_at: Map<Chain, Size> = Map(),
}
  claim every _, at in @first_at { at < @chains.size }
  claim every at, chain in @chains {
    every depth, frame in chain { lists(@holders, (frame.short_name, depth), at) }
  }

spec fn lists(holders: Map<(Size, Int), List<Size>>, key: (Size, Int), at: Int) -> Bool {
  holders.get(key) is some(positions) and positions.has(at)
}

pub fn Index.new() -> Index { Index {} }

pub fn Index.add(edit self, chain: Chain) {
  claim @chains == old @chains + [chain]

  at = @chains.size
  for depth, frame in chain {
    invariant every earlier, other in @chains {
      every d, each_frame in other { lists(@holders, (each_frame.short_name, d), earlier) }
    }

    invariant every d in 0..depth { lists(@holders, (chain[d].short_name, d), at) }

    @holders.get_or_insert((frame.short_name, depth), []).push(at)
  }

  if not @first_at.has(chain) { @first_at[chain] = at }
  @chains.push(chain)
}

// Returns the best of the chains that are sufficiently similar, and the earliest if there's a tie.
pub fn Index.closest(self, chain: Chain) -> Match? {
  claim (result is none) == every other in @chains { plain_score(chain, other) < threshold }
  claim if result is some(found) {
    found.at < @chains.size and found.percent == plain_score(chain, @chains[found.at]) >= threshold
  }

  claim if result is some(found) {
    every other in @chains { plain_score(chain, other) <= found.percent }
  }

  prove every other in @chains { plain_score(chain, other) <= 100 } by {
    no_score_is_above_100(chain, other)
  }

  // Most stacks are in both versions unchanged, and nothing beats a perfect score.
  if @first_at.get(chain) is some(twin) and score(chain, @chains[twin]) == 100 {
    return Match { at: twin, percent: 100 }
  }

  prove every other in @chains { plain_score(chain, other) == score(chain, other) }
  var best: Match? = none
  for at in @candidates(chain) {
    percent = score(chain, @chains[at])
    if percent < threshold { continue }
    if best is some(found) and (found.percent, at) > (percent, found.at) { continue }
    best = Match { at, percent }
  }

  best
}

fn Index.candidates(self, chain: Chain) -> Set<Size> {
  claim every at, other in @chains {
    if has_anchor(chain, other) { result.has(at) }
  }

  var found = Set<Size>()
  for depth, frame in chain {
    spec before = found
    for other_depth in 0..max_depth {
      invariant found.has_all(before)
      invariant every at, other in @chains {
        every j in 0..min(other_depth, other.size) {
          if is_anchor(chain, depth, other, j) { found.has(at) }
        }
      }

      if min(depth, other_depth) >= anchor_depth { continue }
      if @holders.get((frame.short_name, other_depth)) is some(positions) {
        found.extend(positions)
      }
    }
  }

  found
}
