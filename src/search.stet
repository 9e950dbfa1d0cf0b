// Finds the chain that's most like a given one, without scoring them all.
import ./similarity {
  Chain, SeenIn, anchor_depth, has_anchor, is_anchor, plain_score, score, threshold,
}
import ./stacks { max_depth }

// `at` is a position in an Index's chains.
pub data Match { at: Size, percent: Int }

// One version's chains, in which to look for the other version's.
pub type Index {
  pub readonly chains: List<Chain>,
  pub readonly version: SeenIn,
  // For a short name and a depth, the positions of the chains that have that name there.
  holders: Map<(Size, Int), List<Size>>,
  first_at: Map<Chain, Size>,
}
  claim every _, at in @first_at { at < @chains.size }
  claim every at, chain in @chains {
    every depth, frame in chain { lists(@holders, (frame.short_name, depth), at) }
  }

spec fn lists(holders: Map<(Size, Int), List<Size>>, key: (Size, Int), at: Int) -> Bool {
  holders.get(key) is some(positions) and positions.has(at)
}

pub fn Index.new(take chains: List<Chain>, version: SeenIn) -> Index {
  require chains.all(
    chain => chain.all(frame => frame.seen_in == version or frame.seen_in is :both)
  )
  claim result.chains == old chains and result.version == version

  var holders = Map<(Size, Int), List<Size>>(), first_at = Map<Chain, Size>()
  for at, chain in chains {
    for depth, frame in chain {
      holders.get_or_insert((frame.short_name, depth), []).push(at)
    }

    if not first_at.has(chain) { first_at[chain] = at }
  }

  Index { chains, version, holders, first_at }
}

// Whether this is the best of the chains that are sufficiently similar, and the earliest in a tie.
// There's just one such answer, so no way of searching for it can change a fault.
pub spec fn is_closest(answer: Match?, chain: Chain, chains: [Chain]) -> Bool {
  found = answer else return every other in chains { plain_score(chain, other) < threshold }
  found.at < chains.size
    and found.percent == plain_score(chain, chains[found.at]) >= threshold
    and (every other in chains { plain_score(chain, other) <= found.percent })
    and every at in 0..found.at { plain_score(chain, chains[at]) < found.percent }
}

// Scores every one of the chains, which may be of either version.
pub fn closest_of(chain: Chain, chains: [Chain]) -> Match? {
  claim is_closest(result, chain, chains)

  var best: Match? = none
  for at, other in chains {
    best = better(best, Match { at, percent: score(chain, other) })
  }

  best
}

pub fn Index.closest(self, chain: Chain) -> Match? {
  require chain.all(frame => frame.seen_in != @version)
  claim is_closest(result, chain, @chains)

  // Most stacks are in both versions unchanged, and nothing beats a perfect score.
  if @first_at.get(chain) is some(twin) and score(chain, @chains[twin]) == 100 {
    return Match { at: twin, percent: 100 }
  }

  var best: Match? = none
  for at in @candidates(chain) {
    best = better(best, Match { at, percent: score(chain, @chains[at]) })
  }

  best
}

fn better(best: Match?, next: Match) -> Match? {
  if next.percent < threshold { return best }
  if best is some(found) and (found.percent, next.at) > (next.percent, found.at) {
    best
  } else {
    next
  }
}

fn Index.candidates(self, chain: Chain) -> Set<Size> {
  claim every at, other in @chains {
    if has_anchor(chain, other) { result.has(at) }
  }

  var found = Set<Size>()
  for depth, frame in chain {
    spec before = found
    for other_depth in 0..max_depth {
      invariant found.has_all(before)
      invariant every at, other in @chains {
        every j in 0..min(other_depth, other.size) {
          if is_anchor(chain, depth, other, j) { found.has(at) }
        }
      }

      if min(depth, other_depth) >= anchor_depth { continue }
      if @holders.get((frame.short_name, other_depth)) is some(positions) {
        found.extend(positions)
      }
    }
  }

  found
}
