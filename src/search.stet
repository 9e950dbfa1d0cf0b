// Finds the chain that's most like a given one, without scoring them all.
import ./branches { Branch, Key, key_of }
import ./similarity { Chain, SeenIn, highest_score, plain_score, score, threshold }

// `at` is a position in the chains that were searched.
pub data Match { at: Size, percent: Int }

// Whether this is the best of the chains that are sufficiently similar, and the earliest in a tie.
// There's just one such answer, so no way of searching for it can change a fault.
pub spec fn is_closest(answer: Match?, chain: Chain, chains: [Chain]) -> Bool {
  found = answer else return every other in chains { plain_score(chain, other) < threshold }
  found.at < chains.size
    and found.percent == plain_score(chain, chains[found.at]) >= threshold
    and (every other in chains { plain_score(chain, other) <= found.percent })
    and every at in 0..found.at { plain_score(chain, chains[at]) < found.percent }
}

fn Match.beats(self, best: Match?) -> Bool {
  found = best else return @percent >= threshold
  @percent > found.percent or @percent == found.percent and @at < found.at
}

// Scores every one of the chains, which may be of either version.
pub fn closest_of(chain: Chain, chains: [Chain]) -> Match? {
  claim is_closest(result, chain, chains)

  var best: Match? = none
  for at, other in chains {
    next = Match { at, percent: score(chain, other) }
    if next.beats(best) { best = next }
  }

  best
}

// One version's chains, in which to look for the other version's.
pub type Index {
  pub readonly chains: List<Chain>,
  pub readonly version: SeenIn,
  by_size: List<Branch>,
}

pub fn Index.new(take chains: List<Chain>, version: SeenIn) -> Index {
  require chains.all(chain => {
    chain.all(frame => frame.seen_in == version or frame.seen_in is :both)
  })

  claim result.chains == old chains and result.version == version

  positions: List<Size> = List.filled_by(chains.size, at => at)
  by_size = positions.group_by(at => chains[at].size).map((_, part) => Branch.new(chains, part))
  Index { chains, version, by_size }
}

pub fn Index.closest(self, chain: Chain) -> Match? {
  require chain.all(frame => frame.seen_in != @version)
  claim is_closest(result, chain, @chains)

  @search(chain).best
}

// `scored` counts the scores that were worked out, which is how the tests measure a search's work.
data Search { chain: Chain, keys: List<Key>, best: Match? = none, scored: Size = 0 }

fn Index.search(self, chain: Chain) -> Search {
  var search = Search { chain, keys: [] }
  for frame in chain { search.keys.push_unique(key_of(frame)) }
  search.try_each(@by_size.map(branch => branch), @chains)
  search
}

// The most promising branch goes first, so that what's found in it rules out the others.
fn Search.try_each(edit self, branches: [read Branch], chains: [Chain]) {
  var hopes = branches.map(branch => (branch, hope_of(branch, @chain, chains)))
  hopes.sort_by(((_, hope)) => -hope.percent)
  @scored += hopes.size
  for (branch, hope) in hopes {
    if not hope.beats(@best) { continue }
    if branch.depth == chains[hope.at].size {
      @best = hope  // No frame was left to guess at, so that's the first chain's true score.
    } else if branch.parts_for(@keys) is some(parts) {
      @try_each(parts, chains)
    } else {
      @score_each(branch.positions, chains)
    }
  }
}

// No chain that has to be found in this branch is a better match than this.
fn hope_of(branch: Branch, chain: Chain, chains: [Chain]) -> Match {
  first = branch.positions[0]
  Match { at: first, percent: highest_score(chain, chains[first], branch.depth) }
}

fn Search.score_each(edit self, positions: [Size], chains: [Chain]) {
  @scored += positions.size
  for at in positions {
    next = Match { at, percent: score(@chain, chains[at]) }
    if next.beats(@best) { @best = next }
  }
}
