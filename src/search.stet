// Finds the chain that's most like a given one, without scoring them all.
part proofs/search

import ./branches { Branch, FrameKey, key_of }
import ./similarity {
  Chain, SeenIn, all_known, highest_score, hoped_score, no_score_is_above_its_hope, plain_score,
  score, threshold,
}

// `at` is a position in the chains that were searched.
pub data Match { at: Size, percent: Int }

// Whether this is the best of the chains that are sufficiently similar, and the earliest in a tie.
// There's just one such answer, so no way of searching for it can change a fault.
pub spec fn is_closest(answer: Match?, chain: Chain, chains: [Chain]) -> Bool {
  found = answer else return every other in chains { plain_score(chain, other) < threshold }
  found.at < chains.size
    and found.percent == plain_score(chain, chains[found.at]) >= threshold
    and (every other in chains { plain_score(chain, other) <= found.percent })
    and every at in 0..found.at { plain_score(chain, chains[at]) < found.percent }
}

fn Match.beats(self, best: Match?) -> Bool {
  if @percent < threshold { return false }
  found = best else return true
  @percent > found.percent or @percent == found.percent and @at < found.at
}

// Scores every one of the chains, which may be of either version.
pub fn closest_of(chain: Chain, chains: [Chain]) -> Match? {
  claim is_closest(result, chain, chains)

  var best: Match? = none
  for at, other in chains {
    next = Match { at, percent: score(chain, other) }
    if next.beats(best) { best = next }
  }

  best
}

// One version's chains, in which to look for the other version's.
pub type Index {
  pub readonly chains: List<Chain>,
  pub readonly version: SeenIn,
  by_size: List<Branch>,
}
  claim are_of_version(@chains, @version)
  claim every branch in @by_size { branch.chains == @chains and branch.agrees_from(0) }
  claim every at in 0..@chains.size {
    any branch in @by_size { branch.positions.has(at) }
  }

spec fn are_of_version(chains: [Chain], version: SeenIn) -> Bool {
  every chain in chains {
    every frame in chain { frame.seen_in == version or frame.seen_in is :both }
  }
}

pub fn Index.new(take chains: List<Chain>, version: SeenIn) -> Index {
  require chains.all(chain => {
    chain.all(frame => frame.seen_in == version or frame.seen_in is :both)
  })

  claim result.chains == old chains and result.version == version

  positions: List<Size> = List.filled_by(chains.size, at => at)
  var by_size = List<Branch>()
  for _, part in positions.group_by(at => chains[at].size) {
    by_size.push(Branch.new(chains, part))
  }

  Index { chains, version, by_size }
}

pub fn Index.closest(self, chain: Chain) -> Match? {
  require chain.all(frame => frame.seen_in != @version)
  claim is_closest(result, chain, @chains)

  @search(chain).best
}

// `scored` counts the scores that were worked out, which is how the tests measure a search's work.
data Search { best: Match? = none, scored: Size = 0 }

// The chain to look for, and each of its frames' keys once.
data Wanted { chain: Chain, keys: List<FrameKey> }

fn Index.search(self, chain: Chain) -> Search {
  require chain.all(frame => frame.seen_in != @version)
  claim is_closest(result.best, chain, @chains)

  var keys = List<FrameKey>(), search = Search {}
  for frame in chain { keys.push_unique(key_of(frame)) }
  wanted = Wanted { chain, keys }
  @try_each(@by_size.map(branch => branch), wanted, edit search)
  prove every at in 0..@chains.size { is_settled(at, search.best, chain, @chains) }
  search
}

// The most promising branch goes first, so that what's found in it rules out the others.
fn Index.try_each(self, branches: [read Branch], wanted: Wanted, edit search: Search) {
  proved require wanted.suits(self), every branch in branches { branch.chains == @chains }
  claim has_improved(search.best, old search.best, wanted.chain, @chains)
  claim every branch in branches { is_searched(branch, search.best, wanted, @chains) }

  hopes = branches.map(branch => @hope_of(branch, wanted))
  search.scored += hopes.size
  var order = List.filled_by(hopes.size, at => at)
  order.sort_by(at => -hopes[at].percent)
  prove every at in 0..branches.size { order.has(at) }
  for done, at in order {
    invariant has_improved(search.best, old search.best, wanted.chain, @chains)
    invariant every tried in order[..done] {
      is_searched(branches[tried], search.best, wanted, @chains)
    }

    @try_one(branches[at], hopes[at], wanted, edit search)
  }
}

fn Index.try_one(self, branch: Branch, hope: Match, wanted: Wanted, edit search: Search) {
  proved require wanted.suits(self),
    branch.chains == @chains,
    is_hope_of(hope, branch, wanted.chain)
  claim has_improved(search.best, old search.best, wanted.chain, @chains)
  claim is_searched(branch, search.best, wanted, @chains)

  proof no_chain_beats_the_hope(self, branch, hope, wanted)
  if not hope.beats(search.best) { return }
  if branch.depth == @chains[hope.at].size {
    // No frame was left to guess at, so that's the first chain's true score.
    proof all_known(wanted.chain, @chains[hope.at])
    search.best = hope
  } else if branch.parts_for(wanted.keys) is some(parts) {
    @try_each(parts, wanted, edit search)
  } else {
    search.scored += branch.positions.size
    for at in branch.positions {
      next = Match { at, percent: score(wanted.chain, @chains[at]) }
      if next.beats(search.best) { search.best = next }
    }
  }
}

// None of the chains that the search counts on this branch for is a better match than this.
fn Index.hope_of(self, branch: Branch, wanted: Wanted) -> Match {
  proved require branch.chains == @chains
  claim is_hope_of(result, branch, wanted.chain)

  percent = highest_score(wanted.chain, @chains[branch.first], branch.depth)
  Match { at: branch.first, percent }
}
