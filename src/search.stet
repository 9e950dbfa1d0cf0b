// Finds the chain that's most like a given one, without scoring them all.
part proofs/search

import ./branches { Branch, FrameKey, key_of }
import ./similarity {
  Chain, SeenIn, all_known, no_score_is_above_its_bound, plain_bound, plain_score, score,
  score_bound, threshold,
}

// `at` is a position in the chains that were searched.
pub data Match { at: Size, percent: Int }

// Whether this is the best of the chains that are sufficiently similar, and the earliest in a tie.
// There's just one such answer, so no way of searching for it can change a fault.
pub spec fn is_closest(answer: Match?, chain: Chain, chains: [Chain]) -> Bool {
  found = answer else return every other in chains { plain_score(chain, other) < threshold }
  found.at < chains.size
    and found.percent == plain_score(chain, chains[found.at]) >= threshold
    and (every other in chains { plain_score(chain, other) <= found.percent })
    and every at in 0..found.at { plain_score(chain, chains[at]) < found.percent }
}

// Whether the chain at `at` is a better match than `best`, if this is its score.
fn would_beat(at: Size, percent: Int, best: Match?) -> Bool {
  if percent < threshold { return false }
  found = best else return true
  percent > found.percent or percent == found.percent and at < found.at
}

// Scores every one of the chains, which may be of either version.
pub fn closest_of(chain: Chain, chains: [Chain]) -> Match? {
  claim is_closest(result, chain, chains)

  var best: Match? = none
  for at, other in chains {
    percent = score(chain, other)
    if would_beat(at, percent, best) { best = Match { at, percent } }
  }

  best
}

// One version's chains, in which to look for the other version's.
pub type Index {
  pub readonly chains: List<Chain>,
  pub readonly version: SeenIn,
  by_size: List<Branch>,
}
  claim are_of_version(@chains, @version)
  claim every branch in @by_size { branch.chains == @chains and branch.agrees_from(0) }
  claim every at in 0..@chains.size {
    any branch in @by_size { branch.positions.has(at) }
  }

spec fn are_of_version(chains: [Chain], version: SeenIn) -> Bool {
  every chain in chains {
    every frame in chain { frame.seen_in == version or frame.seen_in is :both }
  }
}

pub fn Index.new(take chains: List<Chain>, version: SeenIn) -> Index {
  require chains.all(chain => {
    chain.all(frame => frame.seen_in == version or frame.seen_in is :both)
  })

  claim result.chains == old chains and result.version == version

  positions: List<Size> = List.filled_by(chains.size, at => at)
  var by_size = List<Branch>()
  for _, part in positions.group_by(at => chains[at].size) {
    by_size.push(Branch.new(chains, part))
  }

  Index { chains, version, by_size }
}

pub fn Index.closest(self, chain: Chain) -> Match? {
  require chain.all(frame => frame.seen_in != @version)
  claim is_closest(result, chain, @chains)

  @search(chain).best
}

// `scored` counts the scores that were worked out, which is how the tests measure a search's work.
data Search { best: Match? = none, scored: Size = 0 }

// The chain to look for, and each of its frames' keys once.
data Wanted { chain: Chain, keys: List<FrameKey> }

fn Index.search(self, chain: Chain) -> Search {
  require chain.all(frame => frame.seen_in != @version)
  claim is_closest(result.best, chain, @chains)

  var keys = List<FrameKey>(), search = Search {}
  for frame in chain { keys.push_unique(key_of(frame)) }
  wanted = Wanted { chain, keys }
  @try_each(@by_size.map(branch => branch), wanted, edit search)
  prove every at in 0..@chains.size { is_settled(at, search.best, chain, @chains) }
  search
}

// The most promising branch goes first, so that what's found in it rules out the others.
fn Index.try_each(self, branches: [read Branch], wanted: Wanted, edit search: Search) {
  proved require wanted.suits(self), every branch in branches { branch.chains == @chains }
  claim has_improved(search.best, old search.best, wanted.chain, @chains)
  claim every branch in branches { is_searched(branch, search.best, wanted, @chains) }

  bounds = branches.map(branch => @bound_of(branch, wanted))
  search.scored += bounds.size
  var order = List.filled_by(bounds.size, at => at)
  order.sort_by(at => -bounds[at])
  prove every at in 0..branches.size { order.has(at) }
  for done, at in order {
    // The best match only gets better, so a branch that has been searched stays so.
    invariant has_improved(search.best, old search.best, wanted.chain, @chains)
    invariant every tried in order[..done] {
      is_searched(branches[tried], search.best, wanted, @chains)
    }

    @try_one(branches[at], bounds[at], wanted, edit search)
  }
}

fn Index.try_one(self, branch: Branch, bound: Int, wanted: Wanted, edit search: Search) {
  proved require wanted.suits(self),
    branch.chains == @chains,
    is_bound_of(bound, branch, wanted.chain)
  claim has_improved(search.best, old search.best, wanted.chain, @chains)
  claim is_searched(branch, search.best, wanted, @chains)

  proof no_chain_is_above_the_bound(self, branch, bound, wanted)
  if not would_beat(branch.first, bound, search.best) { return }
  if branch.depth == @chains[branch.first].size {
    // No frame was left to guess at, so the bound is the first chain's true score.
    proof all_known(wanted.chain, @chains[branch.first])
    search.best = Match { at: branch.first, percent: bound }
  } else if branch.parts_for(wanted.keys) is some(parts) {
    @try_each(parts, wanted, edit search)
  } else {
    search.scored += branch.positions.size
    for at in branch.positions {
      percent = score(wanted.chain, @chains[at])
      if would_beat(at, percent, search.best) { search.best = Match { at, percent } }
    }
  }
}

// None of the chains that the search counts on this branch for has a higher score than this.
fn Index.bound_of(self, branch: Branch, wanted: Wanted) -> Int {
  proved require branch.chains == @chains
  claim is_bound_of(result, branch, wanted.chain)

  score_bound(wanted.chain, @chains[branch.first], branch.depth)
}
