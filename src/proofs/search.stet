part of search

spec fn Wanted.suits(self, index: Index) -> Bool {
  every frame in @chain { frame.seen_in != index.version and @keys.has(key_of(frame)) }
}

spec fn is_bound_of(bound: Int, branch: Branch, chain: Chain) -> Bool {
  bound == plain_bound(chain, branch.chains[branch.first], branch.depth)
}

// Whether `after` is `before`, or a true match that beats it.
spec fn has_improved(after: Match?, before: Match?, chain: Chain, chains: [Chain]) -> Bool {
  after == before
    or after is some(found)
      and found.at < chains.size
      and found.percent == plain_score(chain, chains[found.at])
      and would_beat(found.at, found.percent, before)
}

// Whether the chain at `at` is no better a match than `best`.
spec fn is_settled(at: Int, best: Match?, chain: Chain, chains: [Chain]) -> Bool {
  if at < 0 or at >= chains.size { return true }
  percent = plain_score(chain, chains[at])
  percent < threshold
    or best is some(found)
      and (percent < found.percent or percent == found.percent and found.at <= at)
}

spec fn is_searched(branch: Branch, best: Match?, wanted: Wanted, chains: [Chain]) -> Bool {
  every at in branch.positions {
    if branch.answers_for(at, wanted.keys) { is_settled(at, best, wanted.chain, chains) }
  }
}

proof fn no_chain_is_above_the_bound(index: Index, branch: Branch, bound: Int, wanted: Wanted) {
  require wanted.suits(index),
    branch.chains == index.chains,
    is_bound_of(bound, branch, wanted.chain)
  claim every at in branch.positions {
    if branch.answers_for(at, wanted.keys) { plain_score(wanted.chain, index.chains[at]) <= bound }
  } by {
    no_score_is_above_its_bound(
      wanted.chain,
      index.chains[branch.first],
      index.chains[at],
      branch.depth,
    )
  }
}
