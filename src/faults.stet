// Groups the newer version's stacks into faults, and looks for each fault in the older version.
part proofs/faults

import ./impact {
  all_stacks_have_every_report, at_site, crashes_by, impact_of, installs_hit, is_impact_of,
  more_stacks_hit_no_fewer,
}
import ./ledger { Ledger, Version }
import ./resemblance { Corpus }
import ./search { Index, closest_of }
import ./similarity { Chain, Functions, chains_score_as_their_stacks, likeness, plain_score }
import ./stacks { Stack }
import ./tally { Impact }

pub type Stacks = List<Stack> where not it.is_empty()

pub data Fault {
  stacks: Stacks,  // The one that reached the most installations is first.
  newer: Impact,
  older: Impact,
  past: Past,
  precedent: Precedent?,
}

// `lookalikes` are the old stacks that are most like a fault. Its old rate is of those that crashed
// in its own function or in `former_site`, which that function may have been renamed from.
pub data Past { lookalikes: List<Stack>, former_site: Text? }

pub spec fn Past.counted(self, site: Str) -> [Stack] {
  @lookalikes.filter(was => was[0] == site or @former_site == was[0])
}

pub fn Past.old_rate_stacks(self, site: Str) -> List<Stack> {
  claim result == @counted(site)

  @lookalikes.filter(was => was[0] == site or @former_site == was[0])
}

// Whether the former site is the function, other than `site`, whose lookalikes reached the most.
pub spec fn Past.has_widest_former_site(self, site: Str, older: Version) -> Bool {
  opaque
  every was in @lookalikes {
    was[0] == site
      or @former_site is some(former)
        and former != site
        and installs_hit(older, at_site(@lookalikes, was[0])).size
          <= installs_hit(older, at_site(@lookalikes, former)).size
  }
}

// Why a fault isn't new: one of its stacks, and a similar one from the older version.
pub data Precedent { newer: Stack, older: Stack, percent: Int, is_renamed: Bool }

pub spec fn corpus_of(ledger: Ledger) -> Corpus {
  Corpus { older: ledger.older.crashes.keys(), newer: ledger.newer.crashes.keys() }
}

// Whether the older version has no stack that's sufficiently similar to any of these.
pub spec fn is_unprecedented(stacks: [Stack], corpus: Corpus) -> Bool {
  every stack in stacks {
    every other in corpus.older { corpus.percent_alike(stack, other) < 70 }
  }
}

// Whether a precedent names one of these stacks and a similar old one, with their true score.
pub spec fn is_evidence(
  precedent: Precedent,
  stacks: [Stack],
  older: [Stack],
  corpus: Corpus,
) -> Bool {
  stacks.has(precedent.newer)
    and older.has(precedent.older)
    and precedent.percent == corpus.percent_alike(precedent.newer, precedent.older) >= 70
}

// Whether a stack may be in the fault that `first` leads.
pub spec fn belongs_with(stack: Stack, first: Stack, corpus: Corpus) -> Bool {
  stack[0] == first[0] and corpus.percent_alike(stack, first) >= 70
}

// Whether one of these stacks is sufficiently similar to `was`, and no new stack is more like it.
pub spec fn has_closest_to(was: Stack, stacks: [Stack], corpus: Corpus) -> Bool {
  any now in stacks {
    corpus.percent_alike(was, now) >= 70 and every other in corpus.newer {
      corpus.percent_alike(was, other) <= corpus.percent_alike(was, now)
    }
  }
}

pub spec fn lives_on(was: Stack, corpus: Corpus) -> Bool {
  opaque
  any now in corpus.newer { corpus.percent_alike(was, now) >= 70 }
}

pub fn find(ledger: Ledger) -> List<Fault> {
  claim every stack: Stack {
    result.sum(fault => fault.stacks.count_of(stack)) == Int(ledger.newer.crashes.has(stack))
  }

  claim result.sum(fault => fault.newer.crashes) == ledger.newer.reports()

  claim every fault in result {
    (fault.precedent is none) == is_unprecedented(fault.stacks, corpus_of(ledger))
  }

  claim every fault in result {
    if fault.precedent is some(found) {
      is_evidence(found, fault.stacks, corpus_of(ledger).older, corpus_of(ledger))
    }
  }

  claim every fault in result {
    every stack in fault.stacks { belongs_with(stack, fault.stacks[0], corpus_of(ledger)) }
  }

  claim every a in result {
    every b in result {
      a.stacks[0] == b.stacks[0] or not belongs_with(a.stacks[0], b.stacks[0], corpus_of(ledger))
    }
  }

  claim every fault in result { is_impact_of(fault.newer, ledger.newer, fault.stacks) }
  claim every fault in result {
    is_impact_of(fault.older, ledger.older, fault.past.counted(fault.stacks[0][0]))
      and fault.past.has_widest_former_site(fault.stacks[0][0], ledger.older)
  }

  claim every fault in result {
    every was in fault.past.lookalikes { has_closest_to(was, fault.stacks, corpus_of(ledger)) }
  }

  claim every was: Stack {
    result.sum(fault => fault.past.lookalikes.count_of(was))
      == Int(ledger.older.crashes.has(was) and lives_on(was, corpus_of(ledger)))
  }

  functions = Functions.new(ledger.older.crashes.keys(), ledger.newer.crashes.keys())
  older = by_reach(ledger.older)
  older_index = Index.new(older.map(stack => functions.chain(stack)), :older)
  groups = group(by_reach(ledger.newer), functions)
  proof groups_have_every_report(groups, by_reach(ledger.newer), ledger.newer)
  shares = share_out(older, groups, functions)
  prove every was: Stack { older.count_of(was) == Int(ledger.older.crashes.has(was)) } by {
    count_in_distinct(ledger.older.crashes.keys(), was)
  }

  var faults = List<Fault>()
  for at, lookalikes in take shares {
    invariant faults.size == at

    invariant faults.sum(fault => fault.newer.crashes)
      == groups[..at].sum(group => crashes_by(ledger.newer, group))

    stacks = groups[at]
    site = stacks[0][0]
    past = past_of(lookalikes, site, ledger.older)
    faults.push(Fault {
      stacks,
      newer: impact_of(ledger.newer, stacks),
      older: impact_of(ledger.older, past.old_rate_stacks(site)),
      past,
      precedent: find_precedent(stacks, older, older_index, functions),
    })
  }

  faults
}

// Ties go by name, so that the order in which reports arrived makes no difference.
fn by_reach(version: Version) -> List<Stack> {
  claim is_permutation(result, version.crashes.keys())

  version.crashes.keys().sorted_by(stack => (-version.crashes[stack].reach(), stack[..]))
}

spec fn are_chains_of(chains: [Chain], stacks: [Stack], functions: Functions) -> Bool {
  chains.size == stacks.size
    and every at, stack in stacks { functions.is_chain_of(chains[at], stack) }
}

// The groups whose stacks crash in one function: the first stack of each, and where the group is.
// They all have that function in common, so an Index could pass over none of them.
data Leaders { chains: List<Chain>, groups: List<Size> }

// A stack joins the group whose first stack it's most like. It isn't compared with the others,
// since a series of small differences could then join two faults that have nothing in common.
fn group(stacks: [Stack], functions: Functions) -> List<Stacks> {
  claim every stack: Stack {
    result.sum(group => group.count_of(stack)) == stacks.count_of(stack)
  }

  claim every group in result {
    every stack in group { belongs_with(stack, group[0], functions.corpus) }
  }

  claim are_apart(result.map(group => group[0]), functions.corpus)

  var groups = List<Stacks>(), by_site = Map<Text, Leaders>()
  spec var firsts: [Stack] = []
  for stack in stacks {
    invariant firsts.size == groups.size and every at, group in groups { group[0] == firsts[at] }
    invariant every group in groups {
      every member in group { belongs_with(member, group[0], functions.corpus) }
    }

    invariant are_apart(firsts, functions.corpus)
    invariant every first in firsts { by_site.has(first[0]) }
    invariant every site, leaders in by_site { leaders.are_those_at(site, firsts, functions) }

    chain = functions.chain(stack)
    spec before = by_site
    edit leaders = by_site.get_or_insert(stack[0], Leaders { chains: [], groups: [] })
    prove leaders.are_those_at(stack[0], firsts, functions)
    proof leaders_score_as_their_stacks(leaders, firsts, functions, chain, stack)
    if closest_of(chain, leaders.chains) is some(found) {
      prove belongs_with(stack, firsts[leaders.groups[found.at]], functions.corpus)
      groups[leaders.groups[found.at]].push(stack)
    } else {
      proof one_more_leader(firsts, stack, functions.corpus)
      spec firsts = firsts + [stack]
      leaders.chains.push(chain)
      leaders.groups.push(groups.size)
      groups.push([stack])
    }
  }

  groups
}

// Gives each old stack to the one group that it's most like. If every similar group had it, a fresh
// fault could pass for steady by leaning on the record of its neighbor.
fn share_out(older: [Stack], groups: [Stacks], functions: Functions) -> List<List<Stack>> {
  spec corpus = functions.corpus
  proved require every stack: Stack {
    corpus.newer.has(stack) == groups.any(group => group.has(stack))
  }

  claim result.size == groups.size
  claim every at, share in result {
    every was in share { has_closest_to(was, groups[at], corpus) }
  }

  claim every was: Stack {
    result.sum(share => share.count_of(was))
      == if lives_on(was, corpus) { older.count_of(was) } else { 0 }
  }

  var chains = List<Chain>(), group_of = List<Size>()
  spec var indexed: [Stack] = []
  for at, stacks in groups {
    invariant are_chains_of(chains, indexed, functions) and is_in_groups(indexed, group_of, groups)
    invariant every stack: Stack {
      indexed.has(stack) == groups[..at].any(group => group.has(stack))
    }

    for done, stack in stacks {
      // The index has the earlier groups, and this one's stacks so far.
      invariant are_chains_of(chains, indexed, functions)
        and is_in_groups(indexed, group_of, groups)
      invariant every other: Stack {
        indexed.has(other)
          == (groups[..at].any(group => group.has(other)) or stacks[..done].has(other))
      }

      chains.push(functions.chain(stack))
      group_of.push(at)
      spec indexed = indexed + [stack]
    }
  }

  prove every stack: Stack { indexed.has(stack) == corpus.newer.has(stack) }
  index = Index.new(chains, :newer)
  var shares = List.filled(groups.size, List<Stack>())
  for done, stack in older {
    // Each old stack so far has gone to its closest group, if it's similar to any.
    invariant shares.size == groups.size
    invariant every at, share in shares {
      every was in share { has_closest_to(was, groups[at], corpus) }
    }

    invariant every was: Stack {
      shares.sum(share => share.count_of(was))
        == if lives_on(was, corpus) { older[..done].count_of(was) } else { 0 }
    }

    chain = functions.chain(stack)
    proof index_scores_as_its_stacks(index, indexed, functions, chain, stack)
    closest = index.closest(chain)
    prove (closest is not none) == lives_on(stack, corpus)
    if closest is some(found) {
      proof best_of_the_index_is_closest(
        stack,
        indexed,
        found.at,
        groups[group_of[found.at]],
        corpus,
      )
      shares[group_of[found.at]].push(stack)
    }
  }

  shares
}

// A function had only one name before it was renamed. If the crashes in many old functions were
// added up, a fresh fault could pass for steady by leaning on all the small ones under its callers.
fn past_of(take lookalikes: List<Stack>, site: Str, older: Version) -> Past {
  claim result.lookalikes == old lookalikes and result.has_widest_former_site(site, older)

  var former_site: Text? = none, widest = -1
  by_site = lookalikes.group_by(was => was[0])
  prove every other, stacks in by_site { stacks == at_site(lookalikes, other) }
  for other, stacks in by_site {
    invariant if former_site is some(former) {
      former != site and widest == installs_hit(older, at_site(lookalikes, former)).size
    } else {
      widest == -1
    }

    invariant every done: Text {
      if by_site.has(done) and not _rest.has(done) and done != site {
        installs_hit(older, at_site(lookalikes, done)).size <= widest
      }
    }

    if other == site { continue }
    reach = impact_of(older, stacks).reach
    if reach > widest { (former_site, widest) = (other, reach) }
  }

  Past { lookalikes, former_site }
}

fn find_precedent(
  stacks: [Stack],
  older: [Stack],
  older_index: Index,
  functions: Functions,
) -> Precedent? {
  proved require are_chains_of(older_index.chains, older, functions)
  claim (result is none) == every stack in stacks {
    every other in older { functions.corpus.percent_alike(stack, other) < 70 }
  }

  claim if result is some(found) { is_evidence(found, stacks, older, functions.corpus) }

  for stack in stacks {
    chain = functions.chain(stack)
    proof index_scores_as_its_stacks(older_index, older, functions, chain, stack)
    found = older_index.closest(chain) else continue
    return Precedent {
      newer: stack,
      older: older[found.at],
      percent: found.percent,
      is_renamed: likeness(chain[0], older_index.chains[found.at][0]) is :moved | :renamed,
    }
  }

  none
}
