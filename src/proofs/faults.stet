part of faults

proof fn groups_have_every_report(groups: [Stacks], stacks: [Stack], version: Version) {
  require is_permutation(stacks, version.crashes.keys())
  require every stack: Stack {
    groups.sum(group => group.count_of(stack)) == stacks.count_of(stack)
  }

  claim every stack: Stack {
    groups.sum(group => group.count_of(stack)) == Int(version.crashes.has(stack))
  }

  claim groups.sum(group => crashes_by(version, group)) == version.reports()

  joined = groups.flat_map(group => group)
  prove every stack: Stack { joined.count_of(stack) == stacks.count_of(stack) } by {
    count_in_groups(groups, stack)
  }

  prove every stack: Stack { stacks.count_of(stack) == Int(version.crashes.has(stack)) } by {
    permutation_count_of(stacks, version.crashes.keys(), stack)
    count_in_distinct(version.crashes.keys(), stack)
  }

  prove is_permutation(joined, stacks)
  crashes_in_groups(groups, version)
  all_stacks_have_every_report(version)
}

proof fn count_in_groups(groups: [Stacks], stack: Stack) {
  claim groups.flat_map(group => group).count_of(stack)
    == groups.sum(group => group.count_of(stack))
}

proof fn crashes_in_groups(groups: [Stacks], version: Version) {
  claim crashes_by(version, groups.flat_map(group => group))
    == groups.sum(group => crashes_by(version, group))
}

proof fn count_in_distinct(stacks: [Stack], stack: Stack) {
  require stacks.all_distinct(each => each)
  claim stacks.count_of(stack) == Int(stacks.has(stack))
}

proof fn index_scores_as_its_stacks(
  index: Index,
  stacks: [Stack],
  functions: Functions,
  chain: Chain,
  stack: Stack,
) {
  require are_chains_of(index.chains, stacks, functions), functions.is_chain_of(chain, stack)
  claim every at, other in stacks {
    plain_score(chain, index.chains[at]) == functions.corpus.percent_alike(stack, other)
  } by {
    chains_score_as_their_stacks(functions, stack, other, chain, index.chains[at])
  }
}

spec fn is_in_groups(stacks: [Stack], group_of: [Size], groups: [Stacks]) -> Bool {
  group_of.size == stacks.size and every at, stack in stacks {
    group_of[at] < groups.size and groups[group_of[at]].has(stack)
  }
}

proof fn best_of_the_index_is_closest(
  was: Stack,
  indexed: [Stack],
  best: Int,
  group: [Stack],
  corpus: Corpus,
) {
  require 0 <= best < indexed.size, group.has(indexed[best])
  require every stack: Stack { indexed.has(stack) == corpus.newer.has(stack) }
  require corpus.percent_alike(was, indexed[best]) >= 70
  require every other in indexed {
    corpus.percent_alike(was, other) <= corpus.percent_alike(was, indexed[best])
  }

  claim has_closest_to(was, group, corpus)
}

pub proof fn its_twin_is_closest(was: Stack, stacks: [Stack], corpus: Corpus) {
  require corpus.newer.has(was), has_closest_to(was, stacks, corpus)
  claim stacks.has(was)

  resemblance.equal_stacks_are_just_alike(corpus, was, was)
  prove every now in stacks {
    if corpus.percent_alike(was, now) >= 100 { now == was }
  } by {
    resemblance.only_equal_stacks_are_just_alike(corpus, was, now)
  }
}

spec fn are_apart(firsts: [Stack], corpus: Corpus) -> Bool {
  every a in firsts {
    every b in firsts { a == b or not belongs_with(a, b, corpus) }
  }
}

proof fn one_more_leader(firsts: [Stack], stack: Stack, corpus: Corpus) {
  require are_apart(firsts, corpus),
    every first in firsts { not belongs_with(stack, first, corpus) }
  claim are_apart(firsts + [stack], corpus) and belongs_with(stack, stack, corpus)

  resemblance.equal_stacks_are_just_alike(corpus, stack, stack)
  prove every first in firsts { not belongs_with(first, stack, corpus) } by {
    resemblance.either_stack_may_come_first(corpus, first, stack)
  }
}

// Whether these are the leaders of all the groups that crash in `site`, and of no others.
spec fn Leaders.are_those_at(self, site: Str, firsts: [Stack], functions: Functions) -> Bool {
  @groups.size == @chains.size
    and (every at, group in @groups {
      group < firsts.size
        and firsts[group][0] == site
        and functions.is_chain_of(@chains[at], firsts[group])
    })
    and every group, first in firsts { first[0] != site or @groups.has(group) }
}

proof fn leaders_score_as_their_stacks(
  leaders: Leaders,
  firsts: [Stack],
  functions: Functions,
  chain: Chain,
  stack: Stack,
) {
  require leaders.are_those_at(stack[0], firsts, functions), functions.is_chain_of(chain, stack)
  claim every at, group in leaders.groups {
    plain_score(chain, leaders.chains[at]) == functions.corpus.percent_alike(stack, firsts[group])
  } by {
    chains_score_as_their_stacks(functions, stack, firsts[group], chain, leaders.chains[at])
  }
}

pub proof fn a_new_site_counts_one_old_site(past: Past, site: Str, older: Version, most: Size) {
  spec all = older.crashes.keys()

  require every was in past.lookalikes { older.crashes.has(was) }
  require every was in all {
    was[0] != site and installs_hit(older, at_site(all, was[0])).size <= most
  }

  claim installs_hit(older, past.counted(site)).size <= most

  if past.counted(site).first() is some(first) {
    prove past.lookalikes.has(first) and all.has(first)
    more_stacks_hit_no_fewer(older, past.counted(site), at_site(all, first[0]))
  }
}
