// What a release manager relies on. The numbers are written out, so that a slip in a constant
// can't change the code and its claim together.
part of assessment

spec fn reaches_many(reach: Int, hours: Int) -> Bool { reach >= 20 and reach * 10_000 >= hours }

// 2√n + 3, rounded down.
spec fn allowance(count: Size) -> Int {
  claim result >= 3 and (result - 3) * (result - 3) <= 4 * count < (result - 2) * (result - 2)

  (4 * count).isqrt() + 3
}

// The rate has doubled, and is still higher if chance took the most from the older count and added
// the most to the newer.
spec fn has_doubled_beyond_chance(newer: Size, older: Size, hours: Hours) -> Bool {
  opaque
  least_newer = newer - allowance(newer)
  most_older = older + allowance(older)
  newer >= 20
    and newer * hours.older >= 2 * older * hours.newer
    and least_newer * hours.older > most_older * hours.newer
}

// No stack or report of the newer version is lost, or is in two faults.
spec fn has_each_report_once(assessment: Assessment, ledger: Ledger) -> Bool {
  rows = assessment.rows
  has_each_stack = every stack: Stack {
    rows.sum(row => row.stacks.count_of(stack)) == Int(ledger.newer.crashes.has(stack))
  }

  has_each_stack
    and rows.sum(row => row.impact.crashes) == assessment.impact.crashes == ledger.newer.reports()
}

// Unlike stacks aren't joined, and no two faults should have been one.
spec fn groups_similar_stacks(assessment: Assessment, corpus: Corpus) -> Bool {
  every row in assessment.rows {
    first = row.stacks[0]
    (every stack in row.stacks { belongs_with(stack, first, corpus) })
      and every other in assessment.rows {
        first == other.stacks[0] or not belongs_with(first, other.stacks[0], corpus)
      }
  }
}

// A fault is new exactly when no old stack is similar, and any other comes with its evidence.
spec fn finds_every_precedent(assessment: Assessment, corpus: Corpus) -> Bool {
  every row in assessment.rows {
    if row.comparison is some(comparison) {
      (comparison.verdict is :new) == is_unprecedented(row.stacks, corpus)
        and if comparison.precedent is some(found) {
          is_evidence(found, row.stacks, corpus.older, corpus)
        } else {
          comparison.verdict is :new
        }
    }
  }
}

// No fault leans on another's record. An old stack that's similar to a new one goes to just one
// fault, its closest, and a fault was renamed from at most one function, the widest.
spec fn shares_out_old_stacks(assessment: Assessment, ledger: Ledger) -> Bool {
  corpus = corpus_of(ledger)
  each_goes_to_one = every was: Stack {
    assessment.rows.sum(row => row.past.lookalikes.count_of(was))
      == Int(ledger.older.crashes.has(was) and lives_on(was, corpus))
  }

  each_goes_to_one and every row in assessment.rows {
    row.past.has_widest_former_site(row.stacks[0][0], ledger.older)
      and every was in row.past.lookalikes { has_closest_to(was, row.stacks, corpus) }
  }
}

// The hours, the totals and each fault's counts are the ledger's. An installation counts once.
spec fn has_true_figures(assessment: Assessment, ledger: Ledger) -> Bool {
  (older, newer) = (ledger.older, ledger.newer)
  are_rows_true = every row in assessment.rows {
    is_impact_of(row.impact, newer, row.stacks)
      and if row.comparison is some(comparison) {
        is_impact_of(comparison.older, older, row.past.counted(row.stacks[0][0]))
      }
  }

  are_rows_true
    and assessment.hours.older == older.hours
    and assessment.hours.newer == newer.hours
    and is_impact_of(assessment.impact, newer, newer.crashes.keys())
    and if assessment.overall is some(overall) {
      is_impact_of(overall.older, older, older.crashes.keys())
    }
}

// The fault on the most installations is first, however many reports the others sent.
pub spec fn is_ranked_by_reach(assessment: Assessment) -> Bool {
  rows = assessment.rows
  every at in 1..rows.size { rows[at - 1].impact.reach >= rows[at].impact.reach }
}

// The verdicts and the advice are what the rules make of an assessment's own counts and hours. This
// is the one statement of WORSE and HOLD, for the whole feed and for any window.
pub spec fn is_judged_by_the_rules(assessment: Assessment) -> Bool {
  overall = assessment.overall else return assessment.advice() is :wait
  (hours, reach) = (assessment.hours, assessment.impact.reach)
  are_verdicts_right = every row in assessment.rows {
    row.comparison is some(comparison)
      and comparison.is_widespread == reaches_many(row.impact.reach, hours.newer)
      and (comparison.verdict is :new) == (comparison.precedent is none)
      and (comparison.verdict is :worse)
        == (comparison.verdict is not :new
          and has_doubled_beyond_chance(row.impact.reach, comparison.older.reach, hours))
  }

  one_fault_holds = any row in assessment.rows {
    reaches_many(row.impact.reach, hours.newer) and row.comparison?.verdict is some(:new | :worse)
  }

  all_crashes_hold = reaches_many(reach, hours.newer) and overall.is_worse
  are_verdicts_right
    and overall.is_worse == has_doubled_beyond_chance(reach, overall.older.reach, hours)
    and assessment.advice() == if one_fault_holds or all_crashes_hold { :hold } else { :carry_on }
}

// More use isn't mistaken for a worse fault.
pub proof fn whatever_is_worse_has_a_higher_rate(newer: Size, older: Size, hours: Hours) {
  require has_doubled_beyond_chance(newer, older, hours)
  claim newer * hours.older > older * hours.newer
}

// The allowance for chance can't grow until it hides a real rise.
pub proof fn a_doubling_on_100_installations_is_never_chance(
  newer: Size,
  older: Size,
  hours: Hours,
) {
  require newer >= 100, older >= 100, hours.newer > 0
  require newer * hours.older >= 2 * older * hours.newer
  claim has_doubled_beyond_chance(newer, older, hours)

  prove 4 * allowance(newer) <= newer
  prove 4 * allowance(older) <= older
}

// The advice can't flicker as a fault spreads. This judges a fault, and all crashes together.
pub proof fn whatever_is_worse_is_worse_on_more_installations(
  fewer: Size,
  more: Size,
  older: Size,
  hours: Hours,
) {
  require fewer <= more
  claim if is_worse(fewer, older, hours) { is_worse(more, older, hours) }

  if fewer >= 1 { prove allowance(more) - allowance(fewer) <= more - fewer }
}

pub proof fn a_few_installations_never_hold_a_release(ledger: Ledger, min_hours: MinHours) {
  claim if assess(ledger, min_hours) returns assessment {
    if assessment.impact.reach < 20 { assessment.advice() is not :hold }
  }

  no_fault_reaches_more_than_all_crashes(ledger, min_hours)
}

pub proof fn no_fault_reaches_more_than_all_crashes(ledger: Ledger, min_hours: MinHours) {
  claim if assess(ledger, min_hours) returns assessment {
    every row in assessment.rows { row.impact.reach <= assessment.impact.reach }
  }

  if assess(ledger, min_hours) returns assessment {
    prove every row in assessment.rows { row.impact.reach <= assessment.impact.reach } by {
      more_stacks_hit_no_fewer(ledger.newer, row.stacks, ledger.newer.crashes.keys())
    }
  }
}

pub proof fn a_stuck_installation_is_always_called_out(
  ledger: Ledger,
  min_hours: MinHours,
  install: Text,
) {
  require startup_crashes_by(ledger.newer, ledger.newer.crashes.keys(), install) >= 2
  claim if assess(ledger, min_hours) returns assessment {
    1 <= assessment.impact.stuck <= assessment.impact.reach
  }

  if assess(ledger, min_hours) returns assessment {
    a_stuck_installation_is_counted(
      assessment.impact,
      ledger.newer,
      ledger.newer.crashes.keys(),
      install,
    )
  }
}

// Whether the assessment calls the fault that has this stack new.
spec fn calls_new(assessment: Assessment, stack: Stack) -> Bool {
  any row in assessment.rows { row.stacks.has(stack) and row.comparison?.verdict == :new }
}

pub proof fn an_unchanged_stack_is_never_new(ledger: Ledger, min_hours: MinHours, stack: Stack) {
  require ledger.older.crashes.has(stack)
  claim if assess(ledger, min_hours) returns assessment { not calls_new(assessment, stack) }

  resemblance.equal_stacks_are_just_alike(corpus_of(ledger), stack, stack)
}

pub proof fn one_renamed_function_makes_nothing_new(
  ledger: Ledger,
  min_hours: MinHours,
  was: Stack,
  now: Stack,
  depth: Int,
) {
  require ledger.older.crashes.has(was), corpus_of(ledger).is_one_rename(was, now, depth)
  claim if assess(ledger, min_hours) returns assessment { not calls_new(assessment, now) }

  resemblance.one_rename_leaves_a_stack_similar(corpus_of(ledger), was, now, depth)
}

pub proof fn a_fault_in_unheard_of_functions_is_new(ledger: Ledger, min_hours: MinHours) {
  claim if assess(ledger, min_hours) returns assessment {
    every row in assessment.rows {
      is_unheard_of = every stack in row.stacks {
        every was, _ in ledger.older.crashes { share_no_short_name(stack, was) }
      }

      if is_unheard_of and row.comparison is some(comparison) { comparison.verdict is :new }
    }
  }

  corpus = corpus_of(ledger)
  prove every stack: Stack {
    every was in corpus.older {
      if share_no_short_name(stack, was) { corpus.percent_alike(stack, was) < 70 }
    }
  } by {
    resemblance.renames_alone_make_nothing_similar(corpus, stack, was)
  }
}

// No other fault can take the record of a stack that's in both versions.
pub proof fn an_unchanged_stack_keeps_its_record(
  ledger: Ledger,
  min_hours: MinHours,
  stack: Stack,
) {
  require ledger.older.crashes.has(stack)
  claim if assess(ledger, min_hours) returns assessment {
    every row in assessment.rows {
      if row.stacks.has(stack) { row.past.counted(row.stacks[0][0]).has(stack) }
    }
  }

  corpus = corpus_of(ledger)
  a_stack_is_listed_if_it_crashed(ledger, min_hours, stack)
  if assess(ledger, min_hours) returns assessment and ledger.newer.crashes.has(stack) {
    resemblance.equal_stacks_are_just_alike(corpus, stack, stack)
    prove lives_on(stack, corpus)
    prove assessment.rows.sum(row => row.stacks.count_of(stack)) == 1
    prove assessment.rows.sum(row => row.past.lookalikes.count_of(stack)) == 1
    prove every row in assessment.rows {
      if row.past.lookalikes.has(stack) { row.stacks.has(stack) }
    } by {
      faults.its_twin_is_closest(stack, row.stacks, corpus)
    }

    prove every row in assessment.rows {
      row.past.lookalikes.count_of(stack) <= row.stacks.count_of(stack)
    } by {
      count_of_positive(row.past.lookalikes, stack)
      count_of_positive(row.stacks, stack)
    }

    prove every row in assessment.rows {
      row.past.lookalikes.count_of(stack) == row.stacks.count_of(stack)
    }
  }
}

// However the old stacks are shared out, a fault is only WORSE if its own stacks' rate has doubled.
pub proof fn a_steady_fault_is_never_worse(ledger: Ledger, min_hours: MinHours) {
  claim if assess(ledger, min_hours) returns assessment {
    every row in assessment.rows {
      if row.comparison?.verdict == :worse {
        installs_hit(ledger.newer, row.stacks).size * ledger.older.hours
          >= 2 * installs_hit(ledger.older, row.stacks).size * ledger.newer.hours
      }
    }
  }

  if assess(ledger, min_hours) returns assessment {
    prove every row in assessment.rows {
      installs_hit(ledger.older, row.stacks).size
        <= installs_hit(ledger.older, row.past.counted(row.stacks[0][0])).size
    } by {
      prove every stack in row.stacks {
        if ledger.older.crashes.has(stack) { row.past.counted(row.stacks[0][0]).has(stack) }
      } by {
        an_unchanged_stack_keeps_its_record(ledger, min_hours, stack)
      }

      more_stacks_hit_no_fewer(ledger.older, row.stacks, row.past.counted(row.stacks[0][0]))
    }
  }
}

// A fault in a function that never crashed before can't hide behind many small old ones.
pub proof fn a_new_site_has_no_more_of_a_past_than_one_old_site(
  ledger: Ledger,
  min_hours: MinHours,
  most: Size,
) {
  spec older = ledger.older.crashes.keys()

  require every was in older {
    installs_hit(ledger.older, at_site(older, was[0])).size <= most
  }

  claim if assess(ledger, min_hours) returns assessment {
    every row in assessment.rows {
      is_new_site = every was in older { was[0] != row.stacks[0][0] }
      if is_new_site and row.comparison is some(comparison) { comparison.older.reach <= most }
    }
  }

  if assess(ledger, min_hours) returns assessment {
    prove every row in assessment.rows {
      every was in row.past.lookalikes { ledger.older.crashes.has(was) }
    } by {
      count_of_positive(row.past.lookalikes, was)
    }

    prove every row in assessment.rows {
      if every was in older { was[0] != row.stacks[0][0] } {
        installs_hit(ledger.older, row.past.counted(row.stacks[0][0])).size <= most
      }
    } by {
      faults.a_new_site_counts_one_old_site(row.past, row.stacks[0][0], ledger.older, most)
    }
  }
}

pub proof fn a_stack_is_listed_if_it_crashed(ledger: Ledger, min_hours: MinHours, stack: Stack) {
  claim if assess(ledger, min_hours) returns assessment {
    assessment.rows.any(row => row.stacks.has(stack)) == ledger.newer.crashes.has(stack)
  }

  if assess(ledger, min_hours) returns assessment {
    prove every row in assessment.rows { (row.stacks.count_of(stack) > 0) == row.stacks.has(stack) }
  }
}

// This starts from the crashes and not from the rows, so leaving a row out can't meet it.
pub proof fn a_widespread_crash_at_a_new_site_holds_the_release(
  ledger: Ledger,
  min_hours: MinHours,
  stack: Stack,
) {
  require min(ledger.older.hours, ledger.newer.hours) >= min_hours
  require reaches_many(installs_hit(ledger.newer, [stack]).size, ledger.newer.hours)
  require every other, _ in ledger.newer.crashes {
    if other[0] == stack[0] { is_unprecedented([other], corpus_of(ledger)) }
  }

  claim if assess(ledger, min_hours) returns assessment { assessment.advice() is :hold }

  prove ledger.newer.tally(stack).has(installs_hit(ledger.newer, [stack])[0])

  if assess(ledger, min_hours) returns assessment {
    if assessment.rows.first_where(row => row.stacks.has(stack)) is some(row) {
      prove every other in row.stacks { ledger.newer.crashes.has(other) } by {
        a_stack_is_listed_if_it_crashed(ledger, min_hours, other)
      }

      prove every other in row.stacks { other[0] == stack[0] }
      prove is_unprecedented(row.stacks, corpus_of(ledger))
      more_stacks_hit_no_fewer(ledger.newer, [stack], row.stacks)
      prove row.holds_release()
    }
  }
}
