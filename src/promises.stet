// What a release manager relies on. The numbers are written out, so that a slip in a constant
// can't change the code and its claim together.
part of assessment

spec fn reaches_many(reach: Int, hours: Int) -> Bool { reach >= 20 and reach * 10_000 >= hours }

// 2√n + 3, rounded down.
spec fn allowance(count: Size) -> Int {
  claim result >= 3 and (result - 3) * (result - 3) <= 4 * count < (result - 2) * (result - 2)

  (4 * count).isqrt() + 3
}

// The rate has doubled, and is still higher if chance took the most from the older count and added
// the most to the newer.
spec fn has_doubled_beyond_chance(newer: Size, older: Size, hours: Hours) -> Bool {
  opaque
  least_newer = newer - allowance(newer)
  most_older = older + allowance(older)
  newer >= 20
    and newer * hours.older >= 2 * older * hours.newer
    and least_newer * hours.older > most_older * hours.newer
}

// Whether the verdicts and the advice are what the rules make of an assessment's counts and hours.
pub spec fn is_judged_by_the_rules(assessment: Assessment) -> Bool {
  overall = assessment.overall else return assessment.advice() is :wait
  hours = assessment.hours
  are_verdicts_right = every row in assessment.rows {
    row.comparison is some(comparison)
      and comparison.is_widespread == reaches_many(row.impact.reach, hours.newer)
      and (comparison.verdict is :new) == (comparison.precedent is none)
      and (comparison.verdict is :worse)
        == (comparison.verdict is not :new
          and has_doubled_beyond_chance(row.impact.reach, comparison.older.reach, hours))
  }

  one_fault_holds = any row in assessment.rows {
    reaches_many(row.impact.reach, hours.newer) and row.comparison?.verdict is some(:new | :worse)
  }

  all_crashes_hold = reaches_many(assessment.impact.reach, hours.newer)
    and has_doubled_beyond_chance(assessment.impact.reach, overall.older.reach, hours)
  are_verdicts_right
    and assessment.advice() == if one_fault_holds or all_crashes_hold { :hold } else { :carry_on }
}

pub proof fn the_advice_follows_the_rule(ledger: Ledger, min_hours: MinHours) {
  claim if assess(ledger, min_hours) returns assessment {
    (assessment.advice() is :wait) == (min(ledger.older.hours, ledger.newer.hours) < min_hours)
  }

  claim if assess(ledger, min_hours) returns assessment {
    if assessment.overall is some(overall) {
      one_fault_holds = any row in assessment.rows {
        reaches_many(row.impact.reach, ledger.newer.hours)
          and row.comparison is some(comparison)
          and (comparison.verdict is :new
            or has_doubled_beyond_chance(
              row.impact.reach, comparison.older.reach, assessment.hours,
            ))
      }

      all_crashes_hold = reaches_many(assessment.impact.reach, ledger.newer.hours)
        and has_doubled_beyond_chance(
          assessment.impact.reach, overall.older.reach, assessment.hours,
        )
      (assessment.advice() is :hold) == (one_fault_holds or all_crashes_hold)
    }
  }
}

// The allowance for chance can't grow until it hides a real rise.
pub proof fn a_doubling_on_100_installations_is_never_chance(
  newer: Size,
  older: Size,
  hours: Hours,
) {
  require newer >= 100, older >= 100, hours.newer > 0
  require newer * hours.older >= 2 * older * hours.newer
  claim has_doubled_beyond_chance(newer, older, hours)

  prove 4 * allowance(newer) <= newer
  prove 4 * allowance(older) <= older
}

// The advice can't flicker as a fault spreads. This judges a fault, and all crashes together.
pub proof fn whatever_is_worse_is_worse_on_more_installations(
  fewer: Size,
  more: Size,
  older: Size,
  hours: Hours,
) {
  require fewer <= more
  claim if is_worse(fewer, older, hours) { is_worse(more, older, hours) }

  if fewer >= 1 { prove allowance(more) - allowance(fewer) <= more - fewer }
}

pub proof fn a_few_installations_never_hold_a_release(ledger: Ledger, min_hours: MinHours) {
  claim if assess(ledger, min_hours) returns assessment {
    if assessment.impact.reach < 20 { assessment.advice() is not :hold }
  }

  no_fault_reaches_more_than_all_crashes(ledger, min_hours)
}

pub proof fn no_fault_reaches_more_than_all_crashes(ledger: Ledger, min_hours: MinHours) {
  claim if assess(ledger, min_hours) returns assessment {
    every row in assessment.rows { row.impact.reach <= assessment.impact.reach }
  }

  if assess(ledger, min_hours) returns assessment {
    prove every row in assessment.rows { row.impact.reach <= assessment.impact.reach } by {
      more_stacks_hit_no_fewer(ledger.newer, row.stacks, ledger.newer.crashes.keys())
    }
  }
}

pub proof fn a_stuck_installation_is_always_called_out(
  ledger: Ledger,
  min_hours: MinHours,
  install: Text,
) {
  require startup_crashes_by(ledger.newer, ledger.newer.crashes.keys(), install) >= 2
  claim if assess(ledger, min_hours) returns assessment {
    1 <= assessment.impact.stuck <= assessment.impact.reach
  }

  if assess(ledger, min_hours) returns assessment {
    a_stuck_installation_is_counted(
      assessment.impact,
      ledger.newer,
      ledger.newer.crashes.keys(),
      install,
    )
  }
}

pub proof fn a_widespread_new_fault_holds_the_release(ledger: Ledger, min_hours: MinHours) {
  claim if assess(ledger, min_hours) returns assessment {
    every row in assessment.rows {
      if row.comparison?.verdict == :new
          and row.impact.reach >= 20
          and row.impact.reach * 10_000 >= ledger.newer.hours {
        assessment.advice() is :hold
      }
    }
  }
}

// Whether the assessment calls the fault that has this stack new.
spec fn calls_new(assessment: Assessment, stack: Stack) -> Bool {
  any row in assessment.rows { row.stacks.has(stack) and row.comparison?.verdict == :new }
}

pub proof fn an_unchanged_stack_is_never_new(ledger: Ledger, min_hours: MinHours, stack: Stack) {
  require ledger.older.crashes.has(stack)
  claim if assess(ledger, min_hours) returns assessment { not calls_new(assessment, stack) }

  resemblance.equal_stacks_are_just_alike(corpus_of(ledger), stack, stack)
}

pub proof fn one_renamed_function_makes_nothing_new(
  ledger: Ledger,
  min_hours: MinHours,
  was: Stack,
  now: Stack,
  depth: Int,
) {
  require ledger.older.crashes.has(was), corpus_of(ledger).is_one_rename(was, now, depth)
  claim if assess(ledger, min_hours) returns assessment { not calls_new(assessment, now) }

  resemblance.one_rename_leaves_a_stack_similar(corpus_of(ledger), was, now, depth)
}

pub proof fn a_fault_in_unheard_of_functions_is_new(ledger: Ledger, min_hours: MinHours) {
  claim if assess(ledger, min_hours) returns assessment {
    every row in assessment.rows {
      is_unheard_of = every stack in row.stacks {
        every was, _ in ledger.older.crashes { share_no_short_name(stack, was) }
      }

      if is_unheard_of and row.comparison is some(comparison) { comparison.verdict is :new }
    }
  }

  corpus = corpus_of(ledger)
  prove every stack: Stack {
    every was in corpus.older {
      if share_no_short_name(stack, was) { corpus.percent_alike(stack, was) < 70 }
    }
  } by {
    resemblance.renames_alone_make_nothing_similar(corpus, stack, was)
  }
}

// No other fault can take the record of a stack that's in both versions.
pub proof fn an_unchanged_stack_keeps_its_record(
  ledger: Ledger,
  min_hours: MinHours,
  stack: Stack,
) {
  require ledger.older.crashes.has(stack)
  claim if assess(ledger, min_hours) returns assessment {
    every row in assessment.rows {
      if row.stacks.has(stack) { row.past.counted(row.stacks[0][0]).has(stack) }
    }
  }

  corpus = corpus_of(ledger)
  if assess(ledger, min_hours) returns assessment and ledger.newer.crashes.has(stack) {
    resemblance.equal_stacks_are_just_alike(corpus, stack, stack)
    prove lives_on(stack, corpus)
    prove every row in assessment.rows {
      if row.past.lookalikes.has(stack) { row.stacks.has(stack) }
    } by {
      faults.its_twin_is_closest(stack, row.stacks, corpus)
    }

    prove every row in assessment.rows {
      row.past.lookalikes.count_of(stack) <= row.stacks.count_of(stack)
    } by {
      count_of_positive(row.past.lookalikes, stack)
      count_of_positive(row.stacks, stack)
    }

    prove every row in assessment.rows {
      row.past.lookalikes.count_of(stack) == row.stacks.count_of(stack)
    }
  }
}

// However the old stacks are shared out, a fault is only WORSE if its own stacks' rate has doubled.
pub proof fn a_steady_fault_is_never_worse(ledger: Ledger, min_hours: MinHours) {
  claim if assess(ledger, min_hours) returns assessment {
    every row in assessment.rows {
      if row.comparison?.verdict == :worse {
        installs_hit(ledger.newer, row.stacks).size * ledger.older.hours
          >= 2 * installs_hit(ledger.older, row.stacks).size * ledger.newer.hours
      }
    }
  }

  if assess(ledger, min_hours) returns assessment {
    prove every row in assessment.rows {
      installs_hit(ledger.older, row.stacks).size
        <= installs_hit(ledger.older, row.past.counted(row.stacks[0][0])).size
    } by {
      prove every stack in row.stacks {
        if ledger.older.crashes.has(stack) { row.past.counted(row.stacks[0][0]).has(stack) }
      } by {
        an_unchanged_stack_keeps_its_record(ledger, min_hours, stack)
      }

      more_stacks_hit_no_fewer(ledger.older, row.stacks, row.past.counted(row.stacks[0][0]))
    }
  }
}

// A fault in a function that never crashed before can't hide behind many small old ones.
pub proof fn a_new_site_has_no_more_of_a_past_than_one_old_site(
  ledger: Ledger,
  min_hours: MinHours,
  most: Size,
) {
  spec older = ledger.older.crashes.keys()

  require every was in older {
    installs_hit(ledger.older, at_site(older, was[0])).size <= most
  }

  claim if assess(ledger, min_hours) returns assessment {
    every row in assessment.rows {
      is_new_site = every was in older { was[0] != row.stacks[0][0] }
      if is_new_site and row.comparison is some(comparison) { comparison.older.reach <= most }
    }
  }

  if assess(ledger, min_hours) returns assessment {
    prove every row in assessment.rows {
      every was in row.past.lookalikes { ledger.older.crashes.has(was) }
    } by {
      count_of_positive(row.past.lookalikes, was)
    }

    prove every row in assessment.rows {
      if every was in older { was[0] != row.stacks[0][0] } {
        installs_hit(ledger.older, row.past.counted(row.stacks[0][0])).size <= most
      }
    } by {
      faults.a_new_site_counts_one_old_site(row.past, row.stacks[0][0], ledger.older, most)
    }
  }
}

pub proof fn a_stack_is_listed_if_it_crashed(ledger: Ledger, min_hours: MinHours, stack: Stack) {
  claim if assess(ledger, min_hours) returns assessment {
    assessment.rows.any(row => row.stacks.has(stack)) == ledger.newer.crashes.has(stack)
  }

  if assess(ledger, min_hours) returns assessment {
    prove every row in assessment.rows { (row.stacks.count_of(stack) > 0) == row.stacks.has(stack) }
  }
}

// This starts from the crashes and not from the rows, so leaving a row out can't meet it.
pub proof fn a_widespread_crash_at_a_new_site_holds_the_release(
  ledger: Ledger,
  min_hours: MinHours,
  stack: Stack,
) {
  require min(ledger.older.hours, ledger.newer.hours) >= min_hours
  require reaches_many(installs_hit(ledger.newer, [stack]).size, ledger.newer.hours)
  require every other, _ in ledger.newer.crashes {
    if other[0] == stack[0] { is_unprecedented([other], corpus_of(ledger)) }
  }

  claim if assess(ledger, min_hours) returns assessment { assessment.advice() is :hold }

  prove ledger.newer.tally(stack).has(installs_hit(ledger.newer, [stack])[0])
  prove ledger.newer.crashes.has(stack)

  if assess(ledger, min_hours) returns assessment {
    if assessment.rows.first_where(row => row.stacks.has(stack)) is some(row) {
      prove every other in row.stacks { ledger.newer.crashes.has(other) }

      prove every other in row.stacks { other[0] == stack[0] }
      prove every other in row.stacks { is_unprecedented([other], corpus_of(ledger)) }
      prove is_unprecedented(row.stacks, corpus_of(ledger))
      more_stacks_hit_no_fewer(ledger.newer, [stack], row.stacks)
      prove row.holds_release()
    }
  }
}
