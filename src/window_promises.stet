// What a release manager relies on in any window, starting from the ledger.
part of survey

pub proof fn a_few_installations_never_hold_in_a_window(survey: Survey, start: Text) {
  claim if survey.since(start) returns shown {
    if shown.impact.reach < 20 { shown.advice() is not :hold }
  }

  if survey.since(start) returns shown {
    prove every row in shown.rows { row.impact.reach <= shown.impact.reach } by {
      more_stacks_reach_no_fewer(survey.newer, row.stacks, survey.newer.sightings.keys(), start)
    }
  }
}

// Whatever the old version did before the window, a fault is only WORSE in it if its own stacks'
// rate has doubled there.
pub proof fn a_steady_fault_is_never_worse_in_a_window(
  ledger: Ledger,
  min_hours: MinHours,
  start: Text,
) {
  spec older = ledger.older.timeline
  spec newer = ledger.newer.timeline
  claim if Survey.new(ledger, min_hours) returns survey and survey.since(start) returns shown {
    every row in shown.rows {
      if row.comparison?.verdict == :worse {
        newer.reach_since(row.stacks, start) * older.use_since(start)
          >= 2 * older.reach_since(row.stacks, start) * newer.use_since(start)
      }
    }
  }

  if Survey.new(ledger, min_hours) returns survey and survey.since(start) returns shown {
    prove every row in shown.rows {
      older.reach_since(row.stacks, start)
        <= older.reach_since(row.past.counted(row.stacks[0][0]), start)
    } by {
      prove every stack in row.stacks {
        if ledger.older.crashes.has(stack) { row.past.counted(row.stacks[0][0]).has(stack) }
      } by {
        assessment.an_unchanged_stack_keeps_its_record(ledger, min_hours, stack)
      }

      more_stacks_reach_no_fewer(older, row.stacks, row.past.counted(row.stacks[0][0]), start)
    }

    prove every row in shown.rows {
      if row.comparison is some(comparison) {
        row.impact.reach == newer.reach_since(row.stacks, start)
          and comparison.older.reach >= older.reach_since(row.stacks, start)
      }
    }

    prove every row in shown.rows {
      if row.comparison is some(comparison) and comparison.verdict is :worse {
        row.impact.reach * shown.hours.older >= 2 * comparison.older.reach * shown.hours.newer
      }
    }
  }
}

// This starts from the reports and not from the rows, so a window can't meet it by leaving one out.
pub proof fn a_crash_in_the_window_is_listed(
  ledger: Ledger,
  min_hours: MinHours,
  start: Text,
  stack: Stack,
) {
  require any crash in ledger.newer.timeline.of(stack) { crash.period >= start }
  claim if Survey.new(ledger, min_hours) returns survey and survey.since(start) returns shown {
    shown.rows.any(row => row.stacks.has(stack))
  }

  assessment.a_stack_is_listed_if_it_crashed(ledger, min_hours, stack)
  if Survey.new(ledger, min_hours) returns survey and survey.since(start) returns shown {
    prove every row in survey.whole.rows {
      if row.stacks.has(stack) {
        survey.has_report(row, start) and row.stacks.count_of(stack) > 0
      }
    }

    prove shown.rows.sum(row => row.stacks.count_of(stack)) > 0
  }
}
