// What a release manager relies on. The numbers are written out, so that a slip in a constant
// can't change the code and its claim together.
part of report

pub proof fn a_few_installations_never_hold_a_release(ledger: Ledger, min_hours: MinHours) {
  claim if assess(ledger, min_hours) returns report {
    if report.impact.reach < 20 { report.advice() is not :hold }
  }

  no_fault_reaches_more_than_all_crashes(ledger, min_hours)
}

pub proof fn no_fault_reaches_more_than_all_crashes(ledger: Ledger, min_hours: MinHours) {
  claim if assess(ledger, min_hours) returns report {
    every row in report.rows { row.impact.reach <= report.impact.reach }
  }

  if assess(ledger, min_hours) returns report {
    prove every row in report.rows { row.impact.reach <= report.impact.reach } by {
      more_stacks_hit_no_fewer(ledger.newer, row.stacks, ledger.newer.crashes.keys())
    }
  }
}

pub proof fn a_stuck_installation_is_always_called_out(
  ledger: Ledger,
  min_hours: MinHours,
  install: Text,
) {
  require startup_crashes_by(ledger.newer, ledger.newer.crashes.keys(), install) >= 2
  claim if assess(ledger, min_hours) returns report {
    1 <= report.impact.stuck <= report.impact.reach
  }
}

pub proof fn a_widespread_new_fault_holds_the_release(ledger: Ledger, min_hours: MinHours) {
  claim if assess(ledger, min_hours) returns report {
    every row in report.rows {
      if row.comparison?.verdict == :new
          and row.impact.reach >= 20
          and row.impact.reach * 10_000 >= ledger.newer.hours {
        report.advice() is :hold
      }
    }
  }
}
