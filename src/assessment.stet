// Ranks the faults, compares them with the older version, and advises whether to hold the release.
part promises

import ./faults {
  Fault, Past, Precedent, Stacks, belongs_with, has_closest_to, is_evidence, is_unprecedented,
  lives_on, corpus_of,
}
import ./impact {
  a_stuck_installation_is_counted, all_stacks_have_every_report, at_site, impact_of, installs_hit,
  is_impact_of, more_stacks_hit_no_fewer, startup_crashes_by,
}
import ./ledger { Ledger, Version }
import ./resemblance { Corpus, share_no_short_name }
import ./stacks { Stack }
import ./tally { Impact }

// Rates are installations for this many hours of use.
pub const rate_hours = 10_000

// Fewer installations than this are only a few, however little use there has been.
pub const many_installs = 20

// The use that each version needs before it's compared.
pub type MinHours = Int where it >= 1

pub type Verdict = new | worse | known
pub type Advice = wait | hold | carry_on

// Everything about a fault that depends on the older version or on the amount of use.
pub data Comparison { verdict: Verdict, is_widespread: Bool, older: Impact, precedent: Precedent? }

pub data Row { stacks: Stacks, impact: Impact, comparison: Comparison?, past: Past }

// The comparison of all crashes together. It shows a fault that's scattered over many stacks, as
// memory corruption is.
pub data Overall { older: Impact, is_worse: Bool }

pub data Hours { older: Size, newer: Size }

// The part of the feed that an assessment is of, and what it leaves out.
pub data Window {
  start: Text,
  periods: Size,
  left_out: Size,  // The newer version's reports that aren't in it.
  undated: Size,   // Both versions' reports that have no period.
  stuck_in_whole_feed: Size,
}

pub data Assessment {
  window: Window? = none,  // The whole feed has none.
  hours: Hours,
  impact: Impact,  // Of all the newer version's crashes.
  overall: Overall?,
  rows: List<Row>,
}

// promises.stet spells out each of these claims.
pub fn assess(ledger: Ledger, min_hours: MinHours) -> Assessment {
  // Nothing is compared until both versions have enough use, and then everything is.
  spec has_enough_use = ledger.older.hours >= min_hours and ledger.newer.hours >= min_hours
  claim (result.advice() is not :wait) == has_enough_use
  claim (result.overall is not none) == has_enough_use
  claim every row in result.rows { (row.comparison is not none) == has_enough_use }

  // The faults are the right ones.
  claim has_each_report_once(result, ledger)
  claim groups_similar_stacks(result, corpus_of(ledger))
  claim finds_every_precedent(result, corpus_of(ledger))
  claim shares_out_old_stacks(result, ledger)

  // So are their figures, and what's made of those.
  claim has_true_figures(result, ledger)
  claim is_ranked_by_reach(result)
  claim is_judged_by_the_rules(result)

  hours = Hours { older: ledger.older.hours, newer: ledger.newer.hours }
  can_compare = min(hours.older, hours.newer) >= min_hours

  proof all_stacks_have_every_report(ledger.newer)

  older: Impact? = if can_compare { total_impact(ledger.older) } else { none }
  assessment_of(faults.find(ledger), hours, total_impact(ledger.newer), older)
}

// `newer` and `older` are of all each version's crashes. Without `older`, nothing is compared.
// Faults that tie stay in the order that they're given in.
pub fn assessment_of(
  take found: List<Fault>,
  hours: Hours,
  newer: Impact,
  older: Impact?,
) -> Assessment {
  // All the rows share one amount of use, so to rank by reach is to rank by rate.
  var ranked = found
  ranked.sort_by(fault => -fault.newer.reach)

  rows = rows_of(ranked, hours, older is not none)
  overall: Overall? = if older is some(total) { compare_all(newer, total, hours) } else { none }
  Assessment { hours, impact: newer, overall, rows }
}

// The stacks are moved and not copied, since they're most of a large assessment.
fn rows_of(take ranked: List<Fault>, hours: Hours, can_compare: Bool) -> List<Row> {
  spec all = old ranked
  claim result.size == all.size
    and every at, row in result { is_row_of(row, all[at], hours, can_compare) }
  claim result.sum(row => row.impact.crashes) == all.sum(fault => fault.newer.crashes)
  claim every stack: Stack {
    result.sum(row => row.stacks.count_of(stack)) == all.sum(fault => fault.stacks.count_of(stack))
      and result.sum(row => row.past.lookalikes.count_of(stack))
        == all.sum(fault => fault.past.lookalikes.count_of(stack))
  }

  var rows = List<Row>()
  for at, fault in take ranked {
    invariant rows.size == at
      and every done, row in rows { is_row_of(row, all[done], hours, can_compare) }

    comparison: Comparison? = if can_compare { compare(fault, hours) } else { none }
    rows.push(Row { stacks: fault.stacks, impact: fault.newer, comparison, past: fault.past })
  }

  rows
}

spec fn is_row_of(row: Row, fault: Fault, hours: Hours, can_compare: Bool) -> Bool {
  row.stacks == fault.stacks
    and row.past == fault.past
    and row.impact == fault.newer
    and row.comparison == if can_compare { compare(fault, hours) } else { none }
}

fn total_impact(version: Version) -> Impact { impact_of(version, version.crashes.keys()) }

fn compare(fault: Fault, hours: Hours) -> Comparison {
  verdict: Verdict = if fault.precedent is none {
    :new
  } else if is_worse(fault.newer.reach, fault.older.reach, hours) {
    :worse
  } else {
    :known
  }

  Comparison {
    verdict,
    is_widespread: is_widespread(fault.newer.reach, hours.newer),
    older: fault.older,
    precedent: fault.precedent,
  }
}

fn compare_all(newer: Impact, older: Impact, hours: Hours) -> Overall {
  Overall { older, is_worse: is_worse(newer.reach, older.reach, hours) }
}

// Many installations, and at least one for every 10,000 hours of use.
fn is_widespread(reach: Size, hours: Size) -> Bool {
  claim result == reaches_many(reach, hours)

  reach >= many_installs and i128(reach) * rate_hours >= hours
}

// Many installations, at twice the older rate or more, and by more than chance would explain.
fn is_worse(newer: Size, older: Size, hours: Hours) -> Bool {
  claim result == has_doubled_beyond_chance(newer, older, hours)

  newer >= many_installs
    and i128(newer) * hours.older >= 2 * i128(older) * hours.newer
    and i128(newer - margin(newer)) * hours.older > i128(older + margin(older)) * hours.newer
}

// How far chance may have moved a count: about two standard deviations, and a little more so that
// a count of 0 isn't taken as certain.
// It's 2√n + 3, rounded down as a whole, so that it never grows faster than a count of 1 or more.
fn margin(count: Size) -> Int { (4 * count).isqrt() + 3 }

// The function that crashed.
pub fn Row.site(self) -> Str { @stacks[0][0] }

pub fn Row.is_widespread_and(self, verdict: Verdict) -> Bool {
  @comparison is some(comparison) and comparison.verdict == verdict and comparison.is_widespread
}

pub fn Row.is_new_or_worse(self) -> Bool { @comparison?.verdict is some(:new | :worse) }

pub fn Row.holds_release(self) -> Bool { @is_widespread_and(:new) or @is_widespread_and(:worse) }

// A few installations, which have crashed three times each or more on average.
pub fn Row.is_repeating(self) -> Bool {
  @impact.reach < many_installs and @impact.crashes >= 3 * @impact.reach
}

pub fn Assessment.is_worse_overall(self) -> Bool {
  @overall is some(overall) and overall.is_worse and is_widespread(@impact.reach, @hours.newer)
}

pub fn Assessment.advice(self) -> Advice {
  if @overall is none { return :wait }
  if @rows.any(row => row.holds_release()) or @is_worse_overall() { :hold } else { :carry_on }
}
