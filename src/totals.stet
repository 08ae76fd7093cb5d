// Bounds a petition's final count, and says when the outcome can no longer change.
import ./line { Standing }

pub data Totals { lower: Size, upper: Size }

// An unresolved line adds one voter at most, so it's in the upper total and not in the lower.
pub fn totals(standings: [Standing]) -> Totals {
  claim result.lower == standings.count(standing => standing == :counted)
  claim result.upper == standings.count(standing => standing != :excluded)

  Totals {
    lower: standings.count(standing => standing is :counted),
    upper: standings.count(standing => standing is not :excluded),
  }
}

pub type Outcome = succeeded | failed | undecided

// While sheets may still come, any shortfall could be made up.
pub fn outcome(bounds: Totals, threshold: Int, takes_sheets: Bool) -> Outcome {
  claim (result == :succeeded) == (bounds.lower >= threshold)
  claim (result == :failed)
    == (bounds.lower < threshold and bounds.upper < threshold and not takes_sheets)

  if bounds.lower >= threshold { return :succeeded }
  if bounds.upper < threshold and not takes_sheets { :failed } else { :undecided }
}

// However the unresolved lines turn out, the totals only close in, and an outcome that has been
// reported stands.
pub proof fn totals_are_firm(
  now: [Standing],
  later: [Standing],
  threshold: Int,
  takes_sheets: Bool,
) {
  require now.size == later.size
  require every i in 0..now.size {
    if now[i] is :counted | :excluded { later[i] == now[i] }
  }

  claim totals(now).lower <= totals(later).lower <= totals(later).upper <= totals(now).upper
  claim outcome(totals(now), threshold, takes_sheets) == :undecided
    or outcome(totals(now), threshold, takes_sheets)
      == outcome(totals(later), threshold, takes_sheets)
}

expect totals([Standing.counted, :in_review, :appealable, :excluded])
  == Totals { lower: 1, upper: 3 }

expect outcome(Totals { lower: 2, upper: 2 }, 2, takes_sheets: true) == :succeeded
expect outcome(Totals { lower: 1, upper: 2 }, 2, takes_sheets: false) == :undecided
expect outcome(Totals { lower: 1, upper: 1 }, 2, takes_sheets: true) == :undecided
expect outcome(Totals { lower: 1, upper: 1 }, 2, takes_sheets: false) == :failed
