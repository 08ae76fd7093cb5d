// The returning officer's final word on a petition.
import time { Date }
import ./line { Act, Stage }
import ./petition { Petition }
import ./totals { Totals }

// It doesn't hold the exclusions. They're read from the lines, which can't change afterward.
pub data Certificate {
  by: Text,
  at: Moment,
  day: Date,
  has_succeeded: Bool,
  totals: Totals,
  // False if it was issued before lines had an `appeal_note`. It has to go on reading as it did.
  has_appeal_notes: Bool = false,
}

pub type Refusal = undecided

// `stages` has one item for each of the petition's lines.
pub fn issue(petition: Petition, stages: [Stage], act: Act) -> Certificate {
  // Success rests on counted lines alone, and is never refused if there are enough of them.
  claim (succeeds and result.has_succeeded)
    == (stages.count(stage => stage is :counted(_)) >= petition.threshold)

  // Failure is certain even if every line that's still open were to count.
  claim (succeeds and not result.has_succeeded)
    == (petition.phase != :taking_sheets
      and stages.count(stage => not is_out_for_good(stage, act.today)) < petition.threshold)

  claim if succeeds { result.is_true_of(petition, stages) }
  claim if succeeds {
    result.by == act.by
      and result.at == act.at
      and result.day == act.today
      and result.has_appeal_notes
  }

  bounds = totals.totals(stages.map(stage => stage.standing(act.today)))
  has_succeeded = match totals.outcome(bounds, petition.threshold, petition.takes_sheets()) {
    :succeeded => true
    :failed => false
    :undecided => fail Refusal.undecided
  }

  Certificate {
    by: act.by,
    at: act.at,
    day: act.today,
    has_succeeded,
    totals: bounds,
    has_appeal_notes: true,
  }
}

// Its totals are those of these lines, and its outcome follows from them. `petition` is as it was
// before it was certified, which closes it.
pub spec fn Certificate.is_true_of(self, petition: Petition, stages: [Stage]) -> Bool {
  @totals.lower == stages.count(stage => stage is :counted(_))
    and @totals.upper == stages.count(stage => not is_out_for_good(stage, @day))
    and if @has_succeeded {
      @totals.lower >= petition.threshold
    } else {
      @totals.upper < petition.threshold and petition.phase == :closed
    }
}

pub spec fn is_out_for_good(stage: Stage, today: Date) -> Bool {
  stage is :late | :struck | :rejected(_, :decided)
    or (stage is :rejected(_, :open_through(last_day)) and last_day < today)
}
