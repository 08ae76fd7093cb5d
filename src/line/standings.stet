// Where a line stands on a given day, which is what the totals go by.
part of line

// All but the last two are unresolved.
pub type Standing = not_entered | in_review | appealable | under_appeal | counted | excluded

pub fn Stage.standing(self, today: Date) -> Standing {
  match self {
    :not_entered => :not_entered
    :in_review => :in_review
    :counted(_) => :counted
    :rejected(_, :open_through(last_day)) => if today <= last_day { :appealable } else { :excluded }
    :rejected(_, :pending) => :under_appeal
    :rejected(_, :decided) | :late | :struck => :excluded
  }
}

// A line that's counted or excluded is left as it is. Only a strike, a correction or a change to
// the roll doesn't promise this.
pub spec fn keeps_settled(earlier: Stage, later: Stage, today: Date) -> Bool {
  if earlier.standing(today) is :counted | :excluded { later == earlier } else { true }
}

pub proof fn time_unsettles_nothing(stage: Stage, today: Date, later_day: Date) {
  require today <= later_day
  claim if stage.standing(today) is :counted | :excluded {
    stage.standing(later_day) == stage.standing(today)
  }
}
