// Why a line isn't counted, or isn't yet.
part of line

pub type Reason =
  | not_entered
  | in_review
  | received_late
  | duplicate
  | under_age
  | not_resident
  | not_on_roll
  | unidentifiable
  | not_signed
  | not_own_hand
  | blank
  | struck_out

pub fn Stage.reason(self) -> Reason? {
  claim (result is none) == (self is :counted(_))
  claim if result is some(reason) { reason.explains(self) }

  match self {
    :counted(_) => none
    :not_entered => :not_entered
    :in_review => :in_review
    :late => :received_late
    :struck => :struck_out
    :rejected(:duplicate(_), _) => :duplicate
    :rejected(:ineligible(_, :under_age), _) => :under_age
    :rejected(:ineligible(_, :not_resident), _) => :not_resident
    :rejected(:defective(:not_on_roll), _) => :not_on_roll
    :rejected(:defective(:unidentifiable), _) => :unidentifiable
    :rejected(:defective(:not_signed), _) => :not_signed
    :rejected(:defective(:not_own_hand), _) => :not_own_hand
    :rejected(:defective(:blank), _) => :blank
  }
}

// What each reason tells its reader about a line.
pub spec fn Reason.explains(self, stage: Stage) -> Bool {
  match self {
    :not_entered => stage is :not_entered
    :in_review => stage is :in_review
    :received_late => stage is :late
    :struck_out => stage is :struck
    :duplicate => stage is :rejected(:duplicate(_), _)
    :under_age => stage is :rejected(:ineligible(_, :under_age), _)
    :not_resident => stage is :rejected(:ineligible(_, :not_resident), _)
    else => stage is :rejected(:defective(defect), _) and defect.name == @name
  }
}
