// A petition's terms, which are fixed when the returning officer opens it, and how far it has come.
import time { Date }
import ./roll { Label }

pub type Threshold = Int where it >= 1
pub type AppealDays = Int where 1 <= it <= 365
pub type Organizers = List<Text> where 1 <= it.size <= 100

pub data Petition {
  title: Label,
  threshold: Threshold,  // This many valid signatures force a vote.
  opens_on: Date,
  deadline: Date,  // The last day on which a sheet is in time.
  appeal_days: AppealDays,
  organizers: Organizers,  // The ids of their accounts.
  phase: Phase = :taking_sheets,
}

// Passing the deadline doesn't close a petition, since a sheet that came in time may be waiting on
// someone's desk. The officer closes it once they've all been registered.
pub type Phase = taking_sheets | closed

pub fn Petition.takes_sheets(self) -> Bool { @phase is :taking_sheets }

pub type Refusal = deadline_not_passed

pub fn Petition.closed(self, today: Date) -> Petition {
  claim succeeds == (today > @deadline)

  if today <= @deadline { fail Refusal.deadline_not_passed }
  Petition { ..self, phase: :closed }
}
