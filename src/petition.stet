// A petition's terms, which are fixed when the returning officer opens it.
import time { Date }
import ./roll { Label }

pub type Threshold = Int where it >= 1
pub type AppealDays = Int where 1 <= it <= 365
pub type Organizers = List<Text> where 1 <= it.size <= 100

pub data Petition {
  title: Label,
  threshold: Threshold,  // This many valid signatures force a vote.
  opens_on: Date,
  deadline: Date,  // The last day on which a sheet is in time.
  appeal_days: AppealDays,
  organizers: Organizers,  // The ids of their accounts.
}
