// One line of a sheet, and the steps that it can take.
import time { Date }

// A line exists from when its sheet is registered, so the totals allow for it before it's entered.
pub data Line { received_on: Date, stage: Stage, history: List<Event> }

pub type Stage = not_entered | late

pub type Action = registered
pub data Event { at: Moment, by: Text, action: Action }

// Who is taking a step, and when.
pub data Act { by: Text, at: Moment, today: Date }

pub fn Line.new(received_on: Date, deadline: Date, act: Act) -> Line {
  claim (result.stage == :late) == (received_on > deadline)

  stage: Stage = if received_on > deadline { :late } else { :not_entered }
  Line { received_on, stage, history: [Event { at: act.at, by: act.by, action: :registered }] }
}
