// One line of a sheet as it's saved, and how it's judged once its signer is known. Its parts have
// the steps that it can take, and what's shown of it.
part line/steps, line/consequences, line/naming, line/notes, line/reasons, line/standings

import time { Date }
import server/store
import ./matching { Written }
import ./roll { Ineligibility, Voter, VoterId, is_adult, is_resident }
import ./validity { belongs_to, is_named, keeps_signer }

// A line exists from when its sheet is registered, so the totals allow for it before it's entered.
pub data Line {
  received_on: Date,
  stage: Stage,
  entry: Entry? = none,
  history: List<Event>,
  // Since a person last named its voter, that record has lost its date of birth or a name.
  is_naming_stale: Bool = false,
}

// Earlier versions saved `is_automatic`, where `was_named_as` now reads the history. It has to stay
// listed for their data to open.
pub Line is store.Row { removed = ["is_automatic"] }

pub type Note = Text where not it.is_blank(), "can't be blank", it.size <= 1_000

// `doubt` is anything that the clerk wants a second clerk to look at, such as the handwriting.
pub data Entry { by: Text, written: Written, doubt: Note? }

pub type Stage =
  | not_entered
  | late
  | in_review
  | counted(VoterId)
  | rejected(Ground, Appeal)
  | struck

// A duplicate is valid in itself, and waits in case the voter's counted line is lost.
pub type Ground = duplicate(VoterId) | ineligible(VoterId, Ineligibility) | defective(Defect)

// What a second clerk may find wrong with a line.
pub type Defect = not_on_roll | unidentifiable | not_signed | not_own_hand | blank

pub type Appeal = open_through(Date) | pending | decided

pub fn Stage.voter(self) -> VoterId? {
  match self {
    :counted(id) | :rejected(:duplicate(id) | :ineligible(id, _), _) => id
    :not_entered | :late | :in_review | :rejected(:defective(_), _) | :struck => none
  }
}

pub type Action =
  | registered
  | entered
  | reviewed
  | struck
  | promoted
  | appealed
  | upheld
  | dismissed
  | roll_changed
  | counted_line_lost
  | reopened
  | sheet_corrected

// The history says who did what, and the stage that this left the line in.
pub data Event {
  at: Moment,
  by: Text,
  action: Action,
  stage: Stage,
  note: Note?,
  // It's a sheet's correction that left the line's reason as it was, so the earlier note stands.
  keeps_note: Bool = false,
}

// Who is taking a step, and when. A rejection in this step can be appealed through `appeal_by`.
pub data Act { by: Text, at: Moment, today: Date, appeal_by: Date }

// The voter that a line was found to belong to, and whether this petition counts them already.
pub data Signer { id: VoterId, voter: Voter, is_counted: Bool }

// Decides a line whose signer is known. Each step that identifies a signer ends here.
pub fn judge(signer: Signer, received_on: Date, appeal: Appeal) -> Stage {
  claim result == verdict(signer, received_on, appeal)

  // Nobody is counted who couldn't vote or is counted already, and nobody else is turned away.
  claim (result is :counted(_)) == (could_vote(signer.voter, received_on) and not signer.is_counted)

  if signer.voter.ineligibility(received_on) is some(why) {
    return :rejected(:ineligible(signer.id, why), appeal)
  }

  if signer.is_counted { :rejected(:duplicate(signer.id), appeal) } else { :counted(signer.id) }
}

spec fn verdict(signer: Signer, day: Date, appeal: Appeal) -> Stage {
  Signer { id, voter, is_counted } = signer
  if not is_resident(voter.periods, day) {
    return :rejected(:ineligible(id, :not_resident), appeal)
  }

  if not is_adult(voter.born, day) { return :rejected(:ineligible(id, :under_age), appeal) }
  if is_counted { :rejected(:duplicate(id), appeal) } else { :counted(id) }
}

pub spec fn could_vote(voter: Voter, day: Date) -> Bool {
  is_adult(voter.born, day) and is_resident(voter.periods, day)
}

// Whether what this stage says about its signer's eligibility is what the roll says.
pub fn Stage.agrees_with(self, voter: Voter, received_on: Date) -> Bool {
  claim result == match self {
    :counted(_) | :rejected(:duplicate(_), _) => could_vote(voter, received_on)
    :rejected(:ineligible(_, :not_resident), _) => not is_resident(voter.periods, received_on)
    :rejected(:ineligible(_, :under_age), _) =>
      is_resident(voter.periods, received_on) and not is_adult(voter.born, received_on)
    else => true
  }

  match self {
    :counted(_) | :rejected(:duplicate(_), _) => voter.ineligibility(received_on) is none
    :rejected(:ineligible(_, why), _) => voter.ineligibility(received_on) == why
    :not_entered | :late | :in_review | :rejected(:defective(_), _) | :struck => true
  }
}

pub fn Line.new(received_on: Date, deadline: Date, act: Act) -> Line {
  claim result.stage == if received_on > deadline { :late } else { :not_entered }
  claim result.received_on == received_on and result.entry is none

  var line = Line { received_on, stage: :not_entered, history: [] }
  line.step(:registered, if received_on > deadline { :late } else { :not_entered }, act)
  line
}

fn Line.step(edit self, action: Action, stage: Stage, act: Act, note: Note? = none) {
  // Only a ruling can make a disputed duplicate count.
  proved require if @stage is :rejected(:duplicate(_), :pending) and stage is :counted(_) {
    action == :upheld
  }

  claim if action is not (:entered | :appealed | :sheet_corrected) { @note() == note }

  keeps_note = action is :sheet_corrected and stage.reason() == @stage.reason()
  @stage = stage
  if action is :reviewed | :upheld { @is_naming_stale = false }
  @history.push(Event { at: act.at, by: act.by, action, stage, note, keeps_note })
}
