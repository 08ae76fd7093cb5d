// One line of a sheet, and the steps that it can take.
part line/notes, line/reasons, line/standings

import time { Date }
import server/store
import ./matching { Written }
import ./roll { Ineligibility, Voter, VoterId, is_adult, is_resident }
import ./validity { belongs_to, is_named, keeps_signer }

// A line exists from when its sheet is registered, so the totals allow for it before it's entered.
pub data Line {
  received_on: Date,
  stage: Stage,
  entry: Entry? = none,
  history: List<Event>,
  // Since a person last named its voter, that record has lost its date of birth or a name.
  is_naming_stale: Bool = false,
}

// Earlier versions saved `is_automatic`, where `was_named_as` now reads the history. It has to stay
// listed for their data to open.
pub Line is store.Row { removed = ["is_automatic"] }

pub type Note = Text where not it.is_blank(), "can't be blank", it.size <= 1_000

// `doubt` is anything that the clerk wants a second clerk to look at, such as the handwriting.
pub data Entry { by: Text, written: Written, doubt: Note? }

pub type Stage =
  | not_entered
  | late
  | in_review
  | counted(VoterId)
  | rejected(Ground, Appeal)
  | struck

// A duplicate is valid in itself, and waits in case the voter's counted line is lost.
pub type Ground = duplicate(VoterId) | ineligible(VoterId, Ineligibility) | defective(Defect)

// What a second clerk may find wrong with a line.
pub type Defect = not_on_roll | unidentifiable | not_signed | not_own_hand | blank

pub type Appeal = open_through(Date) | pending | decided

pub type Action =
  | registered
  | entered
  | reviewed
  | struck
  | promoted
  | appealed
  | upheld
  | dismissed
  | roll_changed
  | counted_line_lost
  | reopened
  | sheet_corrected

// The history says who did what, and the stage that this left the line in.
pub data Event {
  at: Moment,
  by: Text,
  action: Action,
  stage: Stage,
  note: Note?,
  // It's a sheet's correction that left the line's reason as it was, so the earlier note stands.
  keeps_note: Bool = false,
}

// Who is taking a step, and when. A rejection in this step can be appealed through `appeal_by`.
pub data Act { by: Text, at: Moment, today: Date, appeal_by: Date }

// The voter that a line was found to belong to, and whether this petition counts them already.
pub data Signer { id: VoterId, voter: Voter, is_counted: Bool }

pub type Refusal =
  | received_late
  | already_entered
  | not_in_review
  | same_clerk
  | not_valid
  | not_appealable
  | too_late_to_appeal
  | not_under_appeal
  | voter_not_eligible
  | still_a_duplicate
  | birthday_differs
  | not_entered
  | no_change

// Decides a line whose signer is known. Each step that identifies a signer ends here.
pub fn judge(signer: Signer, received_on: Date, appeal: Appeal) -> Stage {
  claim result == verdict(signer, received_on, appeal)

  // Nobody is counted who couldn't vote or is counted already, and nobody else is turned away.
  claim (result is :counted(_)) == (could_vote(signer.voter, received_on) and not signer.is_counted)

  if signer.voter.ineligibility(received_on) is some(why) {
    return :rejected(:ineligible(signer.id, why), appeal)
  }

  if signer.is_counted { :rejected(:duplicate(signer.id), appeal) } else { :counted(signer.id) }
}

spec fn verdict(signer: Signer, day: Date, appeal: Appeal) -> Stage {
  Signer { id, voter, is_counted } = signer
  if not is_resident(voter.periods, day) {
    return :rejected(:ineligible(id, :not_resident), appeal)
  }

  if not is_adult(voter.born, day) { return :rejected(:ineligible(id, :under_age), appeal) }
  if is_counted { :rejected(:duplicate(id), appeal) } else { :counted(id) }
}

pub spec fn could_vote(voter: Voter, day: Date) -> Bool {
  is_adult(voter.born, day) and is_resident(voter.periods, day)
}

pub fn Line.new(received_on: Date, deadline: Date, act: Act) -> Line {
  claim result.stage == if received_on > deadline { :late } else { :not_entered }
  claim result.received_on == received_on and result.entry is none

  var line = Line { received_on, stage: :not_entered, history: [] }
  line.step(:registered, if received_on > deadline { :late } else { :not_entered }, act)
  line
}

fn Line.step(edit self, action: Action, stage: Stage, act: Act, note: Note? = none) {
  // Only a ruling can make a disputed duplicate count.
  proved require if @stage is :rejected(:duplicate(_), :pending) and stage is :counted(_) {
    action == :upheld
  }

  claim if action is not (:entered | :appealed | :sheet_corrected) { @note() == note }

  keeps_note = action is :sheet_corrected and stage.reason() == @stage.reason()
  @stage = stage
  if action is :reviewed | :upheld { @is_naming_stale = false }
  @history.push(Event { at: act.at, by: act.by, action, stage, note, keeps_note })
}

// `certain` is the one voter that the line fits exactly, if there is one.
pub fn Line.enter(edit self, written: Written, doubt: Note?, certain: Signer?, act: Act) {
  claim keeps_settled(old @stage, @stage, act.today)
  claim succeeds == (old @stage == :not_entered)
  claim if succeeds {
    @stage
      == if doubt is none and certain is some(signer) {
        verdict(signer, @received_on, :open_through(act.appeal_by))
      } else {
        :in_review
      }
  }

  claim if succeeds { @entry == Entry { by: act.by, written, doubt } }
  claim if succeeds and certain is some(signer) and written.fits_exactly(signer.voter) {
    belongs_to(self, signer.id, signer.voter)
  }

  if @stage is :late { fail Refusal.received_late }
  if @stage is not :not_entered { fail Refusal.already_entered }
  @entry = Entry { by: act.by, written, doubt }
  if doubt is none and certain is some(signer) {
    @step(:entered, judge(signer, @received_on, :open_through(act.appeal_by)), act)
  } else {
    @step(:entered, :in_review, act, doubt)
  }
}

// A second clerk says whose line it is, and the roll then says whether they could vote.
// `born` is the date of birth on the record that they checked, if they say.
pub type Finding = signed_by(signer: Signer, born: Date?) | defective(Defect)

pub fn Line.review(edit self, finding: Finding, note: Note?, act: Act) {
  claim keeps_settled(old @stage, @stage, act.today)
  claim succeeds
    == (old @stage == :in_review
      and @entry?.by != act.by
      and if finding is :signed_by(signer, born) {
        relied_on(old self, born) == signer.voter.born
      } else {
        true
      })

  claim if succeeds {
    @stage == match finding {
      :signed_by(signer, _) => verdict(signer, @received_on, :open_through(act.appeal_by))
      :defective(defect) => :rejected(:defective(defect), :open_through(act.appeal_by))
    }
  }

  claim if succeeds and finding is :signed_by(signer, _) {
    belongs_to(self, signer.id, signer.voter)
  }

  if @stage is not :in_review { fail Refusal.not_in_review }
  if @entry?.by == act.by { fail Refusal.same_clerk }
  if finding is :signed_by(signer, born) { @check_birthday(signer.voter, born) }
  appeal = Appeal.open_through(act.appeal_by)
  stage: Stage = match finding {
    :signed_by(signer, _) => judge(signer, @received_on, appeal)
    :defective(defect) => :rejected(:defective(defect), appeal)
  }

  @step(:reviewed, stage, act, note)
}

// A voter's number may have gone to someone else since the sender looked at their record.
fn Line.check_birthday(self, voter: Voter, sent: Date?) {
  if (sent else @entry?.written.born) != voter.born { fail Refusal.birthday_differs }
}

// The date of birth that someone went by when they named a line's voter.
spec fn relied_on(line: Line, sent: Date?) -> Date? {
  if sent is not none { sent } else { line.entry?.written.born }
}

// Returns the entry, if a clear match is all it takes for this clerk to confirm the line. That's a
// review, so the clerk who entered the line can't.
pub fn Line.entry_to_confirm(self, clerk: Str) -> Entry? {
  claim result == if @awaits_first_review() and @entry?.by != clerk { @entry } else { none }

  entry = try @entry
  if @stage is not :in_review or entry.doubt is not none or entry.by == clerk { return none }
  entered = try @history.find_where(event => event.action is :entered)
  has_only_waited =
    @history[entered..].all(event => event.stage is :in_review and event.action is not :reopened)
  if has_only_waited { entry } else { none }
}

// It was entered with no doubt, has been in review ever since, and hasn't been reopened.
pub spec fn Line.awaits_first_review(self) -> Bool {
  @stage == :in_review
    and @entry is some(entry)
    and entry.doubt is none
    and (any event in @history { event.action == :entered })
    and every entered, event in @history {
      if event.action == :entered {
        every at in entered..@history.size {
          @history[at].stage == :in_review and @history[at].action != :reopened
        }
      }
    }
}

pub fn Line.appeal(edit self, grounds: Note, act: Act) {
  claim keeps_settled(old @stage, @stage, act.today)
  claim succeeds == (old @stage.standing(act.today) == :appealable)
  claim if succeeds {
    old @stage is :rejected(ground, _) and @stage == :rejected(ground, :pending)
  }

  claim keeps_signer(old self, self)

  :rejected(ground, :open_through(last_day)) = @stage else fail Refusal.not_appealable
  if act.today > last_day { fail Refusal.too_late_to_appeal }
  @step(:appealed, :rejected(ground, :pending), act, grounds)
}

// Finds that the line is this voter's. An appeal can't overrule the roll, which has to be corrected
// if it's wrong. The line is still a duplicate if that voter is counted already.
pub fn Line.uphold(edit self, signer: Signer, born: Date?, note: Note, act: Act) {
  claim keeps_settled(old @stage, @stage, act.today)
  claim succeeds
    == (old @stage is :rejected(ground, :pending)
      and ground != :duplicate(signer.id)
      and could_vote(signer.voter, @received_on)
      and relied_on(old self, born) == signer.voter.born)
  claim if succeeds { @stage == verdict(signer, @received_on, :decided) }
  claim if succeeds { belongs_to(self, signer.id, signer.voter) }

  :rejected(ground, :pending) = @stage else fail Refusal.not_under_appeal
  if ground == :duplicate(signer.id) { fail Refusal.still_a_duplicate }
  stage = judge(signer, @received_on, :decided)
  if stage is :rejected(:ineligible(_, _), _) { fail Refusal.voter_not_eligible }
  @check_birthday(signer.voter, born)
  @step(:upheld, stage, act, note)
}

pub fn Line.dismiss(edit self, note: Note, act: Act) {
  claim keeps_settled(old @stage, @stage, act.today)
  claim succeeds == (old @stage is :rejected(_, :pending))
  claim if succeeds {
    old @stage is :rejected(ground, _) and @stage == :rejected(ground, :decided)
  }

  claim keeps_signer(old self, self)

  :rejected(ground, :pending) = @stage else fail Refusal.not_under_appeal
  @step(:dismissed, :rejected(ground, :decided), act, note)
}

// Strikes out a line that would otherwise count, or could come to, as when it proves to be forged.
pub fn Line.strike(edit self, note: Note, act: Act) {
  claim succeeds == (old @stage is :counted(_) | :rejected(:duplicate(_), _))
  claim if succeeds { @stage == :struck }

  if @stage is not (:counted(_) | :rejected(:duplicate(_), _)) { fail Refusal.not_valid }
  @step(:struck, :struck, act, note)
}

// The officer sends the line back to review, whatever was decided, and may correct what's written.
pub fn Line.reopen(edit self, written: Written?, deadline: Date, note: Note, act: Act) {
  spec entry = old @entry
  claim if old @received_on > deadline {
    fails Refusal.received_late
  } else if entry is none {
    fails Refusal.not_entered
  } else if old @stage == :in_review and (written is none or written == entry?.written) {
    fails Refusal.no_change
  } else {
    succeeds
  }

  claim if succeeds {
    @stage == :in_review
      and @note() == note
      and entry is some(kept)
      and @entry == Entry { ..kept, written: written else kept.written }
  }

  // A struck line's stage doesn't say that its sheet is late.
  if @received_on > deadline { fail Refusal.received_late }
  earlier = @entry else fail Refusal.not_entered
  corrected = Entry { ..earlier, written: written else earlier.written }
  if @stage is :in_review and corrected == earlier { fail Refusal.no_change }
  @entry = corrected
  @step(:reopened, :in_review, act, note)
}

// Judges the line again after its signer's record has changed, as when a move is reported late. If
// the answer is the same, the line is left alone, so that its time for appeal doesn't start over.
pub fn Line.recheck(edit self, signer: Signer, act: Act) {
  require @stage.voter() == signer.id
  claim @stage.agrees_with(signer.voter, @received_on)
  claim @stage == :in_review or belongs_to(self, signer.id, signer.voter)
  claim if not belongs_to(old self, signer.id, signer.voter) {
    @stage == :in_review
  } else if (old @stage).agrees_with(signer.voter, @received_on) {
    self == old self
  } else if old @stage is :rejected(_, :pending) {
    @stage == verdict(signer, @received_on, :pending)
  } else {
    @stage == verdict(signer, @received_on, :open_through(act.appeal_by))
  }

  stage = @judged_again(signer, act)
  if stage != @stage { @step(:roll_changed, stage, act) }
}

fn Line.judged_again(self, signer: Signer, act: Act) -> Stage {
  fits = @entry is some(entry) and entry.written.fits_exactly(signer.voter)
  if not fits and not @was_named_as(signer.id) { return :in_review }
  if @stage.agrees_with(signer.voter, @received_on) { return @stage }
  appeal: Appeal = if @stage is :rejected(_, :pending) {
    :pending
  } else {
    :open_through(act.appeal_by)
  }

  judge(signer, @received_on, appeal)
}

// Gives the line its sheet's corrected day. `signer` is the voter that it's tied to, if any.
pub fn Line.redate(edit self, day: Date, deadline: Date, signer: Signer?, note: Note, act: Act) {
  require @stage.voter() == signer?.id
  claim @received_on == day and @entry == old @entry
  claim @history.last()?.action == :sheet_corrected
  claim if old @stage == :struck {
    @stage == :struck
  } else if day > deadline {
    @stage == :late
  } else if old @stage == :late {
    @stage == if @entry is none { :not_entered } else { :in_review }
  } else if signer is some(tied) {
    if not belongs_to(old self, tied.id, tied.voter) {
      @stage == :in_review
    } else if (old @stage).agrees_with(tied.voter, day) {
      @stage == old @stage
    } else if old @stage is :rejected(_, :pending) {
      @stage == verdict(tied, day, :pending)
    } else {
      @stage == verdict(tied, day, :open_through(act.appeal_by))
    }
  } else {
    @stage == old @stage
  }

  // A line whose reason stays the same loses nothing: not its note, its appeal or its time for one.
  claim if @stage.reason() == (old @stage).reason() {
    @stage == old @stage and @note() == (old self).note()
  } else {
    @note() == note
  }

  @received_on = day
  stage: Stage = match @stage {
    :struck => :struck
    _ if day > deadline => :late
    :late => if @entry is none { :not_entered } else { :in_review }
    else => if signer is some(tied) { @judged_again(tied, act) } else { @stage }
  }

  @step(:sheet_corrected, stage, act, note)
}

// Sends the line back to review, which ends any appeal. `cause` says why, in its history.
pub fn Line.send_to_review(edit self, cause: Action, act: Act) {
  claim @stage == :in_review

  @step(cause, :in_review, act)
}

// Whether a review or an upheld appeal named this voter as the signer, and that still stands. An
// appeal or its dismissal names nobody.
fn Line.was_named_as(self, id: VoterId) -> Bool {
  claim result == is_named(self, id)

  not @is_naming_stale
    and @history.any(event => event.action is :reviewed | :upheld and event.stage.voter() == id)
}

// Whether the line is decided on a person's word: they named its voter, or found that its signer
// isn't on the roll.
pub fn Line.is_on_word(self) -> Bool {
  @stage is :rejected(:defective(:not_on_roll), _)
    or (@stage.voter() is some(id) and @was_named_as(id))
}

// From now on the line is this voter's only while it fits them exactly, as an automatic match is.
// That isn't a step, so the line keeps its note.
pub fn Line.drop_naming(edit self, id: VoterId) {
  claim not is_named(self, id)
  claim self == Line { ..old self, is_naming_stale: @is_naming_stale }

  if @was_named_as(id) { @is_naming_stale = true }
}

// Whether what this stage says about its signer's eligibility is what the roll says.
pub fn Stage.agrees_with(self, voter: Voter, received_on: Date) -> Bool {
  claim result == match self {
    :counted(_) | :rejected(:duplicate(_), _) => could_vote(voter, received_on)
    :rejected(:ineligible(_, :not_resident), _) => not is_resident(voter.periods, received_on)
    :rejected(:ineligible(_, :under_age), _) =>
      is_resident(voter.periods, received_on) and not is_adult(voter.born, received_on)
    else => true
  }

  match self {
    :counted(_) | :rejected(:duplicate(_), _) => voter.ineligibility(received_on) is none
    :rejected(:ineligible(_, why), _) => voter.ineligibility(received_on) == why
    :not_entered | :late | :in_review | :rejected(:defective(_), _) | :struck => true
  }
}

// Counts a duplicate, since its voter's counted line has been lost.
pub fn Line.promote(edit self, act: Act) {
  proved require @stage is not :rejected(_, :pending)
  claim old @stage is :rejected(:duplicate(voter), _) and @stage == :counted(voter)
  claim keeps_signer(old self, self)
  claim every id: VoterId { is_named(self, id) == is_named(old self, id) }

  :rejected(:duplicate(voter), _) = @stage else panic("only a duplicate is promoted")
  @step(:promoted, :counted(voter), act)
}

pub fn Stage.voter(self) -> VoterId? {
  match self {
    :counted(id) | :rejected(:duplicate(id) | :ineligible(id, _), _) => id
    :not_entered | :late | :in_review | :rejected(:defective(_), _) | :struck => none
  }
}
