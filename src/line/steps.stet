// The steps that a clerk, an organizer or the officer takes on one line.
part of line

pub type Refusal =
  | received_late
  | already_entered
  | not_in_review
  | same_clerk
  | not_valid
  | not_appealable
  | too_late_to_appeal
  | not_under_appeal
  | voter_not_eligible
  | still_a_duplicate
  | birthday_differs
  | not_entered
  | no_change

// `certain` is the one voter that the line fits exactly, if there is one.
pub fn Line.enter(edit self, written: Written, doubt: Note?, certain: Signer?, act: Act) {
  claim keeps_settled(old @stage, @stage, act.today)
  claim succeeds == (old @stage == :not_entered)
  claim if succeeds {
    @stage
      == if doubt is none and certain is some(signer) {
        verdict(signer, @received_on, :open_through(act.appeal_by))
      } else {
        :in_review
      }
  }

  claim if succeeds { @entry == Entry { by: act.by, written, doubt } }
  claim if succeeds and certain is some(signer) and written.fits_exactly(signer.voter) {
    belongs_to(self, signer.id, signer.voter)
  }

  if @stage is :late { fail Refusal.received_late }
  if @stage is not :not_entered { fail Refusal.already_entered }
  @entry = Entry { by: act.by, written, doubt }
  if doubt is none and certain is some(signer) {
    @step(:entered, judge(signer, @received_on, :open_through(act.appeal_by)), act)
  } else {
    @step(:entered, :in_review, act, doubt)
  }
}

// A second clerk says whose line it is, and the roll then says whether they could vote.
// `born` is the date of birth on the record that they checked, if they say.
pub type Finding = signed_by(signer: Signer, born: Date?) | defective(Defect)

pub fn Line.review(edit self, finding: Finding, note: Note?, act: Act) {
  claim keeps_settled(old @stage, @stage, act.today)
  claim succeeds
    == (old @stage == :in_review
      and @entry?.by != act.by
      and if finding is :signed_by(signer, born) {
        relied_on(old self, born) == signer.voter.born
      } else {
        true
      })

  claim if succeeds {
    @stage == match finding {
      :signed_by(signer, _) => verdict(signer, @received_on, :open_through(act.appeal_by))
      :defective(defect) => :rejected(:defective(defect), :open_through(act.appeal_by))
    }
  }

  claim if succeeds and finding is :signed_by(signer, _) {
    belongs_to(self, signer.id, signer.voter)
  }

  if @stage is not :in_review { fail Refusal.not_in_review }
  if @entry?.by == act.by { fail Refusal.same_clerk }
  if finding is :signed_by(signer, born) { @check_birthday(signer.voter, born) }
  appeal = Appeal.open_through(act.appeal_by)
  stage: Stage = match finding {
    :signed_by(signer, _) => judge(signer, @received_on, appeal)
    :defective(defect) => :rejected(:defective(defect), appeal)
  }

  @step(:reviewed, stage, act, note)
}

// A voter's number may have gone to someone else since the sender looked at their record.
fn Line.check_birthday(self, voter: Voter, sent: Date?) {
  if (sent else @entry?.written.born) != voter.born { fail Refusal.birthday_differs }
}

// The date of birth that someone went by when they named a line's voter.
spec fn relied_on(line: Line, sent: Date?) -> Date? {
  if sent is not none { sent } else { line.entry?.written.born }
}

// Returns the entry, if a clear match is all it takes for this clerk to confirm the line. That's a
// review, so the clerk who entered the line can't.
pub fn Line.entry_to_confirm(self, clerk: Str) -> Entry? {
  claim result == if @awaits_first_review() and @entry?.by != clerk { @entry } else { none }

  entry = try @entry
  if @stage is not :in_review or entry.doubt is not none or entry.by == clerk { return none }
  entered = try @history.find_where(event => event.action is :entered)
  has_only_waited =
    @history[entered..].all(event => event.stage is :in_review and event.action is not :reopened)
  if has_only_waited { entry } else { none }
}

// It was entered with no doubt, has been in review ever since, and hasn't been reopened.
pub spec fn Line.awaits_first_review(self) -> Bool {
  @stage == :in_review
    and @entry is some(entry)
    and entry.doubt is none
    and (any event in @history { event.action == :entered })
    and every entered, event in @history {
      if event.action == :entered {
        every at in entered..@history.size {
          @history[at].stage == :in_review and @history[at].action != :reopened
        }
      }
    }
}

pub fn Line.appeal(edit self, grounds: Note, act: Act) {
  claim keeps_settled(old @stage, @stage, act.today)
  claim succeeds == (old @stage.standing(act.today) == :appealable)
  claim if succeeds {
    old @stage is :rejected(ground, _) and @stage == :rejected(ground, :pending)
  }

  claim keeps_signer(old self, self)

  :rejected(ground, :open_through(last_day)) = @stage else fail Refusal.not_appealable
  if act.today > last_day { fail Refusal.too_late_to_appeal }
  @step(:appealed, :rejected(ground, :pending), act, grounds)
}

// Finds that the line is this voter's. An appeal can't overrule the roll, which has to be corrected
// if it's wrong. The line is still a duplicate if that voter is counted already.
pub fn Line.uphold(edit self, signer: Signer, born: Date?, note: Note, act: Act) {
  claim keeps_settled(old @stage, @stage, act.today)
  claim succeeds
    == (old @stage is :rejected(ground, :pending)
      and ground != :duplicate(signer.id)
      and could_vote(signer.voter, @received_on)
      and relied_on(old self, born) == signer.voter.born)
  claim if succeeds { @stage == verdict(signer, @received_on, :decided) }
  claim if succeeds { belongs_to(self, signer.id, signer.voter) }

  :rejected(ground, :pending) = @stage else fail Refusal.not_under_appeal
  if ground == :duplicate(signer.id) { fail Refusal.still_a_duplicate }
  stage = judge(signer, @received_on, :decided)
  if stage is :rejected(:ineligible(_, _), _) { fail Refusal.voter_not_eligible }
  @check_birthday(signer.voter, born)
  @step(:upheld, stage, act, note)
}

pub fn Line.dismiss(edit self, note: Note, act: Act) {
  claim keeps_settled(old @stage, @stage, act.today)
  claim succeeds == (old @stage is :rejected(_, :pending))
  claim if succeeds {
    old @stage is :rejected(ground, _) and @stage == :rejected(ground, :decided)
  }

  claim keeps_signer(old self, self)

  :rejected(ground, :pending) = @stage else fail Refusal.not_under_appeal
  @step(:dismissed, :rejected(ground, :decided), act, note)
}

// Strikes out a line that would otherwise count, or could come to, as when it proves to be forged.
pub fn Line.strike(edit self, note: Note, act: Act) {
  claim succeeds == (old @stage is :counted(_) | :rejected(:duplicate(_), _))
  claim if succeeds { @stage == :struck }

  if @stage is not (:counted(_) | :rejected(:duplicate(_), _)) { fail Refusal.not_valid }
  @step(:struck, :struck, act, note)
}

// The officer sends the line back to review, whatever was decided, and may correct what's written.
pub fn Line.reopen(edit self, written: Written?, deadline: Date, note: Note, act: Act) {
  spec entry = old @entry
  claim if old @received_on > deadline {
    fails Refusal.received_late
  } else if entry is none {
    fails Refusal.not_entered
  } else if old @stage == :in_review and (written is none or written == entry?.written) {
    fails Refusal.no_change
  } else {
    succeeds
  }

  claim if succeeds {
    @stage == :in_review
      and @note() == note
      and entry is some(kept)
      and @entry == Entry { ..kept, written: written else kept.written }
  }

  // A struck line's stage doesn't say that its sheet is late.
  if @received_on > deadline { fail Refusal.received_late }
  earlier = @entry else fail Refusal.not_entered
  corrected = Entry { ..earlier, written: written else earlier.written }
  if @stage is :in_review and corrected == earlier { fail Refusal.no_change }
  @entry = corrected
  @step(:reopened, :in_review, act, note)
}
