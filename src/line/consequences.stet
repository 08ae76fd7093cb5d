// The steps that a line takes because the roll, its sheet or another line has changed.
part of line

// Judges the line again after its signer's record has changed, as when a move is reported late. If
// the answer is the same, the line is left alone, so that its time for appeal doesn't start over.
pub fn Line.apply_roll_change(edit self, signer: Signer, act: Act) {
  require @stage.voter() == signer.id
  claim @stage.agrees_with(signer.voter, @received_on)
  claim @stage == :in_review or belongs_to(self, signer.id, signer.voter)
  claim if not belongs_to(old self, signer.id, signer.voter) {
    @stage == :in_review
  } else if (old @stage).agrees_with(signer.voter, @received_on) {
    self == old self
  } else if old @stage is :rejected(_, :pending) {
    @stage == verdict(signer, @received_on, :pending)
  } else {
    @stage == verdict(signer, @received_on, :open_through(act.appeal_by))
  }

  stage = @stage_by_record(signer, act)
  if stage != @stage { @step(:roll_changed, stage, act) }
}

// Gives the line its sheet's corrected day. `signer` is the voter that it's tied to, if any.
pub fn Line.redate(edit self, day: Date, deadline: Date, signer: Signer?, note: Note, act: Act) {
  require @stage.voter() == signer?.id
  claim @received_on == day and @entry == old @entry
  claim @history.last()?.action == :sheet_corrected
  claim if old @stage == :struck {
    @stage == :struck
  } else if day > deadline {
    @stage == :late
  } else if old @stage == :late {
    @stage == if @entry is none { :not_entered } else { :in_review }
  } else if signer is some(tied) {
    if not belongs_to(old self, tied.id, tied.voter) {
      @stage == :in_review
    } else if (old @stage).agrees_with(tied.voter, day) {
      @stage == old @stage
    } else if old @stage is :rejected(_, :pending) {
      @stage == verdict(tied, day, :pending)
    } else {
      @stage == verdict(tied, day, :open_through(act.appeal_by))
    }
  } else {
    @stage == old @stage
  }

  // A line whose reason stays the same loses nothing: not its note, its appeal or its time for one.
  claim if @stage.reason() == (old @stage).reason() {
    @stage == old @stage and @note() == (old self).note()
  } else {
    @note() == note
  }

  @received_on = day
  stage: Stage = match @stage {
    :struck => :struck
    _ if day > deadline => :late
    :late => if @entry is none { :not_entered } else { :in_review }
    else => if signer is some(tied) { @stage_by_record(tied, act) } else { @stage }
  }

  @step(:sheet_corrected, stage, act, note)
}

// The stage that the line should have, given its day and its signer's record as they are now.
fn Line.stage_by_record(self, signer: Signer, act: Act) -> Stage {
  fits = @entry is some(entry) and entry.written.fits_exactly(signer.voter)
  if not fits and not @was_named_as(signer.id) { return :in_review }
  if @stage.agrees_with(signer.voter, @received_on) { return @stage }
  appeal: Appeal = if @stage is :rejected(_, :pending) {
    :pending
  } else {
    :open_through(act.appeal_by)
  }

  judge(signer, @received_on, appeal)
}

// Counts a duplicate, since its voter's counted line has been lost.
pub fn Line.promote(edit self, act: Act) {
  proved require @stage is not :rejected(_, :pending)
  claim old @stage is :rejected(:duplicate(voter), _) and @stage == :counted(voter)
  claim keeps_signer(old self, self)
  claim every id: VoterId { is_named(self, id) == is_named(old self, id) }

  :rejected(:duplicate(voter), _) = @stage else panic("only a duplicate is promoted")
  @step(:promoted, :counted(voter), act)
}

// Sends the line back to review, which ends any appeal. `cause` says why, in its history.
pub fn Line.send_to_review(edit self, cause: Action, act: Act) {
  claim @stage == :in_review

  @step(cause, :in_review, act)
}
