// Whether a line is tied to its voter because a person named them, or is an automatic match.
part of line

// Whether a review or an upheld appeal named this voter as the signer, and that still stands. An
// appeal or its dismissal names nobody.
fn Line.was_named_as(self, id: VoterId) -> Bool {
  claim result == is_named(self, id)

  not @is_naming_stale
    and @history.any(event => event.action is :reviewed | :upheld and event.stage.voter() == id)
}

// Whether the line is decided on a person's word: they named its voter, or found that its signer
// isn't on the roll.
pub fn Line.is_on_word(self) -> Bool {
  @stage is :rejected(:defective(:not_on_roll), _)
    or (@stage.voter() is some(id) and @was_named_as(id))
}

// From now on the line is this voter's only while it fits them exactly, as an automatic match is.
// That isn't a step, so the line keeps its note.
pub fn Line.drop_naming(edit self, id: VoterId) {
  claim not is_named(self, id)
  claim self == Line { ..old self, is_naming_stale: @is_naming_stale }

  if @was_named_as(id) { @is_naming_stale = true }
}
