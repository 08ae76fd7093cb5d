// Which of the words in a line's history its readers are shown.
part of line

// A reply's `note`: the words that came with the latest step, other than an appeal or a sheet's
// correction that didn't change the line's reason.
pub fn Line.note(self) -> Note? {
  claim every at, event in @history {
    if event.action != :appealed
        and not event.keeps_note
        and every later in @history[at + 1..] { later.action == :appealed or later.keeps_note } {
      result == if event.action == :entered { none } else { event.note }
    }
  }

  (try @history.last_where(event => event.replaces_note())).public_note()
}

// Whether the line shows this step's note in place of the one that it had.
fn Event.replaces_note(self) -> Bool { @action is not :appealed and not @keeps_note }

// A reply's `appeal_note`: the organizer's words, while the line is under appeal.
pub fn Line.appeal_note(self) -> Note? {
  if @stage is not :rejected(_, :pending) { return none }
  @history.last_where(event => event.action is :appealed)?.note
}

// The `note` on a petition that was certified before lines had an `appeal_note`. It's the words
// that came with the latest step, whoever took it.
pub fn Line.old_certificate_note(self) -> Note? {
  claim if result is some(note) {
    @history.last() is some(event) and event.note == note and event.action != :entered
  }

  (try @history.last()).public_note()
}

// A clerk's doubt is only for staff.
fn Event.public_note(self) -> Note? {
  if @action is :entered { none } else { @note }
}
