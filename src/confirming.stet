// Decides all of a sheet's clear lines in one change.
import ./line { Act, Line, Note }
import ./matching { Crowds }
import ./sheets { SheetRefusal }
import ./state { LineKey, State }
import ./validity { is_valid }

// Reviews each clear line that the clerk didn't enter, in order, and returns their keys.
pub fn confirm_sheet(
  edit state: State,
  id: Str,
  number: Int,
  note: Note?,
  act: Act,
) -> List<LineKey> {
  claim if is_valid(old state) { is_valid(state) }
  claim validity.spares_other_petitions(old state, state, id)
  claim fails == ((old state).lines.count_under((id, number)) == 0)

  // It returns just the lines that changed, which are on this sheet, and were each confirmed.
  claim if fails {
    every key: LineKey { state.lines.row(key) == (old state).lines.row(key) }
  } else {
    every key: LineKey {
      if result.has(key) {
        key.0 == id and key.1 == number and is_confirmed(old state, state, key, note, act)
      } else {
        state.lines.row(key) == (old state).lines.row(key)
      }
    }
  }

  keys = state.lines.all().under((id, number)).keys()
  if keys.is_empty() { fail SheetRefusal.no_such_sheet }
  var confirmed = List<LineKey>(), crowds = Crowds()
  for done, key in keys {
    invariant if is_valid(old state) { is_valid(state) }
    invariant every other: LineKey {
      if confirmed.has(other) {
        keys[..done].has(other) and is_confirmed(old state, state, other, note, act)
      } else {
        state.lines.row(other) == (old state).lines.row(other)
      }
    }

    if confirm_line(edit state, key, note, act, edit crowds) { confirmed.push(key) }
  }

  confirmed
}

// Returns false if the line is left as it was.
fn confirm_line(
  edit state: State,
  key: LineKey,
  note: Note?,
  act: Act,
  edit crowds: Crowds,
) -> Bool {
  claim if is_valid(old state) { is_valid(state) }
  claim every other: LineKey {
    (result and other == key) or state.lines.row(other) == (old state).lines.row(other)
  }

  claim if result { is_confirmed(old state, state, key, note, act) }

  var line = state.lines.get(key) else panic("the sheet has this line")
  entry = line.entry_to_confirm(act.by) else return false
  found = matching.clear_match(state.voters, entry.written, edit crowds) else return false
  signer = sheets.signer(state, key.0, found.id, found.voter)
  line.review(:signed_by(signer, none), note, act) catch _ {
    panic("this clerk may review the line")
  }

  sheets.save(edit state, key, line, act)
  true
}

// The line was waiting for its first review. A clerk who didn't enter it has now named a voter who
// stands out among its matches, and has no twin whose line it could be.
spec fn is_confirmed(before: State, after: State, key: LineKey, note: Note?, act: Act) -> Bool {
  before.lines.row(key) is some(earlier)
    and earlier.awaits_first_review()
    and earlier.entry is some(entry)
    and entry.by != act.by
    and after.lines.row(key) is some(later)
    and (later.entry, later.received_on) == (earlier.entry, earlier.received_on)
    and later.history.last() is some(event)
    and (event.action, event.by, event.note) == (:reviewed, act.by, note)
    and later.stage.voter() is some(id)
    and matching.stands_out(before.voters, entry.written, id)
    and matching.has_no_twin(before.voters, id)
}
