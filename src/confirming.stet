// Decides all of a sheet's clear lines in one change.
import ./line { Act, Note }
import ./matching { Crowds }
import ./sheets { SheetRefusal }
import ./state { LineKey, State }

// Reviews each clear line that the clerk didn't enter, in order, and returns their keys.
pub fn confirm_sheet(
  edit state: State,
  id: Str,
  number: Int,
  note: Note?,
  act: Act,
) -> List<LineKey> {
  keys = state.lines.all().under((id, number)).keys()
  if keys.is_empty() { fail SheetRefusal.no_such_sheet }
  var confirmed = List<LineKey>(), crowds = Crowds()
  for key in keys {
    if confirm_line(edit state, key, note, act, edit crowds) { confirmed.push(key) }
  }

  confirmed
}

// Returns false if the line is left as it was.
fn confirm_line(
  edit state: State,
  key: LineKey,
  note: Note?,
  act: Act,
  edit crowds: Crowds,
) -> Bool {
  var line = state.lines.get(key) else panic("the sheet has this line")
  entry = line.entry_to_confirm(act.by) else return false
  found = matching.clear_match(state.voters, entry.written, edit crowds) else return false
  signer = sheets.signer(state, key.0, found.id, found.voter)
  line.review(:signed_by(signer), note, act) catch _ { panic("this clerk may review the line") }
  sheets.save(edit state, key, line, act)
  true
}
