// Saves each of the officer's corrections, together with its record.
import ./correction { Change, Correction }
import ./line { Act, Line, Note }
import ./matching { Written }
import ./petition { Petition }
import ./sheets
import ./state { LineKey, State }

// `found` is the line that's saved under `key`. Returns it as it is now.
pub fn reopen_line(
  edit state: State,
  key: LineKey,
  found: Line,
  petition: Petition,
  written: Written?,
  note: Note,
  act: Act,
) -> Line {
  var line = copy found
  line.correct(written, petition.deadline, note, act)
  sheets.save(edit state, key, line, act)
  (was, now) = (correction.facts_of(found, act.today), correction.facts_of(line, act.today))
  record(edit state, key.0, key.1, :line(key.2, was, now), note, act)
  line
}

fn record(edit state: State, petition_id: Str, sheet: Int, change: Change, note: Note, act: Act) {
  state.corrections.insert(state.next_correction_key(petition_id), Correction {
    at: act.at,
    by: act.by,
    note,
    sheet,
    change,
  })
}
