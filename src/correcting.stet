// Saves each of the officer's corrections, together with its record.
import time { Date }
import ./correction { Change, Correction, SheetFacts }
import ./line { Act, Line, Note, Signer }
import ./matching { Written }
import ./petition { Petition }
import ./roll { VoterId }
import ./sheets { LineCount, NewSheet, SheetRefusal }
import ./state { LineKey, SheetNumber, State }

// `found` is the line that's saved under `key`. Returns it as it is now.
pub fn reopen_line(
  edit state: State,
  key: LineKey,
  found: Line,
  petition: Petition,
  written: Written?,
  note: Note,
  act: Act,
) -> Line {
  var line = copy found
  line.correct(written, petition.deadline, note, act)
  sheets.save(edit state, key, line, act)
  (was, now) = (correction.facts_of(found, act.today), correction.facts_of(line, act.today))
  record(edit state, key.0, key.1, :line(key.2, was, now), note, act)
  line
}

// What the officer says of a sheet. A value that's none stays as it is.
pub data Amendment { number: SheetNumber, received_on: Date?, lines: LineCount? }

// Returns the sheet's day and length as they are now.
pub fn correct_sheet(
  edit state: State,
  id: Str,
  petition: Petition,
  amendment: Amendment,
  note: Note,
  act: Act,
) -> SheetFacts {
  number = amendment.number
  first = state.lines.get((id, number, 1)) else fail SheetRefusal.no_such_sheet
  was = SheetFacts { received_on: first.received_on, lines: state.lines.count_under((id, number)) }
  now = SheetFacts {
    received_on: amendment.received_on else was.received_on,
    lines: amendment.lines else was.lines,
  }

  sheets.check_day(petition, now.received_on, act.today)
  if now.lines < was.lines { fail SheetRefusal.fewer_lines }
  if now == was { fail SheetRefusal.no_change }

  if now.received_on != was.received_on {
    redate(edit state, id, petition, number, now.received_on, note, act)
  }

  sheet = NewSheet { number, received_on: now.received_on, lines: now.lines }
  sheets.add_lines(edit state, id, petition, sheet, was.lines, act)
  record(edit state, id, number, :sheet(was, now), note, act)
  now
}

fn redate(
  edit state: State,
  id: Str,
  petition: Petition,
  number: SheetNumber,
  day: Date,
  note: Note,
  act: Act,
) {
  var were_counted = List<VoterId>()
  for key in state.lines.all().under((id, number)).keys() {
    var line = state.lines.get(key) else panic("the sheet has this line")
    if line.stage is :counted(voter) { were_counted.push(voter) }
    line.redate(day, petition.deadline, signer_of(state, id, line), note, act)
    state.lines.put(key, line)
  }

  // This comes last, so that it only chooses among duplicates that are still valid.
  for voter in were_counted { sheets.fill_vacancy(edit state, id, voter, act) }
}

fn signer_of(state: State, petition_id: Str, line: Line) -> Signer? {
  id = try line.stage.voter()
  voter = state.voters.get(id) else panic("a voter is never removed")
  sheets.signer(state, petition_id, id, voter)
}

fn record(edit state: State, petition_id: Str, sheet: Int, change: Change, note: Note, act: Act) {
  state.corrections.insert(state.next_correction_key(petition_id), Correction {
    at: act.at,
    by: act.by,
    note,
    sheet,
    change,
  })
}
