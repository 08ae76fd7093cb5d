// Saves each of the officer's corrections, together with its record.
import time { Date }
import ./correction { Change, Correction, SheetFacts }
import ./line { Act, Line, Note, Signer }
import ./matching { Written }
import ./petition { Petition }
import ./roll { VoterId }
import ./sheets { LineCount, NewSheet, SheetRefusal }
import ./state { LineKey, SheetNumber, State }
import ./validity { counts_once, follows_roll, is_valid, is_waiting, stage_at }

// `found` is the line that's saved under `key`. Returns it as it is now.
pub fn reopen_line(
  edit state: State,
  key: LineKey,
  found: Line,
  petition: Petition,
  written: Written?,
  note: Note,
  act: Act,
) -> Line {
  proved require state.lines.row(key) == found
  claim if is_valid(old state) { is_valid(state) }
  claim validity.spares_other_petitions(old state, state, key.0)
  claim if succeeds {
    state.lines.row(key) == result
      and result.stage == :in_review
      and result.received_on == found.received_on
      and found.received_on <= petition.deadline
  }

  claim every other: LineKey { other == key or at_most_steps_in(old state, state, other) }
  claim if succeeds {
    state.corrections.row((old state).next_correction_key(key.0)) is some(saved)
      and saved.reopens(key.1, key.2, found, result)
  }

  var line = copy found
  line.reopen(written, petition.deadline, note, act)
  sheets.save(edit state, key, line, act)
  (was, now) = (correction.facts_of(found, act.today), correction.facts_of(line, act.today))
  record(edit state, key.0, key.1, :line(key.2, was, now), note, act)
  line
}

// Registers a sheet on a closed petition, as a correction of one that had no lines.
pub fn add_found_sheet(
  edit state: State,
  id: Str,
  petition: Petition,
  sheet: NewSheet,
  note: Note,
  act: Act,
) {
  claim if is_valid(old state) { is_valid(state) }

  // Closing turns away no sheet that could have been registered before it.
  claim succeeds
    == (petition.phase == :closed
      and petition.opens_on <= sheet.received_on <= act.today
      and (old state).lines.count_under((id, sheet.number)) == 0
      and (old state).lines.count_under(id) + sheet.lines <= 100_000)

  claim if succeeds {
    state.corrections.row((old state).next_correction_key(id)) is some(saved)
      and (saved.sheet, saved.note) == (sheet.number, note)
      and saved.change is :sheet(was, now)
      and (was.received_on, was.lines) == (sheet.received_on, 0)
      and (now.received_on, now.lines) == (sheet.received_on, sheet.lines)
  }

  claim every key: LineKey {
    if succeeds and key.0 == id and key.1 == sheet.number and 1 <= key.2 <= sheet.lines {
      (old state).lines.row(key) is none
        and sheets.is_registered(state.lines.row(key), sheet.received_on, petition)
    } else {
      state.lines.row(key) == (old state).lines.row(key)
    }
  }

  if petition.takes_sheets() { fail SheetRefusal.not_closed }
  sheets.add_sheet(edit state, id, petition, sheet, act)
  now = SheetFacts { received_on: sheet.received_on, lines: sheet.lines }
  record(edit state, id, sheet.number, :sheet(SheetFacts { ..now, lines: 0 }, now), note, act)
}

// What the officer says of a sheet. A value that's none stays as it is.
pub data SheetCorrection { number: SheetNumber, received_on: Date?, lines: LineCount? }

// Returns the sheet's day and length as they are now.
pub fn correct_sheet(
  edit state: State,
  id: Str,
  petition: Petition,
  wanted: SheetCorrection,
  note: Note,
  act: Act,
) -> SheetFacts {
  claim if succeeds and is_valid(old state) { is_valid(state) }
  claim validity.spares_other_petitions(old state, state, id)

  // It's refused unless it changes something, within registering's limits, and loses no lines.
  spec first = (old state).lines.row((id, wanted.number, 1))
  spec had = (old state).lines.count_under((id, wanted.number))
  spec length = wanted.lines else had
  claim succeeds
    == (first is some(line)
      and petition.opens_on <= (wanted.received_on else line.received_on) <= act.today
      and had <= length
      and (old state).lines.count_under(id) + length - had <= 100_000
      and (length != had or (wanted.received_on else line.received_on) != line.received_on))

  // Its record has the sheet as it was and as it is.
  claim if succeeds {
    first is some(line)
      and result.received_on == (wanted.received_on else line.received_on)
      and result.lines == length
      and state.corrections.row((old state).next_correction_key(id)) is some(saved)
      and (saved.sheet, saved.note) == (wanted.number, note)
      and saved.change is :sheet(was, now)
      and (was.received_on, was.lines, now) == (line.received_on, had, result)
  }

  claim if succeeds {
    every key: LineKey {
      if key.0 != id or key.1 != wanted.number {
        at_most_steps_in(old state, state, key)
      } else if had < key.2 <= length {
        (old state).lines.row(key) is none
          and sheets.is_registered(state.lines.row(key), result.received_on, petition)
      } else if first?.received_on == result.received_on {
        state.lines.row(key) == (old state).lines.row(key)
      } else {
        takes_day(
          (old state).lines.row(key),
          state.lines.row(key),
          result.received_on,
          petition.deadline,
        )
      }
    }
  }

  number = wanted.number
  first_line = state.lines.get((id, number, 1)) else fail SheetRefusal.no_such_sheet
  was = SheetFacts {
    received_on: first_line.received_on,
    lines: state.lines.count_under((id, number)),
  }

  now = SheetFacts {
    received_on: wanted.received_on else was.received_on,
    lines: wanted.lines else was.lines,
  }

  sheets.check_day(petition, now.received_on, act.today)
  if now.lines < was.lines { fail SheetRefusal.fewer_lines }
  sheets.check_room(state, id, now.lines - was.lines)
  if now == was { fail SheetRefusal.no_change }

  if now.received_on != was.received_on {
    redate(edit state, id, petition, number, now.received_on, note, act)
  }

  sheet = NewSheet { number, received_on: now.received_on, lines: now.lines }
  sheets.add_lines(edit state, id, petition, sheet, was.lines, act)
  record(edit state, id, number, :sheet(was, now), note, act)
  now
}

fn redate(
  edit state: State,
  id: Str,
  petition: Petition,
  number: SheetNumber,
  day: Date,
  note: Note,
  act: Act,
) {
  claim if is_valid(old state) { is_valid(state) }
  claim every key: LineKey {
    if key.0 == id and key.1 == number {
      takes_day((old state).lines.row(key), state.lines.row(key), day, petition.deadline)
    } else {
      at_most_steps_in(old state, state, key)
    }
  }

  claim validity.spares_other_petitions(old state, state, id)

  var were_counted = List<VoterId>()
  keys = state.lines.all().under((id, number)).keys()
  for done, key in keys {
    invariant if is_valid(old state) { counts_once(state) and follows_roll(state) }
    invariant every other: LineKey {
      every voter: VoterId {
        if is_valid(old state) and is_waiting(state, other, voter) {
          other.0 == id and were_counted.has(voter)
        }
      }
    }

    invariant every other: LineKey {
      if keys[..done].has(other) {
        takes_day((old state).lines.row(other), state.lines.row(other), day, petition.deadline)
      } else {
        state.lines.row(other) == (old state).lines.row(other)
      }
    }

    if state.lines.get(key)?.stage is some(:counted(voter)) { were_counted.push(voter) }
    redate_line(edit state, key, day, petition.deadline, note, act)
  }

  // This comes last, so that it only chooses among duplicates that are still valid.
  fill_vacancies(edit state, id, were_counted, act)
}

fn redate_line(edit state: State, key: LineKey, day: Date, deadline: Date, note: Note, act: Act) {
  claim takes_day((old state).lines.row(key), state.lines.row(key), day, deadline)
  claim state.lines.differs_only_at(old state.lines, key)
  claim if counts_once(old state) { counts_once(state) }
  claim if follows_roll(old state) { follows_roll(state) }
  claim every other: LineKey {
    every id: VoterId {
      if is_waiting(state, other, id) {
        is_waiting(old state, other, id)
          or (other.0 == key.0 and stage_at(old state, key) == :counted(id))
      }
    }
  }

  var line = state.lines.get(key) else panic("the sheet has this line")
  line.redate(day, deadline, signer_of(state, key.0, line), note, act)
  state.lines.put(key, line)
}

fn fill_vacancies(edit state: State, petition_id: Str, voters: [VoterId], act: Act) {
  claim if counts_once(old state) { counts_once(state) }
  claim if follows_roll(old state) { follows_roll(state) }
  claim every key: LineKey {
    every id: VoterId {
      if is_waiting(state, key, id) {
        is_waiting(old state, key, id) and not (key.0 == petition_id and voters.has(id))
      }
    }
  }

  claim every key: LineKey { at_most_steps_in(old state, state, key) }
  claim validity.spares_other_petitions(old state, state, petition_id)

  for voter in voters { sheets.fill_vacancy(edit state, petition_id, voter, act) }
}

// What a sheet's new day does to one of its lines, even once duplicates have stepped in.
spec fn takes_day(before: Line?, after: Line?, day: Date, deadline: Date) -> Bool {
  earlier = before else return after is none
  after is some(later)
    and later.received_on == day
    and later.entry == earlier.entry
    and if earlier.stage == :struck {
      later.stage == :struck
    } else if day > deadline {
      later.stage == :late
    } else if earlier.stage == :late {
      later.stage == if earlier.entry is none { :not_entered } else { :in_review }
    } else if earlier.stage.voter() is none {
      later.stage == earlier.stage
    } else {
      later.stage == :in_review or later.stage.voter() == earlier.stage.voter()
    }
}

// The line is as it was, unless it was a duplicate and is now counted or in review.
spec fn at_most_steps_in(before: State, after: State, key: LineKey) -> Bool {
  after.lines.row(key) == before.lines.row(key)
    or (before.lines.row(key) is some(earlier)
      and after.lines.row(key) is some(later)
      and earlier.stage is :rejected(:duplicate(voter), _)
      and (later.stage == :counted(voter) or later.stage == :in_review)
      and later.entry == earlier.entry
      and later.received_on == earlier.received_on)
}

fn signer_of(state: State, petition_id: Str, line: Line) -> Signer? {
  id = try line.stage.voter()
  voter = state.voters.get(id) else panic("a voter is never removed")
  sheets.signer(state, petition_id, id, voter)
}

fn record(edit state: State, petition_id: Str, sheet: Int, change: Change, note: Note, act: Act) {
  state.corrections.insert(state.next_correction_key(petition_id), Correction {
    at: act.at,
    by: act.by,
    note,
    sheet,
    change,
  })
}
