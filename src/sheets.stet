// Keeps a petition's lines in the store.
import time { Date }
import ./line { Act, Line, Signer, Stage }
import ./petition { Petition }
import ./roll { Voter, VoterId }
import ./state { LineKey, SheetNumber, State }
import ./validity { counts_once, is_valid, is_waiting, may_save, stage_at }

pub type LineCount = Int where 1 <= it <= 100

// Certifying reads all of a petition's lines in one change, which has to be quick.
const max_lines_per_petition = 100_000

// Why a sheet can't be registered, withdrawn, corrected or confirmed.
pub type SheetRefusal =
  | closed
  | not_closed
  | not_yet_received
  | before_opening
  | sheet_exists
  | too_many_lines
  | no_such_sheet
  | already_entered
  | fewer_lines
  | no_change

pub data NewSheet { number: SheetNumber, received_on: Date, lines: LineCount }

pub fn register(edit state: State, id: Str, petition: Petition, sheet: NewSheet, act: Act) {
  // Each of the sheet's lines is saved with the day that it came, and is late if that's past the
  // deadline.
  claim if succeeds {
    every number in 1..=sheet.lines {
      is_registered(state.lines.row((id, sheet.number, number)), sheet.received_on, petition)
    }
  }

  claim if succeeds { petition.opens_on <= sheet.received_on <= act.today }
  claim if is_valid(old state) { is_valid(state) }
  claim validity.spares_other_petitions(old state, state, id)

  if not petition.takes_sheets() { fail SheetRefusal.closed }
  add_sheet(edit state, id, petition, sheet, act)
}

// This is all of registering but the test of whether the petition is closed.
pub fn add_sheet(edit state: State, id: Str, petition: Petition, sheet: NewSheet, act: Act) {
  check_day(petition, sheet.received_on, act.today)
  if state.lines.count_under((id, sheet.number)) > 0 { fail SheetRefusal.sheet_exists }
  check_room(state, id, sheet.lines)
  add_lines(edit state, id, petition, sheet, 0, act)
}

pub fn check_day(petition: Petition, received_on: Date, today: Date) {
  if received_on > today { fail SheetRefusal.not_yet_received }
  if received_on < petition.opens_on { fail SheetRefusal.before_opening }
}

pub fn check_room(state: State, id: Str, more_lines: Int) {
  if state.lines.count_under(id) > max_lines_per_petition - more_lines {
    fail SheetRefusal.too_many_lines
  }
}

// Registers the sheet's lines that come after the `known` ones.
pub fn add_lines(
  edit state: State,
  id: Str,
  petition: Petition,
  sheet: NewSheet,
  known: Size,
  act: Act,
) {
  claim every key: LineKey {
    if key.0 == id and key.1 == sheet.number and known < key.2 <= sheet.lines {
      (old state).lines.row(key) is none
        and is_registered(state.lines.row(key), sheet.received_on, petition)
    } else {
      state.lines.row(key) == (old state).lines.row(key)
    }
  }

  claim if is_valid(old state) { is_valid(state) }

  for number in known + 1..=sheet.lines {
    state.lines.insert((id, sheet.number, number), Line(sheet.received_on, petition.deadline, act))
  }
}

pub spec fn is_registered(saved: Line?, day: Date, petition: Petition) -> Bool {
  saved is some(line)
    and line.received_on == day
    and line.entry is none
    and line.stage == if day > petition.deadline { :late } else { :not_entered }
}

// Takes back a sheet that was registered wrongly, so that it can be registered again.
pub fn withdraw(edit state: State, id: Str, petition: Petition, number: SheetNumber) {
  claim if is_valid(old state) { is_valid(state) }
  claim validity.spares_other_petitions(old state, state, id)
  claim if succeeds {
    every key: LineKey {
      state.lines.row(key)
        == if key.0 == id and key.1 == number { none } else { (old state).lines.row(key) }
    }
  }

  if not petition.takes_sheets() { fail SheetRefusal.closed }
  lines = state.lines.all().under((id, number)).to_list()
  if lines.is_empty() { fail SheetRefusal.no_such_sheet }
  for done, (key, line) in lines {
    invariant every other: LineKey {
      state.lines.row(other)
        == if any at in 0..done { lines[at].0 == other } {
          none
        } else {
          (old state).lines.row(other)
        }
    }

    // A line that's late has an entry if its sheet was first taken to be in time.
    is_untouched = line.entry is none and line.stage is :not_entered | :late
    if not is_untouched { fail SheetRefusal.already_entered }
    state.lines.remove(key)
  }
}

pub fn signer(state: State, petition_id: Str, id: VoterId, voter: Voter) -> Signer {
  Signer { id, voter, is_counted: state.is_counted(petition_id, id) }
}

// Saves a step that a line has taken, and fills the place that it may have left.
pub fn save(edit state: State, key: LineKey, line: Line, act: Act) {
  claim if is_valid(old state) and may_save(old state, key, line) { is_valid(state) }
  claim validity.spares_other_petitions(old state, state, key.0)

  // Unless this line was counted, it's the only one that changes.
  claim if is_valid(old state)
      and may_save(old state, key, line)
      and stage_at(old state, key) is not some(:counted(_)) {
    state.lines.row(key) == line and every other: LineKey {
      other == key or state.lines.row(other) == (old state).lines.row(other)
    }
  }

  earlier_voter = state.lines.get(key)?.stage.voter()
  state.lines.put(key, line)
  if earlier_voter is some(voter) { fill_vacancy(edit state, key.0, voter, act) }
}

// If the voter has no counted line, counts their first duplicate by sheet and line that isn't under
// appeal. If they all are, any of them may be someone else's, so they all go to review.
pub fn fill_vacancy(edit state: State, petition_id: Str, voter: VoterId, act: Act) {
  // If the voter had a duplicate on this petition that nobody disputes, they're now counted.
  claim if has_undisputed_duplicate(old state, petition_id, voter) {
    validity.counts(state, petition_id, voter)
  }

  claim validity.spares_other_petitions(old state, state, petition_id)

  // It only changes that voter's duplicates, and only if they need it. A disputed one never counts,
  // and only loses its appeal if there's no other.
  claim every key: LineKey {
    state.lines.row(key) == (old state).lines.row(key)
      or (stage_at(old state, key) is some(:rejected(:duplicate(id), appeal))
        and id == voter
        and not validity.counts(old state, petition_id, voter)
        and if appeal is :pending {
          stage_at(state, key) == :in_review
            and not has_undisputed_duplicate(old state, petition_id, voter)
        } else {
          stage_at(state, key) == :counted(voter)
        })
  }

  claim validity.adds_no_finding(old state, state)
  claim if counts_once(old state) { counts_once(state) }
  claim every key: LineKey {
    every id: VoterId {
      if is_waiting(state, key, id) {
        is_waiting(old state, key, id) and not (key.0 == petition_id and id == voter)
      }
    }
  }

  claim every key: LineKey {
    if validity.is_up_to_date(old state, key) { validity.is_up_to_date(state, key) }
  }

  if state.is_counted(petition_id, voter) { return }
  waiting = state.lines.all_with_key(it => it.duplicates, (petition_id, voter)).to_list()
  if waiting.first_where(((_, line)) => line.stage is not :rejected(_, :pending))
      is some((key, _)) {
    _ = state.lines.update(key, line => line.promote(act))
    return
  }

  for done, (key, _) in waiting {
    invariant every at, (other, _) in waiting { at >= done or stage_at(state, other) == :in_review }
    invariant every other: LineKey {
      state.lines.row(other) == (old state).lines.row(other)
        or (other.0 == petition_id
          and stage_at(old state, other) == :rejected(:duplicate(voter), :pending)
          and stage_at(state, other) == :in_review)
    }

    _ = state.lines.update(key, line => line.send_to_review(:counted_line_lost, act))
  }
}

spec fn has_undisputed_duplicate(state: State, petition_id: Str, voter: VoterId) -> Bool {
  any key: LineKey {
    key.0 == petition_id
      and stage_at(state, key) is some(:rejected(:duplicate(id), appeal))
      and id == voter
      and appeal != :pending
  }
}

pub fn stages(state: State, petition_id: Str) -> List<Stage> {
  claim result == validity.stages_of(state, petition_id)

  var found = List<Stage>()
  spec var keys = List<LineKey>()
  for row in state.lines.all().under(petition_id) {
    invariant validity.lists_stages(state, keys, found) and keys.strictly_sorted((a, b) => a < b)
    invariant every key: LineKey {
      (keys.has(key) or _rest.rows_left().has(key))
        == (key.0 == petition_id and state.lines.row(key) is not none)
    }

    invariant every key: LineKey {
      if _rest.rows_left().has(key) {
        every done in keys { done < key }
      }
    }

    spec keys = keys + [row.key()]
    found.push(row.value().stage)
  }

  proof validity.walk_finds_every_line(state, petition_id, keys, found)
  found
}
