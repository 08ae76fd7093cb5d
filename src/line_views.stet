// What replies say about a line.
import json { Json }
import time { Date }
import ./line { Action, Line, Reason, Standing }
import ./matching { Match, Roll, Written }
import ./state { LineKey, State }

// Organizers see this too, so it has nothing from the roll.
pub data Summary is Json {
  sheet: Int,
  line: Int,
  received_on: Date,
  written: Written?,
  standing: Standing,
  reason: Reason?,
  duplicate_of: Place?,
  note: Text?,
  appeal_note: Text?,
  appeal_by: Date?,
}

pub data Place { sheet: Int, line: Int }

// A line can take 16 KB of JSON, so no request has the time or the memory for a whole petition's.
pub const page_size = 200

pub fn summary(state: State, key: LineKey, found: Line, today: Date) -> Summary {
  claim result.sheet == key.1 and result.line == key.2
  claim result.reason == found.stage.reason() and result.standing == found.stage.standing(today)

  // The note is the office's, and never an organizer's words or the first clerk's doubt.
  spec is_old_certificate = state.certificates.row(key.0)?.has_appeal_notes == false
  claim if not is_old_certificate and result.note is some(note) {
    any event in found.history {
      event.note == note and event.action is not (:appealed | :entered)
    }
  }

  // The organizer's are only shown while the line is under appeal.
  claim if result.appeal_note is some(note) {
    result.standing == :under_appeal
      and any event in found.history { event.note == note and event.action is :appealed }
  }

  claim if is_old_certificate {
    result.note == found.old_certificate_note() and result.appeal_note is none
  } else {
    result.note == found.note() and result.appeal_note == found.appeal_note()
  }

  has_appeal_notes = state.certificates.get(key.0)?.has_appeal_notes else true
  Summary {
    sheet: key.1,
    line: key.2,
    received_on: found.received_on,
    written: found.entry.map(entry => entry.written),
    standing: found.stage.standing(today),
    reason: found.stage.reason(),
    duplicate_of: counted_instead(state, key.0, found),
    note: if has_appeal_notes { found.note() } else { found.old_certificate_note() },
    appeal_note: if has_appeal_notes { found.appeal_note() } else { none },
    appeal_by: if found.stage is :rejected(_, :open_through(last_day)) { last_day } else { none },
  }
}

// The lines that a certificate has to account for.
pub fn uncounted(state: State, petition_id: Str) -> List<Place> {
  // Every line that isn't counted is listed.
  claim every key: LineKey {
    if key.0 == petition_id and is_uncounted(state, key) {
      any item in result { item.sheet == key.1 and item.line == key.2 }
    }
  }

  // Nothing else is.
  claim every item in result { is_uncounted(state, (petition_id, item.sheet, item.line)) }

  // They're in order, so none is listed twice.
  claim are_in_order(result)

  var listed = List<Place>()
  for row in state.lines.all().under(petition_id) {
    invariant every key: LineKey {
      if key.0 == petition_id and is_uncounted(state, key) {
        _rest.rows_left().has(key)
          or any item in listed { item.sheet == key.1 and item.line == key.2 }
      }
    }

    invariant every key: LineKey {
      if _rest.rows_left().has(key) {
        key.0 == petition_id
          and if listed.last() is some(item) { (item.sheet, item.line) < (key.1, key.2) }
      }
    }

    (_, sheet, line) = row.key()
    if row.value().stage is not :counted(_) { listed.push(Place { sheet, line }) }
  }

  listed
}

spec fn is_uncounted(state: State, key: LineKey) -> Bool {
  state.lines.row(key) is some(line) and line.stage is not :counted(_)
}

spec fn are_in_order(items: [Place]) -> Bool {
  every i in 1..items.size {
    (items[i - 1].sheet, items[i - 1].line) < (items[i].sheet, items[i].line)
  }
}

// What a certificate says of some of those lines.
pub fn exclusions(state: State, petition_id: Str, places: [Place], day: Date) -> List<Summary> {
  claim result.size == places.size
  claim every at, item in result {
    item.sheet == places[at].sheet
      and item.line == places[at].line
      and if is_uncounted(state, (petition_id, item.sheet, item.line)) {
        is_explained(state, petition_id, item, day)
      }
  }

  places.map(place => {
    key: LineKey = (petition_id, place.sheet, place.line)
    found = state.lines.get(key) else panic("a certified petition loses no lines")
    summary(state, key, found, day)
  })
}

spec fn is_explained(state: State, petition_id: Str, item: Summary, day: Date) -> Bool {
  state.lines.row((petition_id, item.sheet, item.line)) is some(line)
    and item.reason is some(reason)
    and reason.explains(line.stage)
    and item.standing == line.stage.standing(day)
}

fn counted_instead(state: State, petition_id: Str, found: Line) -> Place? {
  :rejected(:duplicate(voter), _) = found.stage else return none
  ((_, sheet, line), _) = state.lines.find(it => it.counted, (petition_id, voter))
    else panic("a voter who has a duplicate is counted")
  Place { sheet, line }
}

// What staff also see. `matches` is filled in while a person has to say whose line it is.
pub data File { voter: Int?, matches: List<Match>, history: List<Step> }

pub data Step { at: Moment, by: Text, action: Action, voter: Int?, reason: Reason?, note: Text? }

pub fn file(found: Line, roll: Roll) -> File {
  var matches = List<Match>()
  if found.stage is (:in_review | :rejected(_, :pending)) and found.entry is some(entry) {
    matches = matching.likely_matches(roll, entry.written)
  }

  history = found.history.map(event => Step {
    at: event.at,
    by: event.by,
    action: event.action,
    voter: event.stage.voter(),
    reason: event.stage.reason(),
    note: event.note,
  })

  File { voter: found.stage.voter(), matches, history }
}
