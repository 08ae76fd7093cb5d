// What replies say about a line.
import json { Json }
import time { Date }
import ./line { Action, Line, Reason, Standing }
import ./matching { Match, Roll, Written }
import ./state { LineKey, State }

// Organizers see this too, so it has nothing from the roll.
pub data Summary is Json {
  sheet: Int,
  line: Int,
  received_on: Date,
  written: Written?,
  standing: Standing,
  reason: Reason?,
  duplicate_of: Place?,
  note: Text?,
  appeal_by: Date?,
}

pub data Place { sheet: Int, line: Int }

pub fn summary(state: State, key: LineKey, found: Line, today: Date) -> Summary {
  Summary {
    sheet: key.1,
    line: key.2,
    received_on: found.received_on,
    written: found.entry.map(entry => entry.written),
    standing: found.stage.standing(today),
    reason: found.stage.reason(),
    duplicate_of: counted_instead(state, key.0, found),
    note: found.explanation(),
    appeal_by: if found.stage is :rejected(_, :open_through(last_day)) { last_day } else { none },
  }
}

fn counted_instead(state: State, petition_id: Str, found: Line) -> Place? {
  :rejected(:duplicate(voter), _) = found.stage else return none
  ((_, sheet, line), _) = state.lines.find(it => it.counted, (petition_id, voter))
    else panic("a voter who has a duplicate is counted")
  Place { sheet, line }
}

// What staff also see. `matches` is filled in while a person has to say whose line it is.
pub data File { voter: Int?, matches: List<Match>, history: List<Step> }

pub data Step { at: Moment, by: Text, action: Action, voter: Int?, reason: Reason?, note: Text? }

pub fn file(found: Line, roll: Roll) -> File {
  var matches = List<Match>()
  if found.stage is (:in_review | :rejected(_, :pending)) and found.entry is some(entry) {
    matches = matching.likely_matches(roll, entry.written)
  }

  history = found.history.map(event => Step {
    at: event.at,
    by: event.by,
    action: event.action,
    voter: event.stage.voter(),
    reason: event.stage.reason(),
    note: event.note,
  })

  File { voter: found.stage.voter(), matches, history }
}
