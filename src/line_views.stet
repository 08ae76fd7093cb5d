// What replies say about a line.
import json { Json }
import time { Date }
import ./line { Action, Line, Reason, Standing }
import ./matching { Match, Roll, Written }
import ./state { LineKey }

// Organizers see this too, so it has nothing from the roll.
pub data Summary is Json {
  sheet: Int,
  line: Int,
  received_on: Date,
  written: Written?,
  standing: Standing,
  reason: Reason?,
  note: Text?,
  appeal_by: Date?,
}

pub fn summary(key: LineKey, found: Line, today: Date) -> Summary {
  Summary {
    sheet: key.1,
    line: key.2,
    received_on: found.received_on,
    written: found.entry.map(entry => entry.written),
    standing: found.stage.standing(today),
    reason: found.stage.reason(),
    note: found.explanation(),
    appeal_by: if found.stage is :rejected(_, :open_through(last_day)) { last_day } else { none },
  }
}

// What staff also see. `matches` is filled in while a person has to say whose line it is.
pub data File { voter: Int?, matches: List<Match>, history: List<Step> }

pub data Step { at: Moment, by: Text, action: Action, voter: Int?, reason: Reason?, note: Text? }

pub fn file(found: Line, roll: Roll) -> File {
  var matches = List<Match>()
  if found.stage is (:in_review | :rejected(_, :pending)) and found.entry is some(entry) {
    matches = matching.likely_matches(roll, entry.written)
  }

  history = found.history.map(event => Step {
    at: event.at,
    by: event.by,
    action: event.action,
    voter: event.stage.voter(),
    reason: event.stage.reason(),
    note: event.note,
  })

  File { voter: found.stage.voter(), matches, history }
}
