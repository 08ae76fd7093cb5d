// What replies say about a line.
import json { Json }
import time { Date }
import ./line { Line, Reason, Standing }
import ./matching { Written }
import ./state { LineKey }

// Organizers see this too, so it has nothing from the roll.
pub data Summary is Json {
  sheet: Int,
  line: Int,
  received_on: Date,
  written: Written?,
  standing: Standing,
  reason: Reason?,
  appeal_by: Date?,
}

pub fn summary(key: LineKey, found: Line, today: Date) -> Summary {
  Summary {
    sheet: key.1,
    line: key.2,
    received_on: found.received_on,
    written: found.entry.map(entry => entry.written),
    standing: found.stage.standing(today),
    reason: found.stage.reason(),
    appeal_by: if found.stage is :rejected(_, :open_through(last_day)) { last_day } else { none },
  }
}
