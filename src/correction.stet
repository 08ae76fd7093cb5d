// The record of a mistake that the officer has corrected. Organizers read it, so it has nothing
// from the roll, and no clerk's doubt.
import time { Date }
import ./line { Entry, Line, Note, Reason, Standing }
import ./matching { Written }

pub data Correction { at: Moment, by: Text, note: Note, sheet: Int, change: Change }

pub type Change =
  | line(number: Int, was: LineFacts, now: LineFacts)
  | sheet(was: SheetFacts, now: SheetFacts)

pub data LineFacts { written: Written, standing: Standing, reason: Reason? }
pub data SheetFacts { received_on: Date, lines: Int }

pub fn facts_of(line: Line, today: Date) -> LineFacts {
  entry = line.entry else panic("only an entered line is corrected")
  LineFacts {
    written: entry.written,
    standing: line.stage.standing(today),
    reason: line.stage.reason(),
  }
}

// Whether it says that this line was sent to review, and that only what's written on it changed.
pub fn Correction.reopens(self, sheet: Int, number: Int, earlier: Line, later: Line) -> Bool {
  :line(corrected, was, now) = @change else return false
  (@sheet, corrected) == (sheet, number)
    and later.stage is :in_review
    and earlier.stage.reason() == was.reason
    and earlier.entry is some(entry)
    and entry.written == was.written
    and later.entry == Entry { ..entry, written: now.written }
}

// Whether it says that this line was added to the end of its sheet, which `had` that many.
pub fn Correction.adds(self, sheet: Int, number: Int, had: Int) -> Bool {
  :sheet(was, now) = @change else return false
  @sheet == sheet and was.lines == had and had < number <= now.lines
}

// Whether it says that the sheet came on this day.
pub fn Correction.dates(self, sheet: Int, day: Date) -> Bool {
  @sheet == sheet and @change is :sheet(_, now) and now.received_on == day
}
