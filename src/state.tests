// These tests break each rule in `State.rules` on purpose. The routes never do, so nothing else
// would notice if a rule were weakened.
import ./certificate
import ./correction { Change, SheetFacts }
import ./line { Entry, Stage }
import ./matching { Written }
import ./samples { act, anna, date, doubtful_line, new_line, petition }

// Returns the name of the rule that the edit breaks, if there is one.
fn broken_rule(before: State, user_id: Str, role: Int, make_edit: fn(edit State)) -> Text? {
  var after = copy before, tx = saved_state.fake_tx(user_id, Moment.epoch(), role)
  make_edit(edit after)
  saved_state.run_rules(before, after, edit tx)
  tx.broken_rule.map(rule => "{rule.text()}")
}

test "only the returning officer changes the roll" {
  expect broken_rule(State {}, "officer", 2, state => state.voters.put(1, anna())) is none
  expect broken_rule(State {}, "clerk", 1, state => state.voters.put(1, anna()))
    == "only the returning officer changes the roll"
}

test "only the returning officer changes a petition" {
  expect broken_rule(State {}, "officer", 2, state => state.petitions.put("p", petition())) is none
  expect broken_rule(State {}, "clerk", 1, state => state.petitions.put("p", petition()))
    == "only the returning officer changes a petition"
}

// Anna is voter 1, and petition "p" has these lines on sheet 1.
fn with_lines(lines: [Line]) -> State {
  var state = State {}
  state.voters.put(1, anna())
  state.petitions.put("p", petition())
  for at, line in lines { state.lines.put(("p", 1, at + 1), line) }
  state
}

// Returns the rule that's broken if this clerk replaces the first of the lines.
fn broken_by(clerk: Str, lines: [Line], first: Line) -> Text? {
  broken_rule(with_lines(lines), clerk, 1, state => state.lines.put(("p", 1, 1), first))
}

test "the day that a line was received only changes by a correction" {
  expect broken_by("carl", [], new_line()) is none
  expect broken_by("carl", [new_line()], new_line("2027-02-11"))
    == "the day that a line was received only changes by a correction"
}

test "a clerk can't decide their own doubtful line" {
  decided = Line { ..doubtful_line(), stage: :counted(1) }
  expect broken_by("dora", [doubtful_line()], decided) is none
  expect broken_by("carl", [doubtful_line()], decided)
    == "a clerk can't decide their own doubtful line"
}

test "an entry names its clerk, and only changes by a correction" {
  rule = "an entry names its clerk, and only changes by a correction"
  expect broken_by("carl", [new_line()], doubtful_line()) is none
  expect broken_by("dora", [new_line()], doubtful_line()) == rule
  expect broken_by("dora", [doubtful_line()], new_line()) == rule

  before = with_lines([new_line(), doubtful_line()])
  expect broken_rule(before, "officer", 2, state => state.lines.remove(("p", 1, 1))) is none
  expect broken_rule(before, "officer", 2, state => state.lines.remove(("p", 1, 2))) == rule
}

fn at_stage(stage: Stage) -> Line { Line { ..new_line(), stage } }

fn duplicate() -> Line {
  at_stage(:rejected(:duplicate(1), :open_through(date("2027-03-11"))))
}

test "a voter who has a valid line is counted" {
  rule = "a voter who has a valid line is counted"
  expect broken_by("carl", [at_stage(:counted(1))], at_stage(:struck)) is none
  expect broken_by("carl", [at_stage(:counted(1)), duplicate()], at_stage(:struck)) == rule
  expect broken_by("carl", [new_line()], duplicate()) == rule
}

test "a voter can't have two counted lines" {
  state = with_lines([at_stage(:counted(1))])
  expect state.lines.has_conflict(("p", 2, 1), at_stage(:counted(1)))
  expect not state.lines.has_conflict(("other", 2, 1), at_stage(:counted(1)))
}

test "a line that's struck out stays so until it's reopened" {
  expect broken_by("carl", [at_stage(:struck)], at_stage(:counted(1)))
    == "a line that's struck out stays so until it's reopened"
}

test "a line is judged by the roll on the day that it was received" {
  rule = "a line is judged by the roll on the day that it was received"
  expect broken_by("carl", [], at_stage(:counted(1))) is none
  expect broken_by("carl", [], at_stage(:counted(2))) == rule
  expect broken_by("carl", [], Line { ..new_line("2000-01-01"), stage: :counted(1) }) == rule
  expect broken_by("carl", [], at_stage(:rejected(:ineligible(1, :under_age), :decided))) == rule
}

test "a voter's lines follow a change to their record" {
  before = with_lines([at_stage(:counted(1))])
  (left_after, left_before) =
    (anna().moved(date("2027-02-11"), none), anna().moved(date("2027-02-10"), none))
  expect broken_rule(before, "officer", 2, state => state.voters.put(1, left_after)) is none
  expect broken_rule(before, "officer", 2, state => state.voters.put(1, left_before))
    == "a voter's lines follow a change to their record"
}

test "a petition only changes by being closed" {
  closed = petition().closed(date("2027-03-06"))
  var before = with_lines([])
  expect broken_rule(before, "officer", 2, state => state.petitions.put("p", closed)) is none

  before.petitions.put("p", closed)
  broken = broken_rule(before, "officer", 2, state => match each(0..4) {
    0 => state.petitions.put("p", petition())
    1 => state.petitions.put("p", Petition { ..closed, threshold: 9 })
    2 => state.petitions.put("p", Petition { ..closed, organizers: ["sven"] })
    else => state.petitions.remove("p")
  })

  expect broken == "a petition only changes by being closed"
}

test "a closed petition loses no lines, and gains only a correction's" {
  var before = with_lines([new_line()])
  before.petitions.put("p", petition().closed(date("2027-03-06")))
  rule = "a closed petition loses no lines, and gains only a correction's"
  expect broken_rule(before, "carl", 1, state => state.lines.put(("p", 2, 1), new_line())) == rule
  expect broken_rule(before, "carl", 1, state => state.lines.remove(("p", 1, 1))) == rule
  expect broken_rule(before, "carl", 1, state => state.lines.put(("p", 1, 1), doubtful_line()))
    is none
}

test "a certified petition never changes" {
  var before = with_lines([at_stage(:counted(1))])
  issued =
    certificate.issue(Petition { ..petition(), threshold: 1 }, [Stage.counted(1)], act("officer"))
  before.certificates.put("p", issued)
  broken = broken_rule(before, "officer", 2, state => match each(0..4) {
    0 => state.certificates.remove("p")
    1 => state.petitions.put("p", Petition { ..petition(), threshold: 9 })
    2 => state.corrections.put(("p", 0), record_of(reopening(doubtful_line(), doubtful_line())))
    else => state.lines.put(("p", 1, 1), at_stage(:struck))
  })

  expect broken == "a certified petition never changes"
}

fn record_of(change: Change, sheet: Int = 1) -> Correction {
  Correction { at: Moment.epoch(), by: "officer", note: "A slip.", sheet, change }
}

fn reopening(earlier: Line, later: Line, number: Int = 1) -> Change {
  day = date("2027-03-01")
  :line(number, correction.facts_of(earlier, day), correction.facts_of(later, day))
}

// Returns the rule that's broken if the officer replaces the only line, and adds this record.
fn broken_by_correcting(earlier: Line, later: Line, record: Correction?) -> Text? {
  broken_rule(with_lines([earlier]), "officer", 2, state => {
    state.lines.put(("p", 1, 1), later)
    if record is some(added) { state.corrections.put(("p", 0), added) }
  })
}

test "a correction names its officer, and is never changed or lost" {
  rule = "a correction names its officer, and is never changed or lost"
  record = record_of(reopening(doubtful_line(), doubtful_line()))
  var before = with_lines([])
  expect broken_rule(before, "officer", 2, state => state.corrections.put(("p", 0), record)) is none
  for (user_id, role) in [("officer", 1), ("another officer", 2)] {
    expect broken_rule(before, user_id, role, state => state.corrections.put(("p", 0), record))
      == rule
  }

  before.corrections.put(("p", 0), record)
  broken = broken_rule(before, "officer", 2, state => match each(0..3) {
    0 => state.corrections.remove(("p", 0))
    1 => state.corrections.put(("p", 0), Correction { ..record, note: "No slip." })
    else => state.corrections.put(("p", 1), Correction { ..record, at: act("officer").at })
  })

  expect broken == rule
}

fn with_entry(surname: Str, by: Str = "carl") -> Line {
  Line { ..doubtful_line(), entry: Entry { by, written: Written { surname }, doubt: none } }
}

test "an entry only changes as its correction says" {
  rule = "an entry names its clerk, and only changes by a correction"
  (was, now, other) = (with_entry("Miller"), with_entry("Müller"), with_entry("Meier"))
  record = record_of(reopening(was, now))
  expect broken_by_correcting(was, now, record) is none
  expect broken_by_correcting(was, now, none) == rule
  expect broken_by_correcting(was, with_entry("Müller", by: "dora"), record) == rule
  expect broken_by_correcting(was, Line { ..now, stage: :counted(1) }, record) == rule
  for wrong in [
    record_of(reopening(was, now), sheet: 2),
    record_of(reopening(was, now, number: 2)),
    record_of(reopening(other, now)),
    record_of(reopening(was, other)),
  ] {
    expect broken_by_correcting(was, now, wrong) == rule
  }

  // An earlier change's record doesn't do.
  var before = with_lines([was])
  before.corrections.put(("p", 0), record)
  expect broken_rule(before, "officer", 2, state => state.lines.put(("p", 1, 1), now)) == rule
}

test "a strike is only undone by a correction that says so" {
  rule = "a line that's struck out stays so until it's reopened"
  (struck, reopened) = (Line { ..doubtful_line(), stage: :struck }, doubtful_line())
  expect broken_by_correcting(struck, reopened, record_of(reopening(struck, reopened))) is none
  expect broken_by_correcting(struck, reopened, record_of(reopening(reopened, reopened))) == rule
  expect broken_by_correcting(struck, reopened, none) == rule
}

fn sheet_change(received_on: Str, lines: Int, had: Int = 1) -> Change {
  :sheet(
    SheetFacts { received_on: date("2027-02-10"), lines: had },
    SheetFacts { received_on: date(received_on), lines },
  )
}

test "a correction only adds the lines that it says, to a sheet that a closed petition has" {
  var before = with_lines([new_line()])
  before.petitions.put("p", petition().closed(date("2027-03-06")))
  (sheet, number, recorded_sheet) = each((1, 2, 1), (1, 3, 1), (1, 2, 2), (2, 2, 2))
  broken = broken_rule(before, "officer", 2, state => {
    state.lines.put(("p", sheet, number), new_line())
    state.corrections.put(("p", 0), record_of(sheet_change("2027-02-10", 2), recorded_sheet))
  })

  if (sheet, number, recorded_sheet) == (1, 2, 1) {
    expect broken is none
  } else {
    expect broken == "a closed petition loses no lines, and gains only a correction's"
  }
}

test "a closed petition only gains a sheet on the officer's record that it had no lines" {
  var before = with_lines([new_line()])
  before.petitions.put("p", petition().closed(date("2027-03-06")))
  (role, sheet, number) = each((2, 2, 1), (1, 2, 1), (2, 2, 3), (2, 1, 2))
  broken = broken_rule(before, "officer", role, state => {
    state.lines.put(("p", sheet, number), new_line())
    state.corrections.put(("p", 0), record_of(sheet_change("2027-02-10", 2, had: 0), sheet))
  })

  expect broken == match (role, sheet, number) {
    (2, 2, 1) => none
    (1, _, _) => Text("a correction names its officer, and is never changed or lost")
    else => Text("a closed petition loses no lines, and gains only a correction's")
  }
}

test "a line's day only changes to the one that its sheet's correction gives" {
  (was, now) = (new_line(), new_line("2027-02-11"))
  expect broken_by_correcting(was, now, record_of(sheet_change("2027-02-11", 1))) is none
  for wrong in [
    record_of(sheet_change("2027-02-12", 1)),
    record_of(sheet_change("2027-02-11", 1), sheet: 2),
    record_of(reopening(doubtful_line(), doubtful_line())),
  ] {
    expect broken_by_correcting(was, now, wrong)
      == "the day that a line was received only changes by a correction"
  }
}

test "a sheet's correction doesn't undo a strike, or let anyone decide their own line" {
  record = record_of(sheet_change("2027-02-11", 1))
  own = with_entry("Miller", by: "officer")
  redated = Line { ..own, received_on: date("2027-02-11") }
  expect broken_by_correcting(own, redated, record) is none
  expect broken_by_correcting(own, Line { ..redated, stage: :counted(1) }, record)
    == "a clerk can't decide their own doubtful line"
  struck = Line { ..own, stage: :struck }
  expect broken_by_correcting(struck, Line { ..redated, stage: :struck }, record) is none
  expect broken_by_correcting(struck, redated, record)
    == "a line that's struck out stays so until it's reopened"
}
