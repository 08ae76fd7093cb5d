// A slow, plain model of the whole service, which follows SPEC.md, NOTES.md and README.md. It uses
// none of the program's code, so that one slip can't change both. src/model_steps.tests draws steps
// for it, and src/scenes/model_comparison.tests sends the same ones to the server.
import json { Json }
import time { Date }
import ./samples { date }

pub type Person = anna | lea | hans
pub type Actor = officer | carl | dora | olga

// All that the roll says of someone. They write Frei, their birthday and Au 2, which the roll may
// have wrong.
pub data Record {
  born: Date,
  left_on: Date? = none,
  address: Text = "Au 2",
  surnames: List<Text> = ["Frei"],
}

fn Record.fits(self, person: Person, writer: Person?) -> Bool {
  writer == person and @born == person.birthday() and @address == "Au 2" and @surnames.has("Frei")
}

// With their birthday and their name, a writer scores 96 or more. Without the name they score under
// 80, as anyone else does, and as everyone does for a smudged entry.
fn Record.is_clear_match(self, writer: Person) -> Bool {
  @born == writer.birthday() and @surnames.has("Frei")
}

fn Record.is_twin_of(self, other: Record) -> Bool {
  @born == other.born and (@address == other.address or @surnames.any(it => other.surnames.has(it)))
}

pub fn Person.birthday(self) -> Date {
  date(if self is :lea { "2009-02-15" } else { "1980-05-17" })
}

// Sheet 1 came the day before Lea's 18th birthday, and sheet 2 on it. Sheet 3 is yet to come, and
// will be too late for the first petition.
pub fn received_on(sheet: Int) -> Date {
  date(["2027-02-14", "2027-02-15", "2027-03-03"][sheet - 1])
}

// A correction may add one more.
pub const lines_per_sheet = 3

// Where a step takes a Person?, none is a smudged entry, a blank line or a dismissed appeal. A
// Date? is the birthday that its sender says they checked.
pub type LineStep =
  | enter(Person?)
  | review(Person?, Date?)
  | not_on_roll
  | appeal
  | rule(Person?, Date?)
  | strike
  | reopen
  | rewrite(Person?)

pub type Task =
  | register(Int)
  | withdraw(Int)
  | found(Int)
  | correct_sheet(Int, Date?, Int?)
  | confirm(Int)
  | on_line(Int, Int, LineStep)
  | close
  | certify

pub type Step = task(Actor, Int, Task) | change_roll(Person, Record) | next_day | crash

pub data Refused { code: Text }

pub type Appeal = until(Date) | pending | decided

pub data Signature {
  sheet: Int,
  line: Int,
  received_on: Date,
  entered_by: Actor? = none,
  writer: Person? = none,
  signer: Person? = none,
  is_automatic: Bool = false,
  has_only_waited: Bool = false,  // It's been in review since it was entered, and wasn't reopened.
  defect: Text? = none,
  is_struck: Bool = false,
  is_counted: Bool = false,
  appeal: Appeal = :decided,
  note: Text? = none,
}

// What the service should say of a correction. A line's `written` is told apart by its given name.
pub data Correction is Json { note: Text, sheet: Int, line: Int?, was: Facts, now: Facts }

pub data Facts {
  written: Written? = none,
  standing: Text? = none,
  reason: Text? = none,
  received_on: Date? = none,
  lines: Int? = none,
}

pub data Written { given_name: Text }

// A petition has its own copy of the day and the roll, which stop changing once it's certified.
pub data Petition {
  threshold: Int,
  deadline: Date,
  appeal_days: Int,
  today: Date,
  roll: List<Record>,
  signatures: List<Signature> = [],
  corrections: List<Correction> = [],
  is_closed: Bool = false,
  is_certified: Bool = false,
}

fn Petition.bar(self, person: Person, day: Date) -> Text? {
  record = @roll[Int(person)]
  if record.left_on is some(left) and left <= day { return "not_resident" }
  if (record.born.plus_months(18 * 12) else day) > day { "under_age" } else { none }
}

pub fn Petition.counted_line(self, person: Person?) -> Signature? {
  @signatures.first_where(it => it.is_counted and it.signer == person)
}

pub fn Petition.reason(self, it: Signature) -> Text? {
  if it.is_struck { return "struck_out" }
  if it.received_on > @deadline { return "received_late" }
  if it.entered_by is none { return "not_entered" }
  if it.defect is some(defect) { return defect }
  signer = it.signer else return "in_review"
  if it.is_counted { none } else { @bar(signer, it.received_on) else "duplicate" }
}

fn Petition.is_rejected(self, it: Signature) -> Bool {
  @reason(it) is some("blank" | "not_on_roll" | "not_resident" | "under_age" | "duplicate")
}

fn Petition.standing(self, it: Signature) -> Text {
  reason = @reason(it) else return "counted"
  if reason is "not_entered" | "in_review" { return reason }
  if not @is_rejected(it) { return "excluded" }
  match it.appeal {
    :until(last_day) if @today <= last_day => "appealable"
    :pending => "under_appeal"
    else => "excluded"
  }
}

// What the service should say of a line.
pub data Shown is Json {
  sheet: Int,
  line: Int,
  received_on: Date,
  standing: Text,
  reason: Text?,
  appeal_by: Date?,
  duplicate_of: Place?,
  note: Text?,
  appeal_note: Text?,
}

pub data Place { sheet: Int, line: Int }

pub fn Petition.lines(self) -> List<Shown> {
  @signatures.map(it => Shown {
    sheet: it.sheet,
    line: it.line,
    received_on: it.received_on,
    standing: @standing(it),
    reason: @reason(it),
    appeal_by: if @is_rejected(it) and it.appeal is :until(last_day) { last_day } else { none },
    duplicate_of: if @reason(it) == "duplicate" {
      @counted_line(it.signer).map(other => Place { sheet: other.sheet, line: other.line })
    } else {
      none
    },
    note: it.note,
    appeal_note: if @standing(it) == "under_appeal" { Text("Please look again.") } else { none },
  })
}

// This counts people, and not lines.
pub fn Petition.lower(self) -> Int {
  Person.all.count(
    person => @signatures.any(it => it.signer == person and @bar(person, it.received_on) is none)
  )
}

pub fn Petition.upper(self) -> Int { @signatures.count(it => @standing(it) != "excluded") }

pub fn Petition.outcome(self) -> Text {
  if @lower() >= @threshold { return "succeeded" }
  if @is_closed and @upper() < @threshold { "failed" } else { "undecided" }
}

fn Petition.new_appeal(self) -> Appeal {
  :until(@today.plus_days(@appeal_days) else panic("that's a date"))
}

fn Petition.decide(edit self, at: Int, signer: Person?, appeal: Appeal) {
  @signatures[at].is_counted = false
  is_counted = signer is some(person)
    and @bar(person, @signatures[at].received_on) is none
    and @counted_line(person) is none
  @signatures[at] = Signature {
    ..@signatures[at],
    signer,
    defect: if signer is none { Text("blank") } else { none },
    is_counted,
    has_only_waited: false,
    appeal,
    note: none,
  }
}

fn Petition.reopen(edit self, at: Int) {
  it = copy @signatures[at]
  @signatures[at] = Signature {
    ..it,
    signer: none,
    defect: none,
    is_automatic: false,
    has_only_waited: false,
    is_counted: false,
    note: none,
  }
}

// The duplicates that nobody disputes have their turn first, and any left waiting go to review.
fn Petition.fill_vacancies(edit self) {
  for is_disputed in [false, true] {
    for at in 0..@signatures.size {
      it = @signatures[at]
      if @reason(it) == "duplicate"
          and @counted_line(it.signer) is none
          and is_disputed == (it.appeal == :pending) {
        if is_disputed { @reopen(at) } else { @decide(at, it.signer, it.appeal) }
      }
    }
  }
}

fn refuse_if(is_refused: Bool, code: Str) {
  if is_refused { fail Refused { code } }
}

// A smudged entry has Anna's birthday.
fn Petition.check_birthday(self, it: Signature, person: Person, born: Date?) {
  written = (it.writer else Person.anna).birthday()
  refuse_if((born else written) != @roll[Int(person)].born, "birthday_differs")
}

fn Petition.step_line(edit self, by: Actor, at: Int, step: LineStep) {
  it = copy @signatures[at]
  match step {
    :enter(writer) => {
      refuse_if(@reason(it) == "received_late", "received_late")
      refuse_if(it.entered_by is not none, "already_entered")
      @signatures[at].entered_by = by
      @signatures[at].writer = writer
      @signatures[at].has_only_waited = true
      @signatures[at].note = none
      if writer is some(person) and @roll[Int(person)].fits(person, writer) {
        @signatures[at].is_automatic = true
        @decide(at, person, @new_appeal())
      }
    }
    :review(signer, born) => {
      refuse_if(@standing(it) != "in_review", "not_in_review")
      refuse_if(it.entered_by == by, "same_clerk")
      if signer is some(person) { @check_birthday(it, person, born) }
      @decide(at, signer, @new_appeal())
      if signer is not none { @signatures[at].note = "It's theirs." }
    }
    :not_on_roll => {
      @step_line(by, at, :review(none, none))
      @signatures[at].defect = "not_on_roll"
    }
    :appeal => {
      refuse_if(not @is_rejected(it) or it.appeal is not :until(_), "not_appealable")
      refuse_if(@standing(it) != "appealable", "too_late_to_appeal")
      @signatures[at].appeal = :pending
    }
    :rule(signer, born) => {
      refuse_if(@standing(it) != "under_appeal", "not_under_appeal")
      if signer is some(person) {
        refuse_if(@reason(it) == "duplicate" and it.signer == person, "still_a_duplicate")
        refuse_if(@bar(person, it.received_on) is not none, "voter_not_eligible")
        @check_birthday(it, person, born)
        @signatures[at].is_automatic = false
        @decide(at, person, :decided)
        @signatures[at].note = "Confirmed in person."
      } else {
        @signatures[at].appeal = :decided
        @signatures[at].note = "Nothing new."
      }
    }
    :strike => {
      refuse_if(@reason(it) is not (none | some("duplicate")), "not_valid")
      @signatures[at] = Signature {
        ..it,
        is_struck: true,
        is_counted: false,
        signer: none,
        note: "forged",
      }

      @fill_vacancies()
    }
    :reopen => @step_line(by, at, :rewrite(it.writer))
    :rewrite(writer) => {
      refuse_if(it.received_on > @deadline, "received_late")
      refuse_if(it.entered_by is none, "not_entered")
      refuse_if(@standing(it) == "in_review" and writer == it.writer, "no_change")
      (was, note) = (@facts_of(it), Text("Wrong voter picked."))
      @reopen(at)
      @signatures[at] = Signature { ..@signatures[at], writer, is_struck: false, note }
      @fill_vacancies()
      now = @facts_of(@signatures[at])
      @corrections.push(Correction { note, sheet: it.sheet, line: it.line, was, now })
    }
  }
}

fn Petition.facts_of(self, it: Signature) -> Facts {
  given_name = if it.writer is some(person) { person.name } else { "A." }
  Facts { written: Written { given_name }, standing: @standing(it), reason: @reason(it) }
}

fn Petition.add_sheet(edit self, sheet: Int) {
  refuse_if(received_on(sheet) > @today, "not_yet_received")
  refuse_if(@signatures.any(it => it.sheet == sheet), "sheet_exists")
  for line in 1..=lines_per_sheet {
    @signatures.push(Signature { sheet, line, received_on: received_on(sheet) })
  }

  @signatures.sort_by(it => it.sheet)
}

fn Petition.correct_sheet(edit self, sheet: Int, new_day: Date?, new_lines: Int?) {
  before = copy self
  on_sheet = before.signatures.filter(it => it.sheet == sheet)
  last = on_sheet.last() else fail Refused { code: "no_such_sheet" }
  (day, lines, note) =
    (new_day else last.received_on, new_lines else last.line, Text("Stamp misread."))
  refuse_if(day > @today, "not_yet_received")
  refuse_if(day < date("2027-02-01"), "before_opening")
  refuse_if(lines < last.line, "fewer_lines")
  refuse_if(day == last.received_on and lines == last.line, "no_change")

  for at, it in before.signatures {
    if it.sheet != sheet { continue }
    @signatures[at].received_on = day
    if it.is_struck { continue }
    if day > @deadline or it.received_on > @deadline {
      @reopen(at)
    } else if it.signer is some(person) and @bar(person, day) != @bar(person, it.received_on) {
      @decide(
        at,
        person,
        if before.standing(it) == "under_appeal" { :pending } else { @new_appeal() },
      )
    }

    @signatures[at].note = if @reason(@signatures[at]) == before.reason(it) {
      it.note
    } else {
      note
    }
  }

  @fill_vacancies()
  for line in last.line + 1..=lines {
    @signatures.push(Signature { sheet, line, received_on: day })
  }

  @signatures.sort_by(it => it.sheet)
  was = Facts { received_on: last.received_on, lines: last.line }
  @corrections.push(Correction {
    note,
    sheet,
    line: none,
    was,
    now: Facts { received_on: day, lines },
  })
}

fn Petition.confirm(edit self, by: Actor, sheet: Int) {
  refuse_if(@signatures.all(it => it.sheet != sheet), "no_such_sheet")
  for at, it in copy @signatures {
    if it.sheet != sheet or not it.has_only_waited or it.entered_by == by { continue }
    person = it.writer else continue
    record = @roll[Int(person)]
    has_twin = Person.all.any(other => other != person and @roll[Int(other)].is_twin_of(record))
    if record.is_clear_match(person) and not has_twin {
      @decide(at, person, @new_appeal())
      @signatures[at].note = "Read through."
    }
  }
}

pub fn Task.actors(self) -> List<Actor> {
  match self {
    :confirm(_) => [:carl, :dora]
    :register(_) | :on_line(_, _, :enter(_) | :review(_, _) | :not_on_roll) => [:carl, :dora]
    :on_line(_, _, :appeal) => [:olga]
    :withdraw(_) | :on_line(_, _, :rule(_, _) | :strike) | :close | :certify => [:officer]
    :found(_) | :correct_sheet(_, _, _) | :on_line(_, _, :reopen | :rewrite(_)) => [:officer]
  }
}

fn Petition.perform(edit self, by: Actor, task: Task) {
  refuse_if(not task.actors().has(by), "not_allowed")
  refuse_if(@is_certified, "certified")
  match task {
    :register(sheet) => {
      refuse_if(@is_closed, "closed")
      @add_sheet(sheet)
    }
    :found(sheet) => {
      refuse_if(not @is_closed, "not_closed")
      @add_sheet(sheet)
      now = Facts { received_on: received_on(sheet), lines: lines_per_sheet }
      @corrections.push(Correction {
        note: "Found in the safe.",
        sheet,
        line: none,
        was: Facts { ..now, lines: 0 },
        now,
      })
    }
    :withdraw(sheet) => {
      refuse_if(@is_closed, "closed")
      refuse_if(@signatures.all(it => it.sheet != sheet), "no_such_sheet")
      refuse_if(
        @signatures.any(it => it.sheet == sheet and it.entered_by is not none),
        "already_entered",
      )
      @signatures.retain(it => it.sheet != sheet)
    }
    :correct_sheet(sheet, day, lines) => @correct_sheet(sheet, day, lines)
    :confirm(sheet) => @confirm(by, sheet)
    :on_line(sheet, line, step) => {
      at = @signatures.find_where(it => it.sheet == sheet and it.line == line)
        else fail Refused { code: "not_found" }
      @step_line(by, at, step)
    }
    :close => {
      refuse_if(@today <= @deadline, "deadline_not_passed")
      @is_closed = true
    }
    :certify => {
      refuse_if(@outcome() == "undecided", "undecided")
      @is_closed = true
      @is_certified = true
    }
  }
}

fn Petition.change_roll(edit self, person: Person, record: Record) {
  was = copy self
  earlier = was.roll[Int(person)]
  is_replaced =
    record.born != earlier.born or earlier.surnames.any(it => not record.surnames.has(it))
  @roll[Int(person)] = record
  for at, it in was.signatures {
    fits = record.fits(person, it.writer)
    is_elsewhere = it.defect == "not_on_roll" or (it.signer is some(other) and other != person)
    if is_elsewhere and fits and not earlier.fits(person, it.writer) { @reopen(at) }

    if it.signer != person { continue }
    if is_replaced { @signatures[at].is_automatic = true }
    if @signatures[at].is_automatic and not fits {
      @reopen(at)
    } else if @bar(person, it.received_on) != was.bar(person, it.received_on) {
      @decide(at, person, if was.standing(it) == "under_appeal" { :pending } else { @new_appeal() })
    }
  }

  @fill_vacancies()
}

pub data Model { petitions: List<Petition> }

pub fn Model.new() -> Model {
  (today, roll) = (date("2027-03-01"), Person.all.map(person => Record { born: person.birthday() }))
  Model {
    petitions: [
      Petition { threshold: 2, deadline: date("2027-03-02"), appeal_days: 3, today, roll },
      Petition { threshold: 3, deadline: date("2027-03-03"), appeal_days: 1, today, roll },
    ],
  }
}

// Takes the step, or returns the code that it's refused with.
pub fn Model.apply(edit self, step: Step) -> Text? {
  match step {
    :task(by, petition, task) => @petitions[petition].perform(by, task) catch refused {
      return refused.code
    }
    :change_roll(person, record) => for edit petition in @petitions {
      if not petition.is_certified { petition.change_roll(person, record) }
    }
    :next_day => for edit petition in @petitions {
      if not petition.is_certified {
        petition.today = petition.today.plus_days(1) else panic("that's a date")
      }
    }
    :crash => {}
  }

  none
}
