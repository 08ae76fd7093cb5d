// Draws the steps on which the server is compared with src/model.tests.
import random
import time { Date }
import ./model { Actor, Model, Person, Petition, Record, Step, Task, lines_per_sheet, received_on }
import ./samples { date }

// The comparison always runs the seeds below this, as well as generated ones.
pub const fixed_seeds = 155

// The officer's corrections crowd out some rare endings, so the first seeds draw none.
const seeds_without_corrections = 60

// Confirming needs a roll on which few lines fit exactly, so it has seeds of its own too.
const seeds_without_confirming = 100

// A wrong birthday only adds a refusal, so a few seeds are enough for those.
const seeds_without_stale_birthdays = 130

// Half of the later seeds close early, and leave most sheets to be found after that.
fn finds_sheets(seed: u64) -> Bool { seed >= 140 and seed % 2 == 0 }

// Steps that are drawn blindly are nearly all refused, and never get as far as a certificate. So
// most of these are drawn again until the model takes one, or refuses it for a new reason.
pub fn draw_steps(seed: u64) -> List<Step> {
  var rng = random.new(seed), model = Model(), steps = List<Step>(), refusals = Set<Text>()
  first_close = rng.below(if finds_sheets(seed) { 30 } else { 110 })
  corrects = seed >= seeds_without_corrections
  confirms = seed >= seeds_without_confirming
  for number in 0..120 {
    if confirms and number < 2 {
      // With their addresses wrong, Anna's and Lea's lines go to review, and are clear.
      person = Person.all[number]
      left_on = draw<Date?>(edit rng, [none, none, received_on(2)])
      steps.push(:change_roll(person, Record { born: person.birthday(), left_on, address: "Au 3" }))
    } else if confirms and number == 2 and seed % 4 != 0 {
      // Hans has Anna's birthday, so hers aren't while he also has her surname or address.
      steps.push(:change_roll(:hans, Record { born: Person.hans.birthday(), surnames: ["Keller"] }))
    } else if number % 10 == 9 {
      steps.push(if rng.below(12) == 0 { :crash } else { :next_day })
    } else if rng.below(8) == 0 {
      steps.push(draw_roll_change(edit rng))
    } else {
      kind = if confirms and rng.below(7) == 0 {
        18
      } else if corrects and rng.below(7) == 0 {
        16 + rng.below(2)
      } else {
        rng.below(if number < first_close { 14 } else { 16 })
      }

      var step = draw_task(edit rng, model, kind, seed)
      for _ in 0..if rng.below(6) == 0 { 0 } else { 20 } {
        var trial = copy model
        if not refusals.has(trial.apply(step) else break) { break }
        step = draw_task(edit rng, model, kind, seed)
      }

      steps.push(step)
    }

    if model.apply(steps[number]) is some(code) { refusals.add(code) }
  }

  steps
}

fn draw<T: Copy>(edit rng: random.Rng, choices: [T]) -> T { choices[rng.below(choices.size)] }

fn draw_roll_change(edit rng: random.Rng) -> Step {
  person = draw(edit rng, Person.all)
  born = person.birthday()
  :change_roll(person, draw(edit rng, [
    Record { born },
    Record { born },
    Record { born, left_on: received_on(1) },
    Record { born, left_on: received_on(2) },
    Record { born: date("2009-02-14") },
    Record { born: date("2009-02-16") },
    Record { born, address: "Au 3" },
    Record { born, surnames: ["Frei", "Keller"] },
    Record { born, surnames: ["Keller"] },
  ]))
}

// The sender has just looked at the roll, unless the seed lets them be out of date or say nothing.
fn draw_birthday(edit rng: random.Rng, model: Model, named: Person?, seed: u64) -> Date? {
  person = try named
  live = model.petitions.first_where(it => not it.is_certified) else return none
  current = live.roll[Int(person)].born
  if seed < seeds_without_stale_birthdays { return current }
  draw<Date?>(edit rng, [current, person.birthday(), none])
}

fn draw_task(edit rng: random.Rng, model: Model, kind: Int, seed: u64) -> Step {
  corrects = seed >= seeds_without_corrections
  (sheet, line) = (1 + rng.below(3), 1 + rng.below(lines_per_sheet + if corrects { 1 } else { 0 }))
  person = draw<Person?>(edit rng, [:anna, :anna, :anna, :lea, :lea, :hans, none, none])
  born = draw_birthday(edit rng, model, person, seed)
  task: Task = match kind {
    0 | 1 if finds_sheets(seed) and (sheet > 1 or rng.below(4) == 0) => :found(sheet)
    0 | 1 => :register(sheet)
    2 => :withdraw(sheet)
    3..=6 => :on_line(sheet, line, :enter(person))
    7 | 8 =>
      :on_line(sheet, line, if rng.below(4) == 0 { :not_on_roll } else { :review(person, born) })
    9 | 10 => :on_line(sheet, line, :appeal)
    11 | 12 => :on_line(sheet, line, :rule(person, born))
    13 => :on_line(sheet, line, :strike)
    14 => :close
    15 => :certify
    16 => :on_line(sheet, line, if rng.below(2) == 0 { :reopen } else { :rewrite(person) })
    17 => {
      days: List<Date?> = [none, received_on(1), received_on(2), received_on(3), date("2027-01-31")]
      :correct_sheet(sheet, draw(edit rng, days), draw<Int?>(edit rng, [none, none, none, 3, 4]))
    }
    else => :confirm(sheet)
  }

  by = if rng.below(10) == 0 { draw(edit rng, Actor.all) } else { draw(edit rng, task.actors()) }
  :task(by, rng.below(2), task)
}

// What each line was that has gone back to review.
fn Petition.reopened_since(self, was: Petition) -> List<Text> {
  was.signatures.filter_map(old_line => {
    it = try @signatures.first_where(it => it.sheet == old_line.sheet and it.line == old_line.line)
    if @reason(it) != "in_review" or was.reason(old_line) is some("not_entered" | "in_review") {
      return none
    }

    old_line.defect else if old_line.is_automatic { "matched" } else { "named" }
  })
}

// The reason that each line had and has, such as "duplicate>counted".
fn Petition.changes_since(self, was: Petition) -> List<Text> {
  was.signatures.filter_map(old_line => {
    it = try @signatures.first_where(it => it.sheet == old_line.sheet and it.line == old_line.line)
    "{was.reason(old_line) else "counted"}>{@reason(it) else "counted"}"
  })
}

test "the fixed seeds reach every refusal, reason and outcome" {
  var reached = Set<Text>()
  for seed in 0..fixed_seeds {
    var model = Model()
    for step in draw_steps(u64(seed)) {
      was = copy model
      if model.apply(step) is some(code) { reached.add(code) }
      for at, petition in model.petitions {
        reached.extend(petition.reopened_since(was.petitions[at]).map(why => "reopened: {why}"))
      }

      if step is :task(_, at, :correct_sheet(_, _, _) | :on_line(_, _, :reopen | :rewrite(_))) {
        reached.extend(model.petitions[at].changes_since(was.petitions[at]))
      }

      if step is :change_roll(person, _) {
        for at, petition in model.petitions {
          others = was.petitions[at].signatures.filter(it => it.signer != person)
          reopened = petition.reopened_since(Petition { ..was.petitions[at], signatures: others })
          if reopened.has("named") { reached.add("reopened: another's") }
        }
      }

      if step is :task(_, at, :found(sheet)) and model.petitions[at] != was.petitions[at] {
        added = model.petitions[at].lines().filter(it => it.sheet == sheet)
        reached.extend(added.map(it => "found: {it.standing}"))
      }

      if step is :task(_, at, :confirm(_)) {
        changes = model.petitions[at].changes_since(was.petitions[at])
        reached.extend(changes.map(change => "confirmed: {change}"))
      }

      if step is :task(_, at, :on_line(_, _, :strike)) {
        (earlier, later) = (was.petitions[at], model.petitions[at])
        if not later.reopened_since(earlier).is_empty() { reached.add("reopened: disputed") }
        if earlier.lower() == later.lower()
            and Person.all.any(
              person => earlier.counted_line(person) != later.counted_line(person)
            ) {
          reached.add("a duplicate steps in")
        }
      }
    }

    for petition in model.petitions.filter(it => it.is_certified) {
      reached.add("certified: {petition.outcome()}")
      for line in petition.lines() { reached.add("certified: {line.reason else "counted"}") }
    }
  }

  refusals = """
    not_allowed certified closed not_yet_received sheet_exists no_such_sheet already_entered
    not_found deadline_not_passed undecided received_late not_in_review same_clerk not_appealable
    too_late_to_appeal not_under_appeal still_a_duplicate voter_not_eligible not_valid
    not_entered no_change before_opening fewer_lines birthday_differs not_closed
    """
  on_certificates = """
    succeeded failed counted received_late not_entered in_review struck_out blank not_resident
    under_age duplicate not_on_roll
    """
  by_corrections = """
    counted>in_review struck_out>in_review duplicate>in_review duplicate>counted
    counted>received_late received_late>in_review received_late>not_entered counted>under_age
    counted>not_resident under_age>counted under_age>duplicate not_resident>counted
    """
  expect "{refusals} {by_corrections}".words().filter(word => not reached.has(word)) == []
  for word in on_certificates.words() { expect reached.has("certified: {word}") }
  for why in ["not_on_roll", "matched", "named", "disputed", "another's"] {
    expect reached.has("reopened: {why}")
  }

  for reason in ["counted", "duplicate", "under_age", "not_resident", "in_review"] {
    expect reached.has("confirmed: in_review>{reason}")
  }

  expect reached.has("found: not_entered") and reached.has("found: excluded")
  expect reached.has("a duplicate steps in")
}
