// Draws the steps on which the server is compared with src/model.tests.
//
// A new task gets a row in `Kind`, an arm in `draw_task`, and something to reach in the test below.
// If it crowds out what that test already expects, give it a pool and a `Mix` of its own.
import random
import time { Date }
import ./model { Actor, Model, Person, Petition, Record, Step, Task, lines_per_sheet, received_on }
import ./samples { date }

// What a seed draws besides the usual tasks. The rows take their numbers of seeds in turn, from 0,
// and all later seeds go to the last. Each addition crowds out some rare endings, so the earlier
// rows go without it.
table Mix         | seeds: Int | corrects: Bool | confirms: Bool | misremembers: Bool | finds_sheets: Bool {
  usual           | 60         | false          | false          | false              | false
  corrections     | 40         | true           | false          | false              | false
  confirming      | 30         | true           | true           | false              | false
  stale_birthdays | 10         | true           | true           | true               | false
  everything      | 15         | true           | true           | true               | true
}

// The comparison always runs the seeds below this, as well as generated ones.
pub const fixed_seeds = Mix.all.sum(mix => mix.seeds)

// All that a seed settles before its first step.
data Plan {
  mix: Mix,
  closes_early: Bool,   // Most of its sheets are then found, and not registered.
  anna_has_twin: Bool,  // Her lines aren't clear for as long as that lasts.
}

fn plan_for(seed: u64) -> Plan {
  var mix = Mix.usual, first_seed = 0
  for row in Mix.all {
    if seed >= u64(first_seed) { mix = row }
    first_seed += row.seeds
  }

  Plan {
    mix,
    closes_early: mix.finds_sheets and seed % 2 == 0,
    anna_has_twin: not mix.confirms or seed % 4 == 0,
  }
}

// `draw_kind` says when each pool is drawn from.
type Pool = usual | endings | corrections | confirming

// The kinds of task, and how often each is drawn beside the others in its pool.
table Kind      | pool: Pool   | weight: Int {
  add_sheet     | :usual       | 2
  withdraw      | :usual       | 1
  enter         | :usual       | 4
  review        | :usual       | 2
  appeal        | :usual       | 2
  rule          | :usual       | 2
  strike        | :usual       | 1
  close         | :endings     | 1
  certify       | :endings     | 1
  reopen        | :corrections | 1
  correct_sheet | :corrections | 1
  confirm       | :confirming  | 1
}

pub fn draw_steps(seed: u64) -> List<Step> {
  plan = plan_for(seed)
  var rng = random.new(seed), model = Model(), refusals = Set<Text>()
  first_ending = rng.below(if plan.closes_early { 30 } else { 110 })
  var steps = draw_first_steps(edit rng, plan)
  for step in steps { _ = model.apply(step) }
  for number in steps.size..120 {
    step: Step = if number % 10 == 9 {
      if rng.below(12) == 0 { :crash } else { :next_day }
    } else if rng.below(8) == 0 {
      draw_roll_change(edit rng)
    } else {
      kind = draw_kind(edit rng, plan.mix, may_end: number >= first_ending)
      draw_useful_task(edit rng, model, plan, kind, refusals)
    }

    if model.apply(step) is some(code) { refusals.add(code) }
    steps.push(step)
  }

  steps
}

// Confirming needs a roll on which few lines fit exactly. With their addresses wrong, Anna's and
// Lea's lines go to review, and are clear.
fn draw_first_steps(edit rng: random.Rng, plan: Plan) -> List<Step> {
  var steps = List<Step>()
  if plan.mix.confirms {
    for person in [Person.anna, :lea] {
      left_on = draw<Date?>(edit rng, [none, none, received_on(2)])
      steps.push(:change_roll(person, Record { born: person.birthday(), left_on, address: "Au 3" }))
    }
  }

  // Hans has Anna's birthday, so he's her twin while he also has her surname or address.
  if not plan.anna_has_twin {
    steps.push(:change_roll(:hans, Record { born: Person.hans.birthday(), surnames: ["Keller"] }))
  }

  steps
}

fn draw_roll_change(edit rng: random.Rng) -> Step {
  person = draw(edit rng, Person.all)
  born = person.birthday()
  :change_roll(person, draw(edit rng, [
    Record { born },
    Record { born },
    Record { born, left_on: received_on(1) },
    Record { born, left_on: received_on(2) },
    Record { born: date("2009-02-14") },
    Record { born: date("2009-02-16") },
    Record { born, address: "Au 3" },
    Record { born, surnames: ["Frei", "Keller"] },
    Record { born, surnames: ["Keller"] },
  ]))
}

fn draw_kind(edit rng: random.Rng, mix: Mix, may_end: Bool) -> Kind {
  pools: List<Pool> = if mix.confirms and rng.below(7) == 0 {
    [:confirming]
  } else if mix.corrects and rng.below(7) == 0 {
    [:corrections]
  } else if may_end {
    [:usual, :endings]
  } else {
    [:usual]
  }

  kinds = Kind.all.filter(kind => pools.has(kind.pool))
  if kinds is [only] { return only }
  draw(edit rng, kinds.flat_map(kind => List.filled(kind.weight, kind)))
}

// Tasks that are drawn blindly are nearly all refused, and never get as far as a certificate. So
// most are drawn again until the model takes one, or refuses it for a reason that's new to this
// run.
fn draw_useful_task(
  edit rng: random.Rng,
  model: Model,
  plan: Plan,
  kind: Kind,
  refusals: Set<Text>,
) -> Step {
  var step = draw_task(edit rng, model, plan, kind)
  for _ in 0..if rng.below(6) == 0 { 0 } else { 20 } {
    var trial = copy model
    if not refusals.has(trial.apply(step) else break) { break }
    step = draw_task(edit rng, model, plan, kind)
  }

  step
}

fn draw_task(edit rng: random.Rng, model: Model, plan: Plan, kind: Kind) -> Step {
  most_lines = lines_per_sheet + if plan.mix.corrects { 1 } else { 0 }
  (sheet, line) = (1 + rng.below(3), 1 + rng.below(most_lines))
  person = draw<Person?>(edit rng, [:anna, :anna, :anna, :lea, :lea, :hans, none, none])
  born = draw_birthday(edit rng, model, plan.mix, person)
  task: Task = match kind {
    :add_sheet if plan.closes_early and (sheet > 1 or rng.below(4) == 0) => :found(sheet)
    :add_sheet => :register(sheet)
    :withdraw => :withdraw(sheet)
    :enter => :on_line(sheet, line, :enter(person))
    :review =>
      :on_line(sheet, line, if rng.below(4) == 0 { :not_on_roll } else { :review(person, born) })
    :appeal => :on_line(sheet, line, :appeal)
    :rule => :on_line(sheet, line, :rule(person, born))
    :strike => :on_line(sheet, line, :strike)
    :close => :close
    :certify => :certify
    :reopen => :on_line(sheet, line, if rng.below(2) == 0 { :reopen } else { :rewrite(person) })
    :correct_sheet => {
      days: List<Date?> = [none, received_on(1), received_on(2), received_on(3), date("2027-01-31")]
      :correct_sheet(sheet, draw(edit rng, days), draw<Int?>(edit rng, [none, none, none, 3, 4]))
    }
    :confirm => :confirm(sheet)
  }

  by = if rng.below(10) == 0 { draw(edit rng, Actor.all) } else { draw(edit rng, task.actors()) }
  :task(by, rng.below(2), task)
}

// The sender has just looked at the roll, unless the mix lets them be out of date or say nothing.
fn draw_birthday(edit rng: random.Rng, model: Model, mix: Mix, named: Person?) -> Date? {
  person = try named
  live = model.petitions.first_where(it => not it.is_certified) else return none
  current = live.roll[Int(person)].born
  if not mix.misremembers { return current }
  draw<Date?>(edit rng, [current, person.birthday(), none])
}

fn draw<T: Copy>(edit rng: random.Rng, choices: [T]) -> T { choices[rng.below(choices.size)] }

// ## What the fixed seeds have to reach

// What each line was that has gone back to review.
fn Petition.reopened_since(self, was: Petition) -> List<Text> {
  was.signatures.filter_map(old_line => {
    it = try @signatures.first_where(it => it.sheet == old_line.sheet and it.line == old_line.line)
    if @reason(it) != "in_review" or was.reason(old_line) is some("not_entered" | "in_review") {
      return none
    }

    old_line.defect else if old_line.is_automatic { "matched" } else { "named" }
  })
}

// The reason that each line had and has, such as "duplicate>counted".
fn Petition.changes_since(self, was: Petition) -> List<Text> {
  was.signatures.filter_map(old_line => {
    it = try @signatures.first_where(it => it.sheet == old_line.sheet and it.line == old_line.line)
    "{was.reason(old_line) else "counted"}>{@reason(it) else "counted"}"
  })
}

test "the fixed seeds reach every refusal, reason and outcome" {
  var reached = Set<Text>()
  for seed in 0..fixed_seeds {
    var model = Model()
    for step in draw_steps(u64(seed)) {
      was = copy model
      if model.apply(step) is some(code) { reached.add(code) }
      for at, petition in model.petitions {
        reached.extend(petition.reopened_since(was.petitions[at]).map(why => "reopened: {why}"))
      }

      if step is :task(_, at, :correct_sheet(_, _, _) | :on_line(_, _, :reopen | :rewrite(_))) {
        reached.extend(model.petitions[at].changes_since(was.petitions[at]))
      }

      if step is :change_roll(person, _) {
        for at, petition in model.petitions {
          others = was.petitions[at].signatures.filter(it => it.signer != person)
          reopened = petition.reopened_since(Petition { ..was.petitions[at], signatures: others })
          if reopened.has("named") { reached.add("reopened: another's") }
        }
      }

      if step is :task(_, at, :found(sheet)) and model.petitions[at] != was.petitions[at] {
        added = model.petitions[at].lines().filter(it => it.sheet == sheet)
        reached.extend(added.map(it => "found: {it.standing}"))
      }

      if step is :task(_, at, :confirm(_)) {
        changes = model.petitions[at].changes_since(was.petitions[at])
        reached.extend(changes.map(change => "confirmed: {change}"))
      }

      if step is :task(_, at, :on_line(_, _, :strike)) {
        (earlier, later) = (was.petitions[at], model.petitions[at])
        if not later.reopened_since(earlier).is_empty() { reached.add("reopened: disputed") }
        if earlier.lower() == later.lower()
            and Person.all.any(
              person => earlier.counted_line(person) != later.counted_line(person)
            ) {
          reached.add("a duplicate steps in")
        }
      }
    }

    for petition in model.petitions.filter(it => it.is_certified) {
      reached.add("certified: {petition.outcome()}")
      for line in petition.lines() { reached.add("certified: {line.reason else "counted"}") }
    }
  }

  refusals = """
    not_allowed certified closed not_yet_received sheet_exists no_such_sheet already_entered
    not_found deadline_not_passed undecided received_late not_in_review same_clerk not_appealable
    too_late_to_appeal not_under_appeal still_a_duplicate voter_not_eligible not_valid
    not_entered no_change before_opening fewer_lines birthday_differs not_closed
    """
  on_certificates = """
    succeeded failed counted received_late not_entered in_review struck_out blank not_resident
    under_age duplicate not_on_roll
    """
  by_corrections = """
    counted>in_review struck_out>in_review duplicate>in_review duplicate>counted
    counted>received_late received_late>in_review received_late>not_entered counted>under_age
    counted>not_resident under_age>counted under_age>duplicate not_resident>counted
    """
  expect "{refusals} {by_corrections}".words().filter(word => not reached.has(word)) == []
  for word in on_certificates.words() { expect reached.has("certified: {word}") }
  for why in ["not_on_roll", "matched", "named", "disputed", "another's"] {
    expect reached.has("reopened: {why}")
  }

  for reason in ["counted", "duplicate", "under_age", "not_resident", "in_review"] {
    expect reached.has("confirmed: in_review>{reason}")
  }

  expect reached.has("found: not_entered") and reached.has("found: excluded")
  expect reached.has("a duplicate steps in")
}
