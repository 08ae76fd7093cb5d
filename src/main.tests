// These tests run the real server on a simulated network, disk and clock. Each begins on
// 2027-03-01.
import json
import server/scenarios { Reply, day, kill, power_loss, start, wait }
import ./model as plain
import ./scenes/commune {
  Commune, SentCorrection, SentNaming, Terms, commune, commune_with_voters, lines_at, log_in,
  not_on_roll, read_through, refusal, terms,
}
import ./scenes/people { Entry, Voter, anna, by_anna, by_lea, lea, smudged }

const first_officer = ["OFFICER_NAME=officer", "OFFICER_PASSWORD=officer password"]

pub fn with_server(scene: fn()) { scenarios.run(main, settings: first_officer, scene) }

// Here a start with EXTRA_NAME and EXTRA_PASSWORD adds an officer, and removes none.
pub fn with_earlier_officers(scene: fn()) {
  scenarios.run(main_after_earlier_version, settings: first_officer, scene)
}

// The model below has two sheets of three lines. Sheet 1 came before Lea's 18th birthday and before
// the day on which Anna may turn out to have left, and sheet 2 came after both.
type Spot = Int where 0 <= it < 6
type Person = anna | lea

fn Person.birthday(self) -> Text {
  if self is :anna { "1980-05-17" } else { "2009-02-15" }
}

type Move =
  | enter(Spot, Person)
  | review(Spot, Person?)
  | appeal(Spot)
  | rule(Spot, Person?)
  | strike(Spot)
  | correct_roll(Bool)
  | wait_six_days
  | crash

type Moves = List<Move> where it.size <= 40

// `signers` has whose each line was found to be, unless it was struck out or is back in review.
data Model { signers: List<Person?>, under_appeal: Set<Int> = Set(), anna_left: Bool = false }

fn Model.is_valid(self, spot: Int, person: Person) -> Bool {
  is_early = spot < 3
  @signers[spot] == person
    and if person is :anna { is_early or not @anna_left } else { not is_early }
}

fn Model.valid_spots(self, person: Person) -> List<Int> {
  List.filled_by(6, spot => Int(spot)).filter(spot => @is_valid(spot, person))
}

// A voter who only has lines that are under appeal isn't counted, and those go to review.
fn Model.reopen_disputed(edit self) {
  for person in Person.all {
    spots = @valid_spots(person)
    if spots.all(spot => @under_appeal.has(spot)) {
      for spot in spots { @signers[spot] = none }
      @under_appeal.retain(spot => not spots.has(spot))
    }
  }
}

fn Commune.play(self, edit model: Model, move: Move) {
  match move {
    :enter(spot, person) => {
      reply = @enter(spot / 3 + 1, spot % 3 + 1, if person is :anna { by_anna } else { by_lea })
      if was_taken(reply) { model.signers[spot] = person }
    }
    :review(spot, person) => {
      _ = was_taken(@enter(spot / 3 + 1, spot % 3 + 1, smudged))
      finding = if person is some(who) {
        json.encode(SentNaming { voter: Int(who) + 1, born: who.birthday() })
      } else {
        `{"defect":"blank"}`
      }

      if was_taken(@review(spot / 3 + 1, spot % 3 + 1, finding)) { model.signers[spot] = person }
    }
    :appeal(spot) => if was_taken(@appeal(spot / 3 + 1, spot % 3 + 1)) {
      model.under_appeal.add(spot)
    }
    :rule(spot, person) => {
      @play(edit model, :appeal(spot))
      if person is some(who) {
        if was_taken(@uphold(spot / 3 + 1, spot % 3 + 1, Int(who) + 1, who.birthday())) {
          model.signers[spot] = who
          _ = model.under_appeal.swap_remove(spot)
        }
      } else if was_taken(@dismiss(spot / 3 + 1, spot % 3 + 1)) {
        _ = model.under_appeal.swap_remove(spot)
      }
    }
    :strike(spot) => {
      is_struck = was_taken(@strike(spot / 3 + 1, spot % 3 + 1))
      expect is_struck == Person.all.any(person => model.is_valid(spot, person))
      if is_struck { model.signers[spot] = none }
      model.reopen_disputed()
    }
    :correct_roll(has_left) => {
      @put_voter(1, if has_left { Voter { ..anna, until: "2027-02-15" } } else { anna })
      was_counted = not model.valid_spots(:anna).is_empty()
      model.anna_left = has_left

      // The first line to become valid is no duplicate, so it counts and needs no appeal.
      if not was_counted and model.valid_spots(:anna).first() is some(spot) {
        _ = model.under_appeal.swap_remove(spot)
      }

      model.reopen_disputed()
    }
    :wait_six_days => wait(day * 6)
    :crash => {
      kill()
      start([])
    }
  }
}

// A step that doesn't suit the line's stage gets 409.
fn was_taken(reply: Reply) -> Bool {
  expect reply.status() is 200 | 409
  reply.status() == 200
}

test "each voter with a valid line counts once, and only new facts widen the totals" (moves: Moves)
    with scenarios {
  set_time_limit(120s)
  with_server(() => {
    var town = commune_with_voters()
    _ = town.register(1, 3, "2027-02-10")
    _ = town.register(2, 3, "2027-02-20")
    var model = Model { signers: List.filled(6, none) }, lower = 0, upper = 6
    for move in moves {
      town.play(edit model, move)
      if move is :wait_six_days {
        // Sessions end after 30 days.
        town = Commune {
          officer: log_in("officer"),
          carl: log_in("carl"),
          dora: log_in("dora"),
          olga: log_in("olga"),
          path: town.path,
        }
      }

      listed = town.lines()
      spots = List.filled_by(6, spot => Int(spot))
      counted = spots.filter(spot => listed.text_at("lines.{spot}.standing") == "counted")
      signed = Person.all.filter(person => spots.any(spot => model.is_valid(spot, person)))
      expect counted.size == signed.size
      expect signed.all(person => counted.any(spot => model.is_valid(spot, person)))

      report = town.olga.get("{town.path}/totals")
      expect report.int_at("lower") == signed.size
      if move is not (:strike(_) | :correct_roll(_)) {
        expect lower <= report.int_at("lower") <= report.int_at("upper") <= upper
      }

      lower = report.int_at("lower")
      upper = report.int_at("upper")
    }
  })
}

// These compare every answer with that of the fuller model in model.tests.
fn voter_of(person: plain.Person, record: plain.Record) -> Voter {
  first = Voter {
    surname: record.surnames[0],
    given_name: person.name,
    born: "{record.born}",
    address: record.address,
    from: "2010-01-01",
  }

  left_on = record.left_on.map(left => "{left}")
  match record.surnames {
    [_] => Voter { ..first, until: left_on }
    [_, second] => {
      var voter = first.changed("2011-01-01", second, record.address)
      voter.later[0].until = left_on
      voter
    }
    else => panic("the model draws one surname or two")
  }
}

fn entry_of(writer: plain.Person?) -> Entry {
  person = writer else return smudged
  Entry { surname: "Frei", given_name: person.name, born: "{person.birthday()}", address: "Au 2" }
}

fn voter_id(person: plain.Person) -> Int { Int(person) + 1 }

fn Commune.send(self, by: plain.Actor, task: plain.Task) -> Reply {
  client = match by {
    :officer => @officer
    :carl => @carl
    :dora => @dora
    :olga => @olga
  }

  town = @acting_as(client)
  match task {
    :register(number) => town.register(number, plain.lines_per_sheet, "{plain.received_on(number)}")
    :found(number) => town.found(number, plain.lines_per_sheet, "{plain.received_on(number)}")
    :withdraw(number) => town.withdraw(number)
    :amend(number, received_on, lines) => {
      sent = SentCorrection {
        note: "Stamp misread.",
        received_on: received_on.map(it => "{it}"),
        lines,
      }

      town.correct_sheet(number, sent)
    }
    :confirm(number) => town.confirm(number, read_through)
    :on_line(number, line, step) => match step {
      :enter(writer) => town.enter(number, line, entry_of(writer))
      :review(some(person), born) => town.review(number, line, json.encode(SentNaming {
        voter: voter_id(person),
        born: born.map(it => "{it}"),
        note: "It's theirs.",
      }))
      :review(none, _) => town.review(number, line, `{"defect":"blank"}`)
      :not_on_roll => town.review(number, line, not_on_roll)
      :appeal => town.appeal(number, line)
      :rule(some(person), born) =>
        town.uphold(number, line, voter_id(person), born.map(it => "{it}"))
      :rule(none, _) => town.dismiss(number, line)
      :strike => town.strike(number, line)
      :reopen => town.reopen(number, line)
      :rewrite(writer) => town.reopen(number, line, entry_of(writer))
    }
    :close => town.close()
    :certify => town.certify()
  }
}

fn Commune.expect_to_match(self, expected: plain.Petition) {
  expect lines_at(@lines(), "lines") == expected.lines()
  expect @totals() == "{expected.lower()} to {expected.upper()}, {expected.outcome()}"
  expect @olga.get(@path).text_at("phase")
    == if expected.is_closed { "closed" } else { "taking_sheets" }
  expect json.try_decode<List<plain.Correction>>(@corrections().json_at("corrections"))
    == expected.corrections
  issued = @olga.get("{@path}/certificate")
  expect issued.status() == if expected.is_certified { 200 } else { 404 }
  if expected.is_certified {
    expect issued.text_at("outcome") == expected.outcome()
    expect issued.int_at("valid_signatures") == expected.lower()
    expect issued.int_at("unresolved_lines") == expected.upper() - expected.lower()
    expect lines_at(issued, "exclusions")
      == expected.lines().filter(line => line.reason is not none)
  }
}

// The reply has the lines that changed, and the numbers of the sheet's that are still in review.
fn expect_confirmation(reply: Reply, number: Int, was: plain.Petition, now: plain.Petition) {
  (earlier, later) = (was.lines(), now.lines())
  expect lines_at(reply, "confirmed") == later.filter(it => not earlier.has(it))
  waiting = later.filter(it => it.sheet == number and it.standing == "in_review")
  expect reply.json_at("in_review") == json.encode(waiting.map(it => it.line))
}

fn compare_with_model(seed: u64) {
  with_server(() => {
    usual = commune()
    var expected = plain.Model()
    for person in plain.Person.all {
      usual.put_voter(voter_id(person), voter_of(person, plain.Record { born: person.birthday() }))
    }

    towns = expected.petitions.map(petition => usual.open_petition(Terms {
      ..terms(petition.threshold),
      deadline: "{petition.deadline}",
      appeal_days: petition.appeal_days,
    }))

    for step in plain.draw_steps(seed) {
      was = copy expected
      refusal = expected.apply(step)
      match step {
        :task(by, at, task) => {
          reply = towns[at].send(by, task)
          expect refusal == if reply.status() < 300 { none } else { reply.text_at("error") }
          if task is :confirm(number) and refusal is none {
            expect_confirmation(reply, number, was.petitions[at], expected.petitions[at])
          }
        }
        :correct(person, record) => usual.put_voter(voter_id(person), voter_of(person, record))
        :next_day => wait(day)
        :crash => {
          power_loss()
          start([])
        }
      }

      for at, town in towns { town.expect_to_match(expected.petitions[at]) }
    }
  })
}

test "the server agrees with the model, on steps that reach every refusal and outcome"
    with scenarios {
  set_time_limit(120s)
  compare_with_model(u64(each(0..plain.fixed_seeds)))
}

test "the server agrees with the model, on generated steps" (seed: u64) with scenarios {
  set_time_limit(120s)
  compare_with_model(seed)
}

// An earlier version added officers and removed none.
fn main_after_earlier_version() -> u8 {
  with saved_state.Store = database.open() {
    members.add_admin_from_env("EXTRA_NAME", "EXTRA_PASSWORD", database, access.officer_role)
  } catch e {
    panic("{e}")
  }

  main()
}
