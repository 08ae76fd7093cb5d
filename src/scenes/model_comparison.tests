// Sends the steps that src/model_steps.tests draws to the server, and compares every answer with
// the model's.
import json
import server/scenarios { Reply, day, power_loss, start, wait }
import ../main { with_server }
import ../model as plain
import ../model_steps
import ./commune {
  Commune, SentCorrection, SentNaming, Terms, commune, lines_at, not_on_roll, read_through, refusal,
  terms,
}
import ./people { Entry, Voter, smudged }

fn voter_id(person: plain.Person) -> Int { Int(person) + 1 }

fn voter_of(person: plain.Person, record: plain.Record) -> Voter {
  first = Voter {
    surname: record.surnames[0],
    given_name: person.name,
    born: "{record.born}",
    address: record.address,
    from: "2010-01-01",
  }

  left_on = record.left_on.map(left => "{left}")
  match record.surnames {
    [_] => Voter { ..first, until: left_on }
    [_, second] => {
      var voter = first.changed("2011-01-01", second, record.address)
      voter.later[0].until = left_on
      voter
    }
    else => panic("the model draws one surname or two")
  }
}

fn entry_of(writer: plain.Person?) -> Entry {
  person = writer else return smudged
  Entry { surname: "Frei", given_name: person.name, born: "{person.birthday()}", address: "Au 2" }
}

fn Commune.send(self, by: plain.Actor, task: plain.Task) -> Reply {
  client = match by {
    :officer => @officer
    :carl => @carl
    :dora => @dora
    :olga => @olga
  }

  town = @acting_as(client)
  match task {
    :register(number) => town.register(number, plain.lines_per_sheet, "{plain.received_on(number)}")
    :found(number) => town.found(number, plain.lines_per_sheet, "{plain.received_on(number)}")
    :withdraw(number) => town.withdraw(number)
    :correct_sheet(number, received_on, lines) => {
      sent = SentCorrection {
        note: "Stamp misread.",
        received_on: received_on.map(it => "{it}"),
        lines,
      }

      town.correct_sheet(number, sent)
    }
    :confirm(number) => town.confirm(number, read_through)
    :on_line(number, line, step) => match step {
      :enter(writer) => town.enter(number, line, entry_of(writer))
      :review(some(person), born) => town.review(number, line, json.encode(SentNaming {
        voter: voter_id(person),
        born: born.map(it => "{it}"),
        note: "It's theirs.",
      }))
      :review(none, _) => town.review(number, line, `{"defect":"blank"}`)
      :not_on_roll => town.review(number, line, not_on_roll)
      :appeal => town.appeal(number, line)
      :rule(some(person), born) =>
        town.uphold(number, line, voter_id(person), born.map(it => "{it}"))
      :rule(none, _) => town.dismiss(number, line)
      :strike => town.strike(number, line)
      :reopen => town.reopen(number, line)
      :rewrite(writer) => town.reopen(number, line, entry_of(writer))
    }
    :close => town.close()
    :certify => town.certify()
  }
}

fn Commune.expect_to_match(self, expected: plain.Petition) {
  expect lines_at(@lines(), "lines") == expected.lines()
  expect @totals() == "{expected.lower()} to {expected.upper()}, {expected.outcome()}"
  expect @olga.get(@path).text_at("phase")
    == if expected.is_closed { "closed" } else { "taking_sheets" }
  expect json.try_decode<List<plain.Correction>>(@corrections().json_at("corrections"))
    == expected.corrections
  issued = @olga.get("{@path}/certificate")
  expect issued.status() == if expected.is_certified { 200 } else { 404 }
  if expected.is_certified {
    expect issued.text_at("outcome") == expected.outcome()
    expect issued.int_at("valid_signatures") == expected.lower()
    expect issued.int_at("unresolved_lines") == expected.upper() - expected.lower()
    expect lines_at(issued, "exclusions")
      == expected.lines().filter(line => line.reason is not none)
  }
}

// The reply has the lines that changed, and the numbers of the sheet's that are still in review.
fn expect_confirmation(reply: Reply, number: Int, was: plain.Petition, now: plain.Petition) {
  (earlier, later) = (was.lines(), now.lines())
  expect lines_at(reply, "confirmed") == later.filter(it => not earlier.has(it))
  waiting = later.filter(it => it.sheet == number and it.standing == "in_review")
  expect reply.json_at("in_review") == json.encode(waiting.map(it => it.line))
}

fn compare_with_model(seed: u64) {
  with_server(() => {
    usual = commune()
    var expected = plain.Model()
    for person in plain.Person.all {
      usual.put_voter(voter_id(person), voter_of(person, plain.Record { born: person.birthday() }))
    }

    towns = expected.petitions.map(petition => usual.open_petition(Terms {
      ..terms(petition.threshold),
      deadline: "{petition.deadline}",
      appeal_days: petition.appeal_days,
    }))

    for step in model_steps.draw_steps(seed) {
      was = copy expected
      refusal = expected.apply(step)
      match step {
        :task(by, at, task) => {
          reply = towns[at].send(by, task)
          expect refusal == if reply.status() < 300 { none } else { reply.text_at("error") }
          if task is :confirm(number) and refusal is none {
            expect_confirmation(reply, number, was.petitions[at], expected.petitions[at])
          }
        }
        :change_roll(person, record) => usual.put_voter(voter_id(person), voter_of(person, record))
        :next_day => wait(day)
        :crash => {
          power_loss()
          start([])
        }
      }

      for at, town in towns { town.expect_to_match(expected.petitions[at]) }
    }
  })
}

test "the server agrees with the model, on steps that reach every refusal and outcome"
    with scenarios {
  set_time_limit(120s)
  compare_with_model(u64(each(0..model_steps.fixed_seeds)))
}

test "the server agrees with the model, on generated steps" (seed: u64) with scenarios {
  set_time_limit(120s)
  compare_with_model(seed)
}
