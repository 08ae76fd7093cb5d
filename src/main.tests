// These tests run the real server on a simulated network, disk and clock. Each begins on
// 2027-03-01.
import json
import server/access_test { Customer }
import server/request_search
import server/scenarios { Reply, TestClient, anonymous, day, kill, power_loss, start, wait }
import ./model as plain
import ./scenes/commune {
  Commune, SentCorrection, SentNaming, Terms, commune, commune_with_voters, id_of, lines_at, log_in,
  new_clerk, not_on_roll, past_deadline, read_through, refusal, sheet, sign_up, terms, verdict,
  with_four_voters,
}
import ./scenes/people { Entry, Voter, anna, batch, by_anna, by_eva, by_lea, lea, smudged }

pub fn with_server(scene: fn()) {
  officer = ["OFFICER_NAME=officer", "OFFICER_PASSWORD=officer password"]
  scenarios.run(main, settings: officer, scene)
}

fn start_as(officer: Str) {
  start(["OFFICER_NAME={officer}", "OFFICER_PASSWORD={officer} password"])
}

test "a start that adds an officer takes the earlier one's rights away" with scenarios {
  with_server(() => {
    town = past_deadline(threshold: 2, lines: 1)
    town.put_voter(1, anna)
    start([])
    expect town.officer.get("/voters/1").status() == 200

    // A name that has been used adds nobody.
    for name in ["second", "officer"] {
      start_as(name)
      for (client, expected) in [
        (town.officer, [403, 403, 404]),
        (log_in("officer"), [403, 403, 404]),
        (log_in("second"), [200, 200, 204]),
      ] {
        replies = [
          client.get("/voters/1"),
          client.put("/voters/1", anna.body()),
          client.post("{town.path}/close", ""),
        ]
        expect replies.map(reply => reply.status()) == expected
      }

      expect town.carl.get("/voters/1").body == anna.body()
    }
  })
}

test "what a replaced officer did stands, but they can't have its reply again" with scenarios {
  with_server(() => {
    town = with_four_voters(threshold: 1, lines: 1)
    _ = town.enter(1, 1, by_anna)
    repeating = town.officer.with_header("idempotency-key", "the same request")
    expect repeating.post("{town.path}/certificate", "").status() == 201
    issued = town.olga.get("{town.path}/certificate").body

    start_as("second")
    expect refusal(repeating.post("{town.path}/certificate", "")) == "409 role_lowered"
    expect town.olga.get("{town.path}/certificate").body == issued
  })
}

// The model below has two sheets of three lines. Sheet 1 came before Lea's 18th birthday and before
// the day on which Anna may turn out to have left, and sheet 2 came after both.
type Spot = Int where 0 <= it < 6
type Person = anna | lea

fn Person.birthday(self) -> Text {
  if self is :anna { "1980-05-17" } else { "2009-02-15" }
}

type Move =
  | enter(Spot, Person)
  | review(Spot, Person?)
  | appeal(Spot)
  | rule(Spot, Person?)
  | strike(Spot)
  | correct_roll(Bool)
  | wait_six_days
  | crash

type Moves = List<Move> where it.size <= 40

// `signers` has whose each line was found to be, unless it was struck out or is back in review.
data Model { signers: List<Person?>, under_appeal: Set<Int> = Set(), anna_left: Bool = false }

fn Model.is_valid(self, spot: Int, person: Person) -> Bool {
  is_early = spot < 3
  @signers[spot] == person
    and if person is :anna { is_early or not @anna_left } else { not is_early }
}

fn Model.valid_spots(self, person: Person) -> List<Int> {
  List.filled_by(6, spot => Int(spot)).filter(spot => @is_valid(spot, person))
}

// A voter who only has lines that are under appeal isn't counted, and those go to review.
fn Model.reopen_disputed(edit self) {
  for person in Person.all {
    spots = @valid_spots(person)
    if spots.all(spot => @under_appeal.has(spot)) {
      for spot in spots { @signers[spot] = none }
      @under_appeal.retain(spot => not spots.has(spot))
    }
  }
}

fn Commune.play(self, edit model: Model, move: Move) {
  match move {
    :enter(spot, person) => {
      reply = @enter(spot / 3 + 1, spot % 3 + 1, if person is :anna { by_anna } else { by_lea })
      if was_taken(reply) { model.signers[spot] = person }
    }
    :review(spot, person) => {
      _ = was_taken(@enter(spot / 3 + 1, spot % 3 + 1, smudged))
      finding = if person is some(who) {
        json.encode(SentNaming { voter: Int(who) + 1, born: who.birthday() })
      } else {
        `{"defect":"blank"}`
      }

      if was_taken(@review(spot / 3 + 1, spot % 3 + 1, finding)) { model.signers[spot] = person }
    }
    :appeal(spot) => if was_taken(@appeal(spot / 3 + 1, spot % 3 + 1)) {
      model.under_appeal.add(spot)
    }
    :rule(spot, person) => {
      @play(edit model, :appeal(spot))
      if person is some(who) {
        if was_taken(@uphold(spot / 3 + 1, spot % 3 + 1, Int(who) + 1, who.birthday())) {
          model.signers[spot] = who
          _ = model.under_appeal.swap_remove(spot)
        }
      } else if was_taken(@dismiss(spot / 3 + 1, spot % 3 + 1)) {
        _ = model.under_appeal.swap_remove(spot)
      }
    }
    :strike(spot) => {
      is_struck = was_taken(@strike(spot / 3 + 1, spot % 3 + 1))
      expect is_struck == Person.all.any(person => model.is_valid(spot, person))
      if is_struck { model.signers[spot] = none }
      model.reopen_disputed()
    }
    :correct_roll(has_left) => {
      @put_voter(1, if has_left { Voter { ..anna, until: "2027-02-15" } } else { anna })
      was_counted = not model.valid_spots(:anna).is_empty()
      model.anna_left = has_left

      // The first line to become valid is no duplicate, so it counts and needs no appeal.
      if not was_counted and model.valid_spots(:anna).first() is some(spot) {
        _ = model.under_appeal.swap_remove(spot)
      }

      model.reopen_disputed()
    }
    :wait_six_days => wait(day * 6)
    :crash => {
      kill()
      start([])
    }
  }
}

// A step that doesn't suit the line's stage gets 409.
fn was_taken(reply: Reply) -> Bool {
  expect reply.status() is 200 | 409
  reply.status() == 200
}

test "each voter with a valid line counts once, and only new facts widen the totals" (moves: Moves)
    with scenarios {
  set_time_limit(120s)
  with_server(() => {
    var town = commune_with_voters()
    _ = town.register(1, 3, "2027-02-10")
    _ = town.register(2, 3, "2027-02-20")
    var model = Model { signers: List.filled(6, none) }, lower = 0, upper = 6
    for move in moves {
      town.play(edit model, move)
      if move is :wait_six_days {
        // Sessions end after 30 days.
        town = Commune {
          officer: log_in("officer"),
          carl: log_in("carl"),
          dora: log_in("dora"),
          olga: log_in("olga"),
          path: town.path,
        }
      }

      listed = town.lines()
      spots = List.filled_by(6, spot => Int(spot))
      counted = spots.filter(spot => listed.text_at("lines.{spot}.standing") == "counted")
      signed = Person.all.filter(person => spots.any(spot => model.is_valid(spot, person)))
      expect counted.size == signed.size
      expect signed.all(person => counted.any(spot => model.is_valid(spot, person)))

      report = town.olga.get("{town.path}/totals")
      expect report.int_at("lower") == signed.size
      if move is not (:strike(_) | :correct_roll(_)) {
        expect lower <= report.int_at("lower") <= report.int_at("upper") <= upper
      }

      lower = report.int_at("lower")
      upper = report.int_at("upper")
    }
  })
}

// These compare every answer with that of the fuller model in model.tests.
fn voter_of(person: plain.Person, record: plain.Record) -> Voter {
  first = Voter {
    surname: record.surnames[0],
    given_name: person.name,
    born: "{record.born}",
    address: record.address,
    from: "2010-01-01",
  }

  left_on = record.left_on.map(left => "{left}")
  match record.surnames {
    [_] => Voter { ..first, until: left_on }
    [_, second] => {
      var voter = first.changed("2011-01-01", second, record.address)
      voter.later[0].until = left_on
      voter
    }
    else => panic("the model draws one surname or two")
  }
}

fn entry_of(writer: plain.Person?) -> Entry {
  person = writer else return smudged
  Entry { surname: "Frei", given_name: person.name, born: "{person.birthday()}", address: "Au 2" }
}

fn voter_id(person: plain.Person) -> Int { Int(person) + 1 }

fn Commune.send(self, by: plain.Actor, task: plain.Task) -> Reply {
  client = match by {
    :officer => @officer
    :carl => @carl
    :dora => @dora
    :olga => @olga
  }

  town = @acting_as(client)
  match task {
    :register(number) => town.register(number, plain.lines_per_sheet, "{plain.received_on(number)}")
    :found(number) => town.found(number, plain.lines_per_sheet, "{plain.received_on(number)}")
    :withdraw(number) => town.withdraw(number)
    :amend(number, received_on, lines) => {
      sent = SentCorrection {
        note: "Stamp misread.",
        received_on: received_on.map(it => "{it}"),
        lines,
      }

      town.correct_sheet(number, sent)
    }
    :confirm(number) => town.confirm(number, read_through)
    :on_line(number, line, step) => match step {
      :enter(writer) => town.enter(number, line, entry_of(writer))
      :review(some(person), born) => town.review(number, line, json.encode(SentNaming {
        voter: voter_id(person),
        born: born.map(it => "{it}"),
        note: "It's theirs.",
      }))
      :review(none, _) => town.review(number, line, `{"defect":"blank"}`)
      :not_on_roll => town.review(number, line, not_on_roll)
      :appeal => town.appeal(number, line)
      :rule(some(person), born) =>
        town.uphold(number, line, voter_id(person), born.map(it => "{it}"))
      :rule(none, _) => town.dismiss(number, line)
      :strike => town.strike(number, line)
      :reopen => town.reopen(number, line)
      :rewrite(writer) => town.reopen(number, line, entry_of(writer))
    }
    :close => town.close()
    :certify => town.certify()
  }
}

fn Commune.expect_to_match(self, expected: plain.Petition) {
  expect lines_at(@lines(), "lines") == expected.lines()
  expect @totals() == "{expected.lower()} to {expected.upper()}, {expected.outcome()}"
  expect @olga.get(@path).text_at("phase")
    == if expected.is_closed { "closed" } else { "taking_sheets" }
  expect json.try_decode<List<plain.Correction>>(@corrections().json_at("corrections"))
    == expected.corrections
  issued = @olga.get("{@path}/certificate")
  expect issued.status() == if expected.is_certified { 200 } else { 404 }
  if expected.is_certified {
    expect issued.text_at("outcome") == expected.outcome()
    expect issued.int_at("valid_signatures") == expected.lower()
    expect issued.int_at("unresolved_lines") == expected.upper() - expected.lower()
    expect lines_at(issued, "exclusions")
      == expected.lines().filter(line => line.reason is not none)
  }
}

// The reply has the lines that changed, and the numbers of the sheet's that are still in review.
fn expect_confirmation(reply: Reply, number: Int, was: plain.Petition, now: plain.Petition) {
  (earlier, later) = (was.lines(), now.lines())
  expect lines_at(reply, "confirmed") == later.filter(it => not earlier.has(it))
  waiting = later.filter(it => it.sheet == number and it.standing == "in_review")
  expect reply.json_at("in_review") == json.encode(waiting.map(it => it.line))
}

fn compare_with_model(seed: u64) {
  with_server(() => {
    usual = commune()
    var expected = plain.Model()
    for person in plain.Person.all {
      usual.put_voter(voter_id(person), voter_of(person, plain.Record { born: person.birthday() }))
    }

    towns = expected.petitions.map(petition => usual.open_petition(Terms {
      ..terms(petition.threshold),
      deadline: "{petition.deadline}",
      appeal_days: petition.appeal_days,
    }))

    for step in plain.draw_steps(seed) {
      was = copy expected
      refusal = expected.apply(step)
      match step {
        :task(by, at, task) => {
          reply = towns[at].send(by, task)
          expect refusal == if reply.status() < 300 { none } else { reply.text_at("error") }
          if task is :confirm(number) and refusal is none {
            expect_confirmation(reply, number, was.petitions[at], expected.petitions[at])
          }
        }
        :correct(person, record) => usual.put_voter(voter_id(person), voter_of(person, record))
        :next_day => wait(day)
        :crash => {
          power_loss()
          start([])
        }
      }

      for at, town in towns { town.expect_to_match(expected.petitions[at]) }
    }
  })
}

test "the server agrees with the model, on steps that reach every refusal and outcome"
    with scenarios {
  set_time_limit(120s)
  compare_with_model(u64(each(0..plain.fixed_seeds)))
}

test "the server agrees with the model, on generated steps" (seed: u64) with scenarios {
  set_time_limit(120s)
  compare_with_model(seed)
}

fn with_clerks(scene: fn()) {
  with_server(() => {
    officer = log_in("officer")
    for name in ["carl", "dora"] { _ = new_clerk(officer, name) }
    _ = officer.post("/voters", batch([(1, anna), (2, lea)]))
    scene()
  })
}

// A customer is an organizer, with a petition whose lines are at each stage, and one that's
// certified.
fn set_up_organizer(name: Str) -> Customer {
  (officer, carl, dora, olga) = (log_in("officer"), log_in("carl"), log_in("dora"), sign_up(name))
  [done, town] = [(1, "2027-02-20"), (2, "2027-03-05")].map(((threshold, deadline)) => {
    sent = Terms { ..terms(threshold, name), title: "{name}'s petition", deadline }
    Commune { officer, carl, dora, olga }.open_petition(sent)
  }) else panic("there are two")

  _ = done.register(1, 3)
  _ = done.enter(1, 1, by_anna)
  _ = done.enter(1, 3, smudged)
  _ = done.reopen(1, 3, Entry { ..smudged, surname: name })
  _ = done.close()
  _ = done.found(2, 1, "2027-02-20")
  _ = done.certify()

  _ = town.register(1, 9, "2027-02-20")
  for number in 1..=6 { _ = town.enter(1, number, by_anna) }
  for number in 7..=8 {
    _ = town.enter(1, number, Entry { ..smudged, surname: name })
  }

  for number in 2..=4 { _ = town.appeal(1, number) }
  _ = town.uphold(1, 2, 2, "2009-02-15")
  _ = town.dismiss(1, 3)
  _ = town.review(1, 7, `{"defect":"not_on_roll"}`)
  _ = town.strike(1, 1)
  _ = town.reopen(1, 6, Entry { ..by_anna, surname: name })

  _ = town.register(2, 1)
  _ = town.lengthen(2, 2)
  _ = town.redate(2, "2027-02-11")
  _ = town.enter(2, 1, Entry { ..by_anna, given_name: "Ana" })
  _ = town.confirm(2, read_through)
  _ = town.enter(2, 2, Entry { ..by_lea, surname: "Frey" })
  _ = town.register(3, 1)
  _ = town.withdraw(3)

  town.put_voter(2, lea)
  _ = town.move(2, "2027-02-25", "Seeweg 3")
  moved = lea.changed("2027-02-25", lea.surname, "Seeweg 3")
  town.put_voter(2, moved)
  town.import_voters([(1, anna), (2, moved)])

  spare = log_in(name)
  Customer {
    people: [olga],
    staff: [officer, carl, dora],
    staff_only: [
      "/voters/*",
      "/clerks/*",
      "POST /petitions",
      "POST /petitions/:id/close",
      "POST /petitions/:id/certificate",
      "POST DELETE /petitions/:id/sheets/* except /petitions/:id/sheets/:sheet/lines/:line/appeal",
    ],
    leavers: [(spare, spare.new_request("POST", "/logout", ""))],
  }
}

test "each route keeps one petition's organizers from another's, and from the roll" with scenarios {
  set_time_limit(5m)
  access_test.run(with_clerks, set_up_organizer)
}

test "no sequence of requests breaks a rule" (seed: request_search.Seed) with scenarios {
  set_time_limit(120s)
  request_search.run(with_clerks, seed, set_up_organizer)
}

// Something that an organizer mustn't be able to tell has happened.
type Secret = other_petition | other_roll | other_clerk | doubt

// Returns all that Olga is sent when she tries every route, before and after her petition is
// certified. This stands in for server/two_worlds, which passes its size limit on these routes.
fn seen_by_olga(secret: Secret?) -> List<Text> {
  var seen = List<Text>()
  with_server(() => {
    town = commune(threshold: 1)
    if secret == :other_roll {
      married = anna.changed("2027-02-25", "Keller", "Au 9")
      town.import_voters([(7, married), (8, lea), (9, Voter { ..anna, surname: "Miller" })])
    } else {
      town.import_voters([(1, anna), (2, lea)])
    }

    other = if secret == :other_petition {
      certify_svens_petition(town)
    } else {
      Text("/petitions/none")
    }

    _ = town.register(1, 7)
    for at, written in [by_anna, by_anna, by_anna, by_lea] { _ = town.enter(1, at + 1, written) }
    clerk = if secret == :other_clerk { town.dora } else { town.carl }
    entry = if secret == :doubt { Entry { ..smudged, doubt: "same hand" } } else { smudged }

    expect verdict(clerk.post("{town.line(1, 5)}/entry", entry.body())) == "in_review"
    _ = town.enter(1, 7, by_anna)
    for number in [5, 7] { expect town.reopen(1, number, by_eva).status() == 200 }

    var replies = try_every_route(town.olga, [town.path, other])
    issued = town.certify()
    replies.append(try_every_route(town.olga, [town.path, other]))

    // Ids and times are left out, since they're not the same from one run to the next.
    varying = [
      town.path.trim_prefix("/petitions/"),
      id_of("olga"),
      issued.text_at("certified_by"),
      issued.text_at("certified_at"),
      town.corrections().text_at("corrections.0.at"),
      town.corrections().text_at("corrections.1.at"),
    ]
    seen = replies.map(reply => {
      var body = reply.body
      for text in varying { body = body.replace(text, "…") }
      "{reply.status()} {body}"
    })
  })

  seen
}

// Anna signs this one too. Returns its path.
fn certify_svens_petition(town: Commune) -> Text {
  other = Commune { ..town, olga: sign_up("sven") }.open_petition(Terms {
    ..terms(1, "sven"),
    title: "Build a pool",
  })

  _ = other.register(1, 7)
  for number in 1..=3 { _ = other.enter(1, number, by_anna) }
  _ = other.strike(1, 1)
  _ = other.reopen(1, 1)
  expect other.certify().status() == 201
  other.path
}

fn try_every_route(client: TestClient, petitions: [Text]) -> List<Reply> {
  var replies: List<Reply> = [client.get("/petitions"), client.get("/voters?surname=Miller")]
  for voter in ["/voters/1", "/voters/7"] {
    replies.append([
      client.get(voter),
      client.get("{voter}/eligibility?on=2027-02-10"),
      client.post("{voter}/moves", `{"on":"2000-01-01","to":null}`),
    ])
  }

  for path in petitions {
    for number in 1..=8 {
      line = "{path}/sheets/1/lines/{number}"
      replies.append([client.get(line), client.post("{line}/entry", by_anna.body())])
      replies.push(client.post("{line}/review", `{"voter":1}`))
      replies.push(client.post("{line}/uphold", `{"voter":7,"note":"x"}`))
      for step in ["appeal", "dismiss", "strike", "reopen"] {
        replies.push(client.post("{line}/{step}", `{"note":"x"}`))
      }
    }

    for page in [
      "", "/lines", "/lines?sheet=1", "/lines?standing=counted", "/totals", "/certificate",
      "/corrections",
    ] {
      replies.push(client.get("{path}{page}"))
    }

    replies.append([
      client.post("{path}/sheets", sheet(1, 1)),
      client.post("{path}/sheets/1/correction", `{"note":"x","lines":9}`),
      client.post("{path}/sheets/1/confirm", `{}`),
      client.post("{path}/sheets/2/found", `{"note":"x","received_on":"2027-02-10","lines":1}`),
      client.delete("{path}/sheets/1"),
      client.post("{path}/close", ""),
      client.post("{path}/certificate", ""),
    ])
  }

  replies
}

test "an organizer can't tell what's on the roll, on other petitions or in a clerk's file"
    with scenarios {
  usual = seen_by_olga(none)
  expect usual.any(reply => reply.starts_with("200") and reply.contains("exclusions"))
  secret = each(Secret.all)
  for at, reply in seen_by_olga(secret) { expect reply == usual[at] }
}

// The status of each route's reply.
fn rights_of(client: TestClient, town: Commune) -> List<Int> {
  olga = id_of("olga")
  replies = try_every_route(client, [town.path]) + [
    client.put("/voters/1", anna.body()),
    client.post("/voters", batch([(1, anna)])),
    client.put("/clerks/{olga}", ""),
    client.delete("/clerks/{olga}"),
    client.post("/petitions", terms(1).body()),
  ]
  replies.map(reply => reply.status())
}

type OfficerName = officer | second | third | carl | olga
type Starts = List<OfficerName> where it.size <= 4

test "whatever names it's started with, only the officer who was added last has any rights" (
  starts: Starts,
) with scenarios {
  set_time_limit(120s)
  with_server(() => {
    town = past_deadline(threshold: 1, lines: 1)
    strangers = rights_of(sign_up("sven"), town)
    var used: List<OfficerName> = [:carl, :olga, :officer]
    var officers: List<TestClient> = [town.officer]
    for name in starts {
      start_as(name.name)
      if not used.has(name) {
        used.push(name)
        officers.push(log_in(name.name))
      }

      for replaced in officers[..officers.size - 1] {
        expect rights_of(replaced, town) == strangers
      }

      for at, client in [officers[officers.size - 1], town.carl, town.olga] {
        expect client.put("/voters/1", anna.body()).status() == if at == 0 { 200 } else { 403 }
      }

      expect town.carl.get("/voters/1").status() == 200
    }
  })
}

test "whatever fails as an officer is replaced, there's just one" with scenarios {
  with_server(() => {
    first = log_in("officer")
    simulate(() => start_as("second"))

    // A start that can't save the new officer adds nobody, and serves anyway.
    is_added =
      anonymous().post("/login", "name=second&password=second+password", :form).status() == 200
    expect first.put("/voters/1", anna.body()).status() == if is_added { 403 } else { 200 }
    if not is_added { start([]) }
    expect first.put("/voters/1", anna.body()).status() == 403
    expect log_in("second").put("/voters/1", anna.body()).status() == 200
  })
}

// An earlier version added officers and removed none.
fn main_after_earlier_version() -> u8 {
  with saved_state.Store = database.open() {
    members.add_admin_from_env("EXTRA_NAME", "EXTRA_PASSWORD", database, access.officer_role)
  } catch e {
    panic("{e}")
  }

  main()
}

test "several earlier officers keep their rights until a new one is added" with scenarios {
  settings = ["OFFICER_NAME=officer", "OFFICER_PASSWORD=officer password"]
  scenarios.run(main_after_earlier_version, settings: settings, () => {
    start(["EXTRA_NAME=second", "EXTRA_PASSWORD=second password"])
    officers = [log_in("officer"), log_in("second")]
    for officer in officers { expect officer.put("/voters/1", anna.body()).status() == 200 }
    start_as("third")
    for officer in officers { expect officer.put("/voters/1", anna.body()).status() == 403 }
  })
}
