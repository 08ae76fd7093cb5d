// What organizers and strangers can reach or learn, tried on every route.
import server/access_test { Customer }
import server/request_search
import server/scenarios { Reply, TestClient }
import ../main { with_server }
import ./commune {
  Commune, Terms, commune, id_of, log_in, new_clerk, read_through, sheet, sign_up, terms, verdict,
}
import ./people { Entry, Voter, anna, batch, by_anna, by_eva, by_lea, lea, smudged }

// A new route gets a call here.
pub fn try_every_route(client: TestClient, petitions: [Text]) -> List<Reply> {
  var replies: List<Reply> = [client.get("/petitions"), client.get("/voters?surname=Miller")]
  for voter in ["/voters/1", "/voters/7"] {
    replies.append([
      client.get(voter),
      client.get("{voter}/eligibility?on=2027-02-10"),
      client.post("{voter}/moves", `{"on":"2000-01-01","to":null}`),
    ])
  }

  for path in petitions {
    for number in 1..=8 {
      line = "{path}/sheets/1/lines/{number}"
      replies.append([client.get(line), client.post("{line}/entry", by_anna.body())])
      replies.push(client.post("{line}/review", `{"voter":1}`))
      replies.push(client.post("{line}/uphold", `{"voter":7,"note":"x"}`))
      for step in ["appeal", "dismiss", "strike", "reopen"] {
        replies.push(client.post("{line}/{step}", `{"note":"x"}`))
      }
    }

    for page in [
      "", "/lines", "/lines?sheet=1", "/lines?standing=counted", "/totals", "/certificate",
      "/corrections",
    ] {
      replies.push(client.get("{path}{page}"))
    }

    replies.append([
      client.post("{path}/sheets", sheet(1, 1)),
      client.post("{path}/sheets/1/correction", `{"note":"x","lines":9}`),
      client.post("{path}/sheets/1/confirm", `{}`),
      client.post("{path}/sheets/2/found", `{"note":"x","received_on":"2027-02-10","lines":1}`),
      client.delete("{path}/sheets/1"),
      client.post("{path}/close", ""),
      client.post("{path}/certificate", ""),
    ])
  }

  replies
}

// ## Generated requests

fn with_clerks(scene: fn()) {
  with_server(() => {
    officer = log_in("officer")
    for name in ["carl", "dora"] { _ = new_clerk(officer, name) }
    _ = officer.post("/voters", batch([(1, anna), (2, lea)]))
    scene()
  })
}

// A customer is an organizer, with a petition whose lines are at each stage, and one that's
// certified.
fn set_up_organizer(name: Str) -> Customer {
  (officer, carl, dora, olga) = (log_in("officer"), log_in("carl"), log_in("dora"), sign_up(name))
  [done, town] = [(1, "2027-02-20"), (2, "2027-03-05")].map(((threshold, deadline)) => {
    sent = Terms { ..terms(threshold, name), title: "{name}'s petition", deadline }
    Commune { officer, carl, dora, olga }.open_petition(sent)
  }) else panic("there are two")

  _ = done.register(1, 3)
  _ = done.enter(1, 1, by_anna)
  _ = done.enter(1, 3, smudged)
  _ = done.reopen(1, 3, Entry { ..smudged, surname: name })
  _ = done.close()
  _ = done.found(2, 1, "2027-02-20")
  _ = done.certify()

  _ = town.register(1, 9, "2027-02-20")
  for number in 1..=6 { _ = town.enter(1, number, by_anna) }
  for number in 7..=8 {
    _ = town.enter(1, number, Entry { ..smudged, surname: name })
  }

  for number in 2..=4 { _ = town.appeal(1, number) }
  _ = town.uphold(1, 2, 2, "2009-02-15")
  _ = town.dismiss(1, 3)
  _ = town.review(1, 7, `{"defect":"not_on_roll"}`)
  _ = town.strike(1, 1)
  _ = town.reopen(1, 6, Entry { ..by_anna, surname: name })

  _ = town.register(2, 1)
  _ = town.lengthen(2, 2)
  _ = town.redate(2, "2027-02-11")
  _ = town.enter(2, 1, Entry { ..by_anna, given_name: "Ana" })
  _ = town.confirm(2, read_through)
  _ = town.enter(2, 2, Entry { ..by_lea, surname: "Frey" })
  _ = town.register(3, 1)
  _ = town.withdraw(3)

  town.put_voter(2, lea)
  _ = town.move(2, "2027-02-25", "Seeweg 3")
  moved = lea.changed("2027-02-25", lea.surname, "Seeweg 3")
  town.put_voter(2, moved)
  town.import_voters([(1, anna), (2, moved)])

  spare = log_in(name)
  Customer {
    people: [olga],
    staff: [officer, carl, dora],
    staff_only: [
      "/voters/*",
      "/clerks/*",
      "POST /petitions",
      "POST /petitions/:id/close",
      "POST /petitions/:id/certificate",
      "POST DELETE /petitions/:id/sheets/* except /petitions/:id/sheets/:sheet/lines/:line/appeal",
    ],
    leavers: [(spare, spare.new_request("POST", "/logout", ""))],
  }
}

test "each route keeps one petition's organizers from another's, and from the roll" with scenarios {
  set_time_limit(5m)
  access_test.run(with_clerks, set_up_organizer)
}

test "no sequence of requests breaks a rule" (seed: request_search.Seed) with scenarios {
  set_time_limit(120s)
  request_search.run(with_clerks, seed, set_up_organizer)
}

// ## What an organizer can tell

// Something that an organizer mustn't be able to tell has happened.
type Secret = other_petition | other_roll | other_clerk | doubt

// Returns all that Olga is sent when she tries every route, before and after her petition is
// certified. This stands in for server/two_worlds, which passes its size limit on these routes.
fn seen_by_olga(secret: Secret?) -> List<Text> {
  var seen = List<Text>()
  with_server(() => {
    town = commune(threshold: 1)
    if secret == :other_roll {
      married = anna.changed("2027-02-25", "Keller", "Au 9")
      town.import_voters([(7, married), (8, lea), (9, Voter { ..anna, surname: "Miller" })])
    } else {
      town.import_voters([(1, anna), (2, lea)])
    }

    other = if secret == :other_petition {
      certify_svens_petition(town)
    } else {
      Text("/petitions/none")
    }

    _ = town.register(1, 7)
    for at, written in [by_anna, by_anna, by_anna, by_lea] { _ = town.enter(1, at + 1, written) }
    clerk = if secret == :other_clerk { town.dora } else { town.carl }
    entry = if secret == :doubt { Entry { ..smudged, doubt: "same hand" } } else { smudged }

    expect verdict(clerk.post("{town.line(1, 5)}/entry", entry.body())) == "in_review"
    _ = town.enter(1, 7, by_anna)
    for number in [5, 7] { expect town.reopen(1, number, by_eva).status() == 200 }

    var replies = try_every_route(town.olga, [town.path, other])
    issued = town.certify()
    replies.append(try_every_route(town.olga, [town.path, other]))

    // Ids and times are left out, since they're not the same from one run to the next.
    varying = [
      town.path.trim_prefix("/petitions/"),
      id_of("olga"),
      issued.text_at("certified_by"),
      issued.text_at("certified_at"),
      town.corrections().text_at("corrections.0.at"),
      town.corrections().text_at("corrections.1.at"),
    ]
    seen = replies.map(reply => {
      var body = reply.body
      for text in varying { body = body.replace(text, "…") }
      "{reply.status()} {body}"
    })
  })

  seen
}

// Anna signs this one too. Returns its path.
fn certify_svens_petition(town: Commune) -> Text {
  other = Commune { ..town, olga: sign_up("sven") }.open_petition(Terms {
    ..terms(1, "sven"),
    title: "Build a pool",
  })

  _ = other.register(1, 7)
  for number in 1..=3 { _ = other.enter(1, number, by_anna) }
  _ = other.strike(1, 1)
  _ = other.reopen(1, 1)
  expect other.certify().status() == 201
  other.path
}

test "an organizer can't tell what's on the roll, on other petitions or in a clerk's file"
    with scenarios {
  usual = seen_by_olga(none)
  expect usual.any(reply => reply.starts_with("200") and reply.contains("exclusions"))
  secret = each(Secret.all)
  for at, reply in seen_by_olga(secret) { expect reply == usual[at] }
}
