// Replacing the officer, by a start with a new name.
import server/scenarios { TestClient, anonymous, start }
import ../main { with_earlier_officers, with_server }
import ./access { try_every_route }
import ./commune {
  Commune, id_of, log_in, past_deadline, refusal, sign_up, terms, verdict, with_four_voters,
}
import ./people { Entry, anna, batch, by_anna }

fn start_as(officer: Str) {
  start(["OFFICER_NAME={officer}", "OFFICER_PASSWORD={officer} password"])
}

test "a start that adds an officer takes the earlier one's rights away" with scenarios {
  with_server(() => {
    town = past_deadline(threshold: 2, lines: 1)
    town.put_voter(1, anna)
    start([])
    expect town.officer.get("/voters/1").status() == 200

    // A name that has been used adds nobody.
    for name in ["second", "officer"] {
      start_as(name)
      for (client, expected) in [
        (town.officer, [403, 403, 404]),
        (log_in("officer"), [403, 403, 404]),
        (log_in("second"), [200, 200, 204]),
      ] {
        replies = [
          client.get("/voters/1"),
          client.put("/voters/1", anna.body()),
          client.post("{town.path}/close", ""),
        ]
        expect replies.map(reply => reply.status()) == expected
      }

      expect town.carl.get("/voters/1").body == anna.body()
    }
  })
}

test "what a replaced officer did stands, but they can't have its reply again" with scenarios {
  with_server(() => {
    town = with_four_voters(threshold: 1, lines: 1)
    _ = town.enter(1, 1, by_anna)
    repeating = town.officer.with_header("idempotency-key", "the same request")
    expect repeating.post("{town.path}/certificate", "").status() == 201
    issued = town.olga.get("{town.path}/certificate").body

    start_as("second")
    expect refusal(repeating.post("{town.path}/certificate", "")) == "409 role_lowered"
    expect town.olga.get("{town.path}/certificate").body == issued
  })
}

test "a replaced officer can be an organizer or a clerk, and is never the officer again"
    with scenarios {
  with_server(() => {
    original = past_deadline(threshold: 2, lines: 2)
    original.put_voter(1, anna)
    _ = original.enter(1, 1, Entry { ..by_anna, given_name: "A." })
    start_as("second")
    (first, town) = (original.officer, Commune { ..original, officer: log_in("second") })

    organized = town.open_petition(terms(2, "officer"))
    listed = first.get("/petitions")
    expect listed.int_at("petitions.size") == 1
    expect "/petitions/{listed.text_at("petitions.0.id")}" == organized.path

    expect town.officer.put("/clerks/{id_of("officer")}", "").status() == 204
    expect verdict(town.acting_as(first).review(1, 1, `{"voter":1}`)) == "counted"
    expect refusal(town.acting_as(first).close()) == "403 not_allowed"

    start_as("officer")
    expect first.put("/voters/1", anna.body()).status() == 403
    expect town.close().status() == 204
  })
}

// The status of each route's reply.
fn rights_of(client: TestClient, town: Commune) -> List<Int> {
  olga = id_of("olga")
  replies = try_every_route(client, [town.path]) + [
    client.put("/voters/1", anna.body()),
    client.post("/voters", batch([(1, anna)])),
    client.put("/clerks/{olga}", ""),
    client.delete("/clerks/{olga}"),
    client.post("/petitions", terms(1).body()),
  ]
  replies.map(reply => reply.status())
}

type OfficerName = officer | second | third | carl | olga
type Starts = List<OfficerName> where it.size <= 4

test "whatever names it's started with, only the officer who was added last has any rights" (
  starts: Starts,
) with scenarios {
  set_time_limit(120s)
  with_server(() => {
    town = past_deadline(threshold: 1, lines: 1)
    strangers = rights_of(sign_up("sven"), town)
    var used: List<OfficerName> = [:carl, :olga, :officer]
    var officers: List<TestClient> = [town.officer]
    for name in starts {
      start_as(name.name)
      if not used.has(name) {
        used.push(name)
        officers.push(log_in(name.name))
      }

      for replaced in officers[..officers.size - 1] {
        expect rights_of(replaced, town) == strangers
      }

      for at, client in [officers[officers.size - 1], town.carl, town.olga] {
        expect client.put("/voters/1", anna.body()).status() == if at == 0 { 200 } else { 403 }
      }

      expect town.carl.get("/voters/1").status() == 200
    }
  })
}

test "whatever fails as an officer is replaced, there's just one" with scenarios {
  with_server(() => {
    first = log_in("officer")
    simulate(() => start_as("second"))

    // A start that can't save the new officer adds nobody, and serves anyway.
    is_added =
      anonymous().post("/login", "name=second&password=second+password", :form).status() == 200
    expect first.put("/voters/1", anna.body()).status() == if is_added { 403 } else { 200 }
    if not is_added { start([]) }
    expect first.put("/voters/1", anna.body()).status() == 403
    expect log_in("second").put("/voters/1", anna.body()).status() == 200
  })
}

test "several earlier officers keep their rights until a new one is added" with scenarios {
  with_earlier_officers(() => {
    start(["EXTRA_NAME=second", "EXTRA_PASSWORD=second password"])
    officers = [log_in("officer"), log_in("second")]
    for officer in officers { expect officer.put("/voters/1", anna.body()).status() == 200 }
    start_as("third")
    for officer in officers { expect officer.put("/voters/1", anna.body()).status() == 403 }
  })
}
