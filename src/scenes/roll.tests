// Keeping the voter roll, and looking someone up on it.
import server/scenarios { anonymous }
import ../main { with_server }
import ./commune { commune, id_of, log_in, new_clerk, refusal, sign_up }
import ./people { Voter, anna, batch, eva, hans }

test "only the officer changes the roll" with scenarios {
  with_server(() => {
    expect anonymous().put("/voters/1", anna.body()).status() == 401
    expect sign_up("olga").put("/voters/1", anna.body()).status() == 403
    expect log_in("officer").put("/voters/1", anna.body()).body
      == `{"born":"1980-05-17","periods":[{"from":"1980-05-17","surname":"Müller","given_name":"Anna","address":"Bahnhofstrasse 1"}]}`
  })
}

test "a voter's periods have to make sense" with scenarios {
  with_server(() => {
    officer = log_in("officer")
    for bad in [
      Voter { ..anna.changed("2010-01-01", "Meier", "Au 1"), until: none }.body(),
      Voter { ..anna, until: "1980-05-16" }.body(),
      Voter { ..anna, surname: " " }.body(),
      Voter { ..anna, born: "1981-02-29", from: "2001-01-01" }.body(),
      `{"born":"1980-05-17","periods":[]}`,
    ] {
      expect officer.put("/voters/1", bad).status() == 400
    }
  })
}

test "the officer imports voters and records their moves" with scenarios {
  with_server(() => {
    officer = log_in("officer")
    expect officer.post("/voters", batch([(1, anna), (1, anna)])).status() == 400
    expect officer.post("/voters", batch([(1, anna), (2, anna)])).status() == 204
    expect officer.get("/voters/2").body == anna.body()

    expect officer.post("/voters/1/moves", `{"on":"2027-02-01"}`).status() == 400
    moved = officer.post("/voters/1/moves", `{"on":"2027-02-01","to":"Seeweg 3"}`)
    expect moved.text_at("periods.1.address") == "Seeweg 3"
    early = officer.post("/voters/1/moves", `{"on":"2027-01-31","to":null}`)
    expect early.status() == 409 and early.text_at("error") == "out_of_order"
    expect officer.post("/voters/1/moves", `{"on":"2027-02-10","to":null}`).status() == 200
    expect officer.get("/voters/1/eligibility?on=2027-02-10").text_at("reason") == "not_resident"
  })
}

test "a voter has at most 100 periods, and can still leave" with scenarios {
  with_server(() => {
    town = commune()
    town.put_voter(1, anna)
    for at in 0..99 {
      on = "{2000 + at / 12}-{(at % 12 + 1).zero_pad(2)}-01"
      expect town.move(1, on, "Au {at}").status() == 200
    }

    expect refusal(town.move(1, "2008-04-01", "Seeweg 3")) == "409 too_many_periods"
    expect town.move(1, "2008-04-01").status() == 200
    expect town.officer.get("/voters/1").int_at("periods.size") == 100
  })
}

test "an import has at most 1,000 voters, and may have none" with scenarios {
  with_server(() => {
    town = commune()
    voters = List.filled_by(1_001, at => (Int(at) + 2, eva))
    expect town.officer.post("/voters", batch(voters)).status() == 400
    expect town.officer.get("/voters/2").status() == 404
    town.import_voters(voters[..1_000])
    town.import_voters([])
  })
}

test "a clerk can look a voter up, until they're dismissed" with scenarios {
  with_server(() => {
    officer = log_in("officer")
    (clerk, stranger) = (new_clerk(officer, "carl"), sign_up("olga"))
    record = Voter { ..anna, from: "2001-01-01" }.body()
    expect officer.put("/voters/1", record).status() == 200
    expect clerk.get("/voters/1").body == record
    expect clerk.get("/voters/2").status() == 404
    expect clerk.get("/voters/1/eligibility?on=2001-01-01").body == `{"is_eligible":true}`
    expect clerk.get("/voters/1/eligibility?on=2000-12-31").text_at("reason") == "not_resident"
    expect clerk.get("/voters?surname=Muller&given_name=Anna&born=1980-05-17")
        .int_at("matches.0.id")
      == 1
    expect stranger.get("/voters?surname=Mueller").status() == 403
    expect stranger.get("/voters/1").status() == 403

    expect clerk.put("/voters/1", anna.body()).status() == 403
    expect clerk.put("/clerks/{id_of("olga")}", "").status() == 403
    expect officer.put("/clerks/{id_of("officer")}", "").status() == 403
    expect officer.delete("/clerks/{id_of("carl")}").status() == 204
    expect clerk.get("/voters/1").status() == 403
  })
}

test "a search shows the best ten likely matches" with scenarios {
  with_server(() => {
    officer = log_in("officer")
    for id in 1..=12 {
      record = Voter { ..hans, born: "{1950 + id}-02-03", address: "Au {id}" }.body()
      expect officer.put("/voters/{id}", record).status() == 200
    }

    found = officer.get("/voters?surname=Meier&given_name=Hans&born=1962-02-03")
    ranked = List.filled_by(
      found.int_at("matches.size"),
      at => (found.int_at("matches.{at}.id"), found.int_at("matches.{at}.score")),
    )
    expect ranked
      == [(12, 85), (1, 75), (2, 75), (3, 75), (4, 75), (5, 75), (6, 75), (7, 75), (8, 75), (9, 75)]
  })
}
