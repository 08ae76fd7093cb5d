// Opening a petition, and registering and withdrawing its sheets.
import server/scenarios { day, wait }
import ../main { with_server }
import ./commune {
  Terms, commune, id_of, log_in, new_clerk, past_deadline, refusal, sheet, sign_up, terms,
  with_four_voters,
}
import ./people { by_anna, by_eva }

test "a petition is shown to staff and to its own organizers" with scenarios {
  with_server(() => {
    officer = log_in("officer")
    (clerk, olga, stranger) = (new_clerk(officer, "carl"), sign_up("olga"), sign_up("sven"))
    good = terms(2)
    expect clerk.post("/petitions", good.body()).status() == 403
    for bad in [
      terms(0),
      Terms { ..good, organizers: ["nobody"] },
      terms(2, "officer"),
      Terms { ..good, deadline: "2027-01-31" },
    ] {
      expect officer.post("/petitions", bad.body()).status() == 400
    }

    id = officer.post("/petitions", good.body()).text_at("id")
    for reader in [officer, clerk, olga] {
      expect reader.get("/petitions/{id}").int_at("appeal_days") == 10
      expect reader.get("/petitions").text_at("petitions.0.id") == id
    }

    expect stranger.get("/petitions/{id}").status() == 404
    expect stranger.get("/petitions").int_at("petitions.size") == 0
  })
}

test "a clerk can't work on a petition that they organize" with scenarios {
  with_server(() => {
    town = commune()
    expect town.officer.put("/clerks/{id_of("olga")}", "").status() == 204
    expect town.olga.post("{town.path}/sheets", sheet(1, 3)).status() == 403
  })
}

test "a sheet is registered once, with a day on which it can have come" with scenarios {
  with_server(() => {
    town = commune()
    expect town.register(1, 3).status() == 201
    expect town.register(1, 5).text_at("error") == "sheet_exists"
    expect town.register(2, 3, "2027-03-02").text_at("error") == "not_yet_received"
    expect town.register(2, 3, "2027-01-31").text_at("error") == "before_opening"
    expect town.register(2, 0).status() == 400
    for other in [town.olga, town.officer] {
      expect other.post("{town.path}/sheets", sheet(2, 3)).status() == 403
    }

    wait(day * 6)
    expect town.register(2, 3, "2027-03-05").json_at("is_late") == "false"
    expect town.register(3, 3, "2027-03-06").json_at("is_late") == "true"
  })
}

test "the officer withdraws a sheet that was registered wrongly" with scenarios {
  with_server(() => {
    town = commune()
    expect town.register(1, 3).status() == 201
    expect town.carl.delete("{town.path}/sheets/1").status() == 403
    expect town.withdraw(2).status() == 404
    expect town.withdraw(1).status() == 204
    expect town.register(1, 5).status() == 201
  })
}

test "a late sheet can't be withdrawn if any of its lines was entered" with scenarios {
  with_server(() => {
    town = with_four_voters(threshold: 1, lines: 2)
    _ = town.enter(1, 2, by_anna)
    _ = town.redate(1, "2027-01-01")
    expect refusal(town.withdraw(1)) == "409 already_entered"
    expect refusal(town.enter(1, 1, by_eva)) == "409 received_late"
  })
}

test "each route on a sheet has its own first refusal" with scenarios {
  with_server(() => {
    town = past_deadline(threshold: 1, lines: 1)
    for reply in [town.withdraw(9), town.lengthen(9, 2), town.confirm(9), town.confirm(0)] {
      expect refusal(reply) == "404 no_such_sheet"
    }

    expect refusal(town.found(9, 1)) == "409 not_closed"
    for reply in [town.withdraw(0), town.lengthen(0, 2), town.found(0, 1)] {
      expect refusal(reply) == "404 not_found"
    }

    too_early = "2026-10-31"
    expect refusal(town.register(1, 1, too_early)) == "409 before_opening"
    expect town.close().status() == 204
    expect refusal(town.register(1, 1, too_early)) == "409 closed"
    expect refusal(town.withdraw(9)) == "409 closed"
    expect refusal(town.found(1, 1, too_early)) == "409 before_opening"
    expect refusal(town.redate(9, too_early)) == "404 no_such_sheet"
  })
}

test "lines are listed in pages, or for one sheet" with scenarios {
  with_server(() => {
    town = commune()
    for number in 1..=3 { _ = town.register(number, 70) }
    first = town.lines()
    rest = town.olga.get("{town.path}/lines?from={first.text_at("next")}")
    expect first.int_at("lines.size") == 200 and rest.int_at("lines.size") == 10
    expect town.olga.get("{town.path}/lines?sheet=2").int_at("lines.size") == 70
  })
}
