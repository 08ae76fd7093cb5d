// Totals, closing a petition, and its certificate.
import tasks
import server/scenarios { day, power_loss, start, wait }
import ../main { with_server }
import ./commune { commune_with_voters, lines_at, not_on_roll, past_deadline, with_four_voters }
import ./people { by_anna, by_lea, by_nina, by_urs, nina, smudged }

// ## Totals

test "success is reported once enough lines are counted, and not before" with scenarios {
  with_server(() => {
    town = commune_with_voters()
    expect town.totals() == "0 to 0, undecided"
    _ = town.register(1, 3, "2027-02-20")
    expect town.totals() == "0 to 3, undecided"
    _ = town.enter(1, 1, smudged)
    _ = town.enter(1, 2, by_lea)
    expect town.totals() == "1 to 3, undecided"
    _ = town.review(1, 1, `{"voter":1}`)
    expect town.totals() == "2 to 3, succeeded"
    expect town.olga.get("{town.path}/totals").json_at("lines")
      == `{"not_entered":1,"in_review":0,"appealable":0,"under_appeal":0,"counted":2,"excluded":0}`

    _ = town.strike(1, 2)
    expect town.totals() == "1 to 2, undecided"
  })
}

test "failure waits for the last sheet" with scenarios {
  with_server(() => {
    town = commune_with_voters(threshold: 3)
    _ = town.register(1, 1)
    wait(day * 4)
    expect town.close().text_at("error") == "deadline_not_passed"
    wait(day)
    expect town.register(2, 1, "2027-03-05").status() == 201
    expect town.register(3, 9, "2027-03-06").status() == 201
    expect town.totals() == "0 to 2, undecided"

    expect town.carl.post("{town.path}/close", "").status() == 403
    expect town.close().status() == 204
    expect town.totals() == "0 to 2, failed"
    expect town.register(4, 1).text_at("error") == "closed"
    expect town.withdraw(1).text_at("error") == "closed"
  })
}

test "failure waits for an appeal, and for the time to make one" with scenarios {
  with_server(() => {
    town = commune_with_voters()
    _ = town.register(1, 3)
    for number in 1..=3 { _ = town.enter(1, number, by_anna) }
    wait(day * 10)
    _ = town.close()
    _ = town.appeal(1, 2)
    expect town.totals() == "1 to 3, undecided"
    wait(day)
    expect town.totals() == "1 to 2, undecided"
    _ = town.dismiss(1, 2)
    expect town.totals() == "1 to 1, failed"
  })
}

// ## Certificates

test "a certificate gives a reason for every line that isn't counted, and never changes"
    with scenarios {
  with_server(() => {
    town = commune_with_voters()
    _ = town.register(1, 6, "2027-02-20")
    for number in 1..=3 { _ = town.enter(1, number, by_anna) }
    for number in 4..=5 { _ = town.enter(1, number, smudged) }
    _ = town.strike(1, 1)
    expect town.certify().text_at("error") == "undecided"
    expect town.olga.get("{town.path}/certificate").status() == 404

    _ = town.review(1, 4, `{"voter":2,"born":"2009-02-15"}`)
    expect town.dora.post("{town.path}/certificate", "").status() == 403
    expect town.certify().text_at("outcome") == "succeeded"
    issued = town.olga.get("{town.path}/certificate")
    expect issued.int_at("valid_signatures") == 2 and issued.int_at("unresolved_lines") == 3
    reasons = List.filled_by(
      issued.int_at("exclusions.size"),
      at => issued.text_at("exclusions.{at}.reason"),
    )
    expect reasons == ["struck_out", "duplicate", "in_review", "not_entered"]
    expect issued.text_at("exclusions.0.note") == "forged"
    expect issued.json_at("exclusions.1.duplicate_of") == `{"sheet":1,"line":2}`

    for refused in [
      town.certify(),
      town.close(),
      town.register(2, 1),
      town.enter(1, 6, by_lea),
      town.review(1, 5, `{"voter":1}`),
      town.appeal(1, 3),
      town.strike(1, 2),
    ] {
      expect refused.text_at("error") == "certified"
    }

    expect town.move(1, "2027-01-01").status() == 200
    wait(day * 20)
    power_loss()
    start([])
    expect town.olga.get("{town.path}/certificate").body == issued.body
    expect town.totals() == "2 to 5, succeeded"
    expect town.olga.get(town.path).json_at("is_certified") == "true"
  })
}

test "a certificate lists each uncounted line once, however they fall into pages" with scenarios {
  with_server(() => {
    town = commune_with_voters(threshold: 1)
    total = 1 + each(0, 1, 199, 200, 201, 400)
    for number in 1..=total.ceil_div(70) {
      _ = town.register(number, min(70, total - 70 * (number - 1)))
    }

    places = List.filled_by(total, at => (at / 70 + 1, at % 70 + 1))
    counted = places[total / 2]
    _ = town.enter(counted.0, counted.1, by_anna)
    _ = town.certify()
    issued = town.olga.get("{town.path}/certificate")
    expect issued.header("content-type") == "application/json"
    expect lines_at(issued, "exclusions").map(it => (it.sheet, it.line))
      == places.filter(place => place != counted)
  })
}

test "a failure is certified once the petition is closed" with scenarios {
  with_server(() => {
    town = commune_with_voters()
    _ = town.register(1, 1)
    wait(day * 5)
    expect town.certify().text_at("error") == "undecided"
    _ = town.close()
    expect town.certify().text_at("outcome") == "failed"
  })
}

// ## Certifying while something else happens

test "of a strike and a certificate that it would undo, only one goes through" with scenarios {
  with_server(() => {
    town = commune_with_voters(threshold: 1)
    _ = town.register(1, 1)
    _ = town.enter(1, 1, by_anna)
    statuses = simulate(only: [], () => {
      tasks.map_index(2, i => if i == 0 {
        town.strike(1, 1).status()
      } else {
        town.certify().status()
      })
    })

    expect statuses == [200, 409] or statuses == [409, 201]
  })
}

test "of a correction and a certificate that it would undo, only one goes through" with scenarios {
  with_server(() => {
    town = with_four_voters(threshold: 1, lines: 1)
    _ = town.enter(1, 1, by_urs)
    is_of_line = each(false, true)
    statuses = simulate(only: [], () => {
      tasks.map_index(2, i => match i {
        0 if is_of_line => town.reopen(1, 1).status()
        0 => town.redate(1, "2026-12-03").status()
        else => town.certify().status()
      })
    })

    ending = (statuses[0], statuses[1], town.corrections().int_at("corrections.size"))
    expect ending == (200, 409, 1) or ending == (409, 201, 0)
  })
}

test "of a late signer and a certificate of failure, whichever comes first stands" with scenarios {
  with_server(() => {
    town = past_deadline(threshold: 1, lines: 1)
    _ = town.enter(1, 1, by_nina)
    _ = town.review(1, 1, not_on_roll)
    _ = town.close()
    wait(day * 11)
    statuses = simulate(only: [], () => {
      tasks.map_index(2, i => if i == 0 {
        town.officer.put("/voters/9", nina.body()).status()
      } else {
        town.certify().status()
      })
    })

    ending = (statuses[0], statuses[1], town.totals())
    expect ending == (200, 201, "0 to 0, failed") or ending == (200, 409, "0 to 1, undecided")
  })
}

test "of a found sheet and a certificate of failure, only one goes through" with scenarios {
  with_server(() => {
    town = past_deadline(threshold: 2, lines: 1)
    _ = town.close()
    statuses = simulate(only: [], () => {
      tasks.map_index(2, i => if i == 0 {
        town.found(2, 1).status()
      } else {
        town.certify().status()
      })
    })

    ending =
      (statuses[0], statuses[1], town.corrections().int_at("corrections.size"), town.totals())
    expect ending == (201, 409, 1, "0 to 2, undecided") or ending == (409, 201, 0, "0 to 1, failed")
  })
}
