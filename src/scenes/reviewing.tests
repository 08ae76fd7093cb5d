// Entering a line, and a second clerk's review of it.
import tasks
import server/scenarios { day, wait }
import ../main { with_server }
import ./commune {
  Commune, commune_with_voters, id_of, past_deadline, refusal, sign_up, verdict, with_four_voters,
}
import ./people { Entry, anna, by_anna, by_eva, by_lea, eva, smudged }

// ## Entering

test "an exact match is decided at once, and anything doubtful goes to review" with scenarios {
  with_server(() => {
    town = commune_with_voters()
    _ = town.register(1, 4)
    expect verdict(town.enter(1, 1, Entry { ..by_anna, doubt: "same hand as line 2" }))
      == "in_review"
    expect verdict(town.enter(1, 2, smudged)) == "in_review"
    expect verdict(town.enter(1, 3, by_anna)) == "counted"
    again = town.enter(1, 4, by_anna)
    expect verdict(again) == "appealable: duplicate" and again.text_at("appeal_by") == "2027-03-11"

    expect town.enter(1, 3, by_lea).text_at("error") == "already_entered"
    expect town.enter(1, 5, by_lea).status() == 404
    expect town.olga.post("{town.line(1, 1)}/entry", by_lea.body()).status() == 403
    expect town.withdraw(1).text_at("error") == "already_entered"
  })
}

test "eligibility is judged on the day that the sheet was received" with scenarios {
  with_server(() => {
    town = commune_with_voters()
    _ = town.move(1, "2027-02-15")
    _ = town.register(1, 2, "2027-02-14")
    _ = town.register(2, 2, "2027-02-15")
    expect verdict(town.enter(1, 1, by_lea)) == "appealable: under_age"
    expect verdict(town.enter(2, 1, by_lea)) == "counted"
    expect verdict(town.enter(2, 2, by_anna)) == "appealable: not_resident"
    expect verdict(town.enter(1, 2, by_anna)) == "counted"

    wait(day * 5)
    _ = town.register(3, 1, "2027-03-06")
    expect town.enter(3, 1, by_lea).text_at("error") == "received_late"
  })
}

test "when two clerks enter the same voter at once, one line counts" with scenarios {
  with_server(() => {
    town = commune_with_voters()
    _ = town.register(1, 2)
    clerks = [town.carl, town.dora]
    verdicts = simulate(only: [], () => {
      tasks.map_index(
        2,
        i => verdict(clerks[i].post("{town.line(1, i + 1)}/entry", by_anna.body())),
      )
    })

    expect verdicts.sorted() == ["appealable: duplicate", "counted"]
  })
}

// ## Reviewing

test "staff see a doubtful line's likely matches, and organizers see nothing from the roll"
    with scenarios {
  with_server(() => {
    town = commune_with_voters()
    _ = town.register(1, 2)
    _ = town.enter(1, 2, smudged)
    queue = town.dora.get("{town.path}/lines?standing=in_review")
    expect queue.int_at("lines.size") == 1 and queue.int_at("lines.0.line") == 2

    detail = town.dora.get(town.line(1, 2))
    expect detail.int_at("file.matches.size") == 1 and detail.int_at("file.matches.0.id") == 1
    expect detail.text_at("file.history.1.by") == id_of("carl")
    expect town.olga.get(town.line(1, 2)).body == queue.json_at("lines.0")

    stranger = sign_up("sven")
    expect stranger.get(town.line(1, 2)).status() == 404
    expect stranger.get("{town.path}/lines").status() == 404
    expect stranger.get("{town.path}/totals").status() == 404
  })
}

test "a line whose name can't be read is matched by its date of birth and address" with scenarios {
  with_server(() => {
    town = commune_with_voters()
    _ = town.register(1, 1)
    expect verdict(town.enter(1, 1, Entry { born: by_anna.born, address: by_anna.address }))
      == "in_review"
    detail = town.dora.get(town.line(1, 1))
    expect detail.int_at("file.matches.size") == 1 and detail.int_at("file.matches.0.id") == 1
    expect town.dora.get("/voters?surname=Mueller&address=Bahnhofstr.+1").int_at("matches.0.id")
      == 1
  })
}

test "a second clerk decides a doubtful line, once" with scenarios {
  with_server(() => {
    town = commune_with_voters()
    _ = town.register(1, 4)
    expect town.review(1, 1, `{"voter":1}`).text_at("error") == "not_in_review"
    for number in 1..=4 { _ = town.enter(1, number, smudged) }
    expect town.carl.post("{town.line(1, 1)}/review", `{"voter":1}`).text_at("error")
      == "same_clerk"
    for other in [town.olga, town.officer] {
      expect other.post("{town.line(1, 1)}/review", `{"voter":1}`).status() == 403
    }

    expect town.review(1, 1, `{"voter":9}`).text_at("error") == "unknown_voter"
    expect town.review(1, 1, `{}`).status() == 400
    expect town.review(1, 1, `{"voter":1,"defect":"blank"}`).status() == 400

    expect verdict(town.review(1, 1, `{"voter":1}`)) == "counted"
    expect verdict(town.review(1, 2, `{"voter":1}`)) == "appealable: duplicate"
    expect verdict(town.review(1, 3, `{"voter":2,"born":"2009-02-15"}`)) == "appealable: under_age"
    expect verdict(town.review(1, 4, `{"defect":"not_signed"}`)) == "appealable: not_signed"
    expect town.review(1, 1, `{"defect":"blank"}`).text_at("error") == "not_in_review"
  })
}

test "a step on a line is refused for its caller, petition, line, body and stage, in that order"
    with scenarios {
  with_server(() => {
    town = past_deadline(threshold: 1, lines: 2)
    town.put_voter(1, anna)
    expect verdict(town.enter(1, 1, by_anna)) == "counted"
    expect refusal(town.review(1, 1, `{"voter":9}`)) == "409 unknown_voter"
    expect refusal(town.uphold(1, 1, 9)) == "409 unknown_voter"
    expect refusal(town.acting_as(town.carl).review(1, 1, `{"voter":1}`)) == "409 not_in_review"
    expect town.review(1, 1, `{}`).status() == 400
    expect town.review(1, 3, `{}`).status() == 404
    expect town.acting_as(town.olga).review(1, 1, `{}`).status() == 403

    expect town.certify().status() == 201
    expect refusal(town.review(1, 3, `{}`)) == "409 certified"
    expect town.acting_as(town.olga).review(1, 1, `{}`).status() == 403
  })
}

// ## The birthday that a review or a ruling relies on

const birthday_differs = "409 birthday_differs"

// Line 1 is Anna's with no date of birth, and line 2 is Eva's with a wrong one.
fn with_unhelpful_birthdays() -> Commune {
  town = with_four_voters(threshold: 2, lines: 2)
  _ = town.enter(1, 1, Entry { ..by_anna, born: none })
  _ = town.enter(1, 2, Entry { ..by_eva, born: "1975-01-02" })
  town
}

test "a review gives the birthday that its clerk checked, unless it's the line's" with scenarios {
  with_server(() => {
    town = with_unhelpful_birthdays()
    expect refusal(town.review(1, 1, `{"voter":1}`)) == birthday_differs
    expect refusal(town.carl.post("{town.line(1, 1)}/review", `{"voter":1}`)) == "409 same_clerk"
    expect refusal(town.review(1, 1, `{"voter":9}`)) == "409 unknown_voter"
    expect town.review(1, 1, `{"defect":"blank","born":"1980-05-17"}`).status() == 400
    expect verdict(town.review(1, 1, `{"voter":1,"born":"1980-05-17"}`)) == "counted"
    expect refusal(town.review(1, 1, `{"voter":1}`)) == "409 not_in_review"

    expect refusal(town.review(1, 2, `{"voter":2}`)) == birthday_differs
    expect verdict(town.review(1, 2, `{"voter":2,"born":"1975-01-01"}`)) == "counted"
    expect town.totals() == "2 to 2, succeeded"
  })
}

test "so does a ruling, whose other refusals come first" with scenarios {
  with_server(() => {
    town = with_unhelpful_birthdays()
    expect refusal(town.uphold(1, 1, 1)) == "409 not_under_appeal"
    for number in 1..=2 {
      _ = town.review(1, number, `{"voter":1,"born":"1980-05-17"}`)
    }

    _ = town.appeal(1, 2)
    for (voter, code) in [
      (9, "unknown_voter"),
      (1, "still_a_duplicate"),
      (3, "voter_not_eligible"),
      (2, "birthday_differs"),
    ] {
      expect refusal(town.uphold(1, 2, voter)) == "409 {code}"
    }

    expect verdict(town.uphold(1, 2, 2, "1975-01-01")) == "counted"
  })
}

test "a review or a ruling doesn't count for a record that was replaced after its sender looked"
    with scenarios {
  with_server(() => {
    town = past_deadline(threshold: 2, lines: 2)
    town.import_voters([(1, anna)])
    _ = town.enter(1, 1, Entry { ..by_anna, given_name: "A." })
    is_appealed = each(false, true)
    if is_appealed {
      _ = town.review(1, 1, `{"defect":"unidentifiable"}`)
      _ = town.appeal(1, 1)
    }

    town.import_voters([(1, eva), (2, anna)])
    (sender, step) = if is_appealed { (town.officer, "uphold") } else { (town.dora, "review") }
    (path, before) = ("{town.line(1, 1)}/{step}", town.dora.get(town.line(1, 1)).body)
    for sent in [`{"voter":1,"note":"Hers."}`, `{"voter":1,"born":"1980-05-17","note":"Hers."}`] {
      expect refusal(sender.post(path, sent)) == birthday_differs
    }

    expect town.dora.get(town.line(1, 1)).body == before
    expect verdict(town.enter(1, 2, by_anna)) == "counted"
    expect town.totals() == "1 to 2, undecided"
    expect sender.post(path, `{"voter":2,"note":"Hers."}`).int_at("duplicate_of.line") == 2
  })
}

test "a review never counts for a record that's replaced at the same time" with scenarios {
  with_server(() => {
    town = past_deadline(threshold: 1, lines: 1)
    town.import_voters([(1, anna)])
    _ = town.enter(1, 1, smudged)
    statuses = simulate(only: [], () => {
      tasks.map_index(2, i => match i {
        0 => town.review(1, 1, `{"voter":1}`).status()
        else => town.officer.put("/voters/1", eva.body()).status()
      })
    })

    expect statuses == [200, 200] or statuses == [409, 200]
    expect town.verdict(1, 1) == "in_review"
  })
}
