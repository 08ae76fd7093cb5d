// Appealing a rejection, and the notes that a line shows meanwhile.
import server/scenarios { day, wait }
import ../main { with_server }
import ./commune {
  Terms, commune_with_voters, not_on_roll, notes_in, past_deadline, terms, verdict,
}
import ./people { Entry, anna, by_anna, by_eva, by_lea, eva, smudged }

test "an organizer appeals a rejection once, through its last day, and the officer rules"
    with scenarios {
  with_server(() => {
    town = commune_with_voters()
    _ = town.register(1, 3)
    for number in 1..=3 {
      _ = town.enter(1, number, smudged)
      expect town.appeal(1, number).text_at("error") == "not_appealable"
      _ = town.review(1, number, `{"defect":"unidentifiable"}`)
    }

    expect town.carl.post("{town.line(1, 1)}/appeal", `{"note":"x"}`).status() == 403
    expect town.uphold(1, 1, 1).text_at("error") == "not_under_appeal"
    wait(day * 10)
    for number in 1..=2 {
      expect verdict(town.appeal(1, number)) == "under_appeal: unidentifiable"
    }

    wait(day)
    expect town.appeal(1, 3).text_at("error") == "too_late_to_appeal"

    for other in [town.olga, town.dora] {
      expect other.post("{town.line(1, 1)}/uphold", `{"voter":1,"note":"x"}`).status() == 403
      expect other.post("{town.line(1, 1)}/dismiss", `{"note":"x"}`).status() == 403
    }

    expect town.uphold(1, 1, 2).text_at("error") == "voter_not_eligible"
    expect verdict(town.uphold(1, 1, 1)) == "counted"
    expect verdict(town.dismiss(1, 2)) == "excluded: unidentifiable"
    expect town.appeal(1, 2).text_at("error") == "not_appealable"
  })
}

test "each petition has its own time for appeal, after an entry, a review or a change to the roll"
    with scenarios {
  with_server(() => {
    usual = commune_with_voters()
    for days in [0, 366] {
      expect usual.officer.post("/petitions", Terms { ..terms(2), appeal_days: days }.body())
          .status()
        == 400
    }

    for (days, last_day) in [(1, "2027-03-02"), (3, "2027-03-04"), (365, "2028-02-29")] {
      town = usual.open_petition(Terms { ..terms(2), appeal_days: days })
      _ = town.register(1, 3)
      _ = town.enter(1, 1, by_lea)
      _ = town.enter(1, 2, smudged)
      _ = town.review(1, 2, `{"defect":"blank"}`)
      expect verdict(town.enter(1, 3, by_anna)) == "counted"
      _ = town.move(1, "2027-02-01")
      for number in 1..=3 {
        expect town.olga.get(town.line(1, number)).text_at("appeal_by") == last_day
      }

      town.put_voter(1, anna)
    }
  })
}

test "the time for appeal ends at midnight in Switzerland" with scenarios {
  with_server(() => {
    town = commune_with_voters().open_petition(Terms { ..terms(2), appeal_days: 1 })
    _ = town.register(1, 2)
    for number in 1..=2 { _ = town.enter(1, number, by_lea) }

    wait(day + 13h + 50m)  // It's now about 23:50 there, and 22:50 in UTC.
    expect verdict(town.appeal(1, 1)) == "under_appeal: under_age"
    expect town.totals() == "0 to 2, undecided"
    wait(10m)
    expect town.appeal(1, 2).text_at("error") == "too_late_to_appeal"
    expect town.totals() == "0 to 1, undecided"
  })
}

test "a line shows the office's note, and the organizer's apart while it's under appeal"
    with scenarios {
  with_server(() => {
    town = past_deadline(threshold: 1, lines: 2)
    town.put_voter(1, anna)
    _ = town.enter(1, 1, by_anna)
    _ = town.enter(1, 2, Entry { ..by_eva, doubt: "Same hand?" })
    _ = town.review(1, 2, `{"defect":"not_own_hand","note":"Same hand as line 1."}`)
    var reply = town.olga.post("{town.line(1, 2)}/appeal", `{"note":"The clerk is wrong."}`)
    var expected: (Text?, Text?) = ("Same hand as line 1.", "The clerk is wrong.")
    if each(false, true) {
      reply = town.officer.post("{town.line(1, 2)}/dismiss", `{"note":"It is the same hand."}`)
      expected = ("It is the same hand.", none)
    }

    expect town.certify().status() == 201
    file = town.dora.get(town.line(1, 2))
    for shown in [
      town.olga.get("{town.path}/certificate").json_at("exclusions.0"),
      town.lines().json_at("lines.1"),
      file.body,
      reply.body,
    ] {
      expect notes_in(shown) == expected
    }

    expect file.text_at("file.history.3.note") == "The clerk is wrong."
  })
}

test "the grounds of an appeal are shown for just as long as it's pending" with scenarios {
  with_server(() => {
    town = past_deadline(threshold: 1, lines: 2)
    town.put_voter(1, anna)
    for number in 1..=2 { _ = town.enter(1, number, by_anna) }
    expect notes_in(town.appeal(1, 2).body) == (none, "Please look again.")

    _ = town.move(1, "2026-11-20")
    expect town.verdict(1, 2) == "under_appeal: not_resident"
    expect town.notes(1, 2) == (none, "Please look again.")

    town.put_voter(1, eva)
    expect town.notes(1, 2) == (none, none)
    _ = town.review(1, 2, not_on_roll)
    again = town.olga.post("{town.line(1, 2)}/appeal", `{"note":"She lives here."}`)
    expect notes_in(again.body) == (none, "She lives here.")
  })
}
