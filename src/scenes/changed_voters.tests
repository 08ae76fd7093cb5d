// What a change to a voter's record does to the lines that are tied to them.
import server/scenarios { day, wait }
import ../main { with_server }
import ./commune { Commune, commune, commune_with_voters, decided, past_deadline, verdict }
import ./people { Entry, Period, Voter, anna, by_anna, by_eva, eva, smudged }

// ## Automatic matches

test "a move that's reported late changes the lines that came after it" with scenarios {
  with_server(() => {
    town = commune_with_voters()
    _ = town.register(1, 2, "2027-02-20")
    _ = town.register(2, 1, "2027-02-10")
    for (sheet_number, number) in [(1, 1), (1, 2), (2, 1)] {
      _ = town.enter(sheet_number, number, by_anna)
    }

    wait(day * 2)
    expect town.move(1, "2027-02-15").status() == 200
    for number in 1..=2 { expect town.verdict(1, number) == "appealable: not_resident" }
    expect town.verdict(2, 1) == "counted"

    // The new rejection has its own time for appeal, which an unrelated change doesn't extend.
    wait(day * 2)
    expect town.move(1, "2027-03-04", "Au 9").status() == 200
    expect town.olga.get(town.line(1, 1)).text_at("appeal_by") == "2027-03-13"

    // It turns out that she never left.
    _ = town.appeal(1, 2)
    town.put_voter(1, anna)
    expect town.verdict(1, 1) == "appealable: duplicate"
    expect town.verdict(1, 2) == "under_appeal: duplicate" and town.verdict(2, 1) == "counted"
  })
}

test "an automatic match goes to review if its voter's record no longer fits" with scenarios {
  with_server(() => {
    town = commune_with_voters()
    _ = town.register(1, 2)
    _ = town.enter(1, 1, by_anna)
    _ = town.enter(1, 2, smudged)
    _ = town.review(1, 2, `{"voter":1}`)
    town.import_voters([(1, Voter { ..anna, address: "Seestrasse 1" })])
    expect town.verdict(1, 1) == "in_review" and town.verdict(1, 2) == "counted"
  })
}

test "an appeal doesn't confirm an automatic match, so one signer can't count as two voters"
    with scenarios {
  with_server(() => {
    // Anna's details were imported under the number of Hans, and with a wrong day of leaving.
    town = commune()
    town.put_voter(1, Voter { ..anna, until: "2020-01-01" })
    _ = town.register(1, 2)
    _ = town.enter(1, 1, by_anna)
    expect verdict(town.appeal(1, 1)) == "under_appeal: not_resident"
    if each(false, true) { _ = town.dismiss(1, 1) }

    town.import_voters([(1, Voter { ..anna, given_name: "Hans" }), (2, anna)])
    expect verdict(town.enter(1, 2, by_anna)) == "counted"
    expect town.totals() == "1 to 2, undecided"
    expect town.verdict(1, 1) == "in_review"
    expect verdict(town.review(1, 1, `{"voter":2}`)) == "appealable: duplicate"
  })
}

// ## Lines for which someone named the voter

// Line 1 of two counts for Anna, who is voter 1, on the second clerk's word.
fn with_anna_named() -> Commune {
  town = past_deadline(threshold: 2, lines: 2)
  town.put_voter(1, anna)
  _ = town.enter(1, 1, Entry { ..by_anna, given_name: "A." })
  expect verdict(town.review(1, 1, `{"voter":1}`)) == "counted"
  town
}

test "a reviewed line doesn't count for whoever takes over its voter's number" with scenarios {
  with_server(() => {
    town = with_anna_named()
    town.put_voter(1, eva)
    town.put_voter(2, anna)
    expect verdict(town.enter(1, 2, by_anna)) == "counted"
    expect town.totals() == "1 to 2, undecided"
    town.expect_reopened(1, "roll_changed")
    decided = town.review(1, 1, `{"voter":2}`)
    expect verdict(decided) == "appealable: duplicate" and decided.int_at("duplicate_of.line") == 2
  })
}

test "an import that swaps two voters' numbers sends each of their lines to review, in one step"
    with scenarios {
  with_server(() => {
    town = past_deadline(threshold: 2, lines: 3)
    town.import_voters([(1, anna), (2, eva)])
    for at, entry in [by_anna, Entry { ..by_eva, given_name: "E." }, by_anna] {
      _ = town.enter(1, at + 1, entry)
    }

    expect verdict(town.review(1, 2, `{"voter":2}`)) == "counted"
    histories = [1, 2, 3].map(number => town.actions(1, number))

    swapped: List<(Int, Voter)> = [(1, eva), (2, anna)]
    town.import_voters(if each(false, true) { swapped.reversed() } else { swapped })
    for at, history in histories {
      expect town.verdict(1, at + 1) == "in_review"
      expect town.actions(1, at + 1) == "{history} roll_changed"
    }

    expect town.totals() == "0 to 3, undecided"
    expect decided(town.confirm(1)) == "; [1,2,3]"
  })
}

test "a reviewed line outlasts a move or an added name, but not its voter's birthday or name"
    with scenarios {
  with_server(() => {
    town = with_anna_named()
    married = Voter { ..anna, surname: "Mueller" }.changed("2026-12-10", "Keller", "Seeweg 3")
    for record in [married, Voter { ..married, address: "Au 1" }] {
      town.put_voter(1, record)
      expect town.verdict(1, 1) == "counted"
    }

    town.put_voter(
      1,
      each(
        Voter { ..married, born: "1980-05-18" },
        Voter { ..married, surname: "Keller" },
        anna,
        Voter { ..married, later: [Period { ..married.later[0], given_name: "Berta" }] },
      ),
    )
    town.expect_reopened(1, "roll_changed")
  })
}

test "a line that was rejected or upheld on a person's word is reopened too" with scenarios {
  with_server(() => {
    town = past_deadline(threshold: 2, lines: 4)
    town.put_voter(1, anna)
    for number in 1..=4 { _ = town.enter(1, number, smudged) }
    _ = town.review(1, 1, `{"defect":"unidentifiable"}`)
    _ = town.appeal(1, 1)
    _ = town.uphold(1, 1, 1)
    for number in 2..=4 { _ = town.review(1, number, `{"voter":1}`) }
    _ = town.appeal(1, 2)
    _ = town.strike(1, 4)
    if each(false, true) { _ = town.move(1, "2026-11-20") }

    town.import_voters([(1, eva)])
    for number in 1..=3 { town.expect_reopened(number, "roll_changed") }
    expect town.verdict(1, 4) == "excluded: struck_out"
  })
}

test "a reviewed line that fits the new record exactly is an automatic match from then on"
    with scenarios {
  with_server(() => {
    town = past_deadline(threshold: 2, lines: 2)
    town.put_voter(1, Voter { ..anna, born: "1981-05-17" })
    for number in 1..=2 {
      _ = town.enter(1, number, by_anna)
      _ = town.review(1, number, `{"voter":1,"born":"1981-05-17","note":"The roll has a slip."}`)
    }

    before = town.lines().body
    wait(day)
    town.put_voter(1, anna)
    expect town.lines().body == before

    // A person's word would outlast another address, and does once it's given again.
    town.put_voter(1, Voter { ..anna, address: "Au 1" })
    for number in 1..=2 { town.expect_reopened(number, "roll_changed") }
    _ = town.review(1, 1, `{"voter":1}`)
    town.put_voter(1, Voter { ..anna, address: "Seeweg 1" })
    expect town.verdict(1, 1) == "counted"
  })
}
