// Striking a line out, and which duplicate steps in when a counted line is lost.
import server/scenarios { day, wait }
import ../main { with_server }
import ./commune { Commune, commune_with_voters, past_deadline, verdict }
import ./people { Entry, Voter, by_anna, by_hans, by_lea, hans, smudged }

test "when a counted line is struck out, a valid duplicate takes its place" with scenarios {
  with_server(() => {
    town = commune_with_voters()
    _ = town.register(1, 1, "2027-02-14")
    _ = town.register(2, 4, "2027-02-15")
    _ = town.enter(1, 1, by_lea)
    for number in 1..=4 { _ = town.enter(2, number, by_lea) }
    expect town.carl.post("{town.line(2, 1)}/strike", `{"note":"forged"}`).status() == 403
    expect town.strike(1, 1).text_at("error") == "not_valid"

    wait(day * 20)  // A duplicate goes on waiting after its time for appeal.
    expect verdict(town.strike(2, 2)) == "excluded: struck_out"
    expect town.verdict(2, 3) == "excluded: duplicate"
    expect town.strike(2, 1).text_at("note") == "forged"
    expect town.verdict(2, 3) == "counted" and town.verdict(2, 4) == "excluded: duplicate"

    // Neither a struck line nor the one that came before her birthday stands in.
    _ = town.strike(2, 3)
    _ = town.strike(2, 4)
    expect town.olga.get("{town.path}/lines?standing=counted").int_at("lines.size") == 0
  })
}

test "whatever fails, a strike and its duplicate's promotion are saved together" with scenarios {
  with_server(() => {
    town = commune_with_voters()
    _ = town.register(1, 2)
    for number in 1..=2 { _ = town.enter(1, number, by_anna) }
    reply = simulate(() => town.strike(1, 1))
    verdicts = [town.verdict(1, 1), town.verdict(1, 2)]
    if reply.end is :status(200) or verdicts[0] != "counted" {
      expect verdicts == ["excluded: struck_out", "counted"]
    } else {
      expect verdicts == ["counted", "appealable: duplicate"]
    }
  })
}

// ## Duplicates that are under appeal

// Hans is voter 3, and counted by line 1. His son and namesake is voter 4, and counted by line 3.
// Line 2 could be either's, and is under appeal as the father's duplicate.
fn with_disputed_duplicate(lines: Int) -> Commune {
  town = past_deadline(threshold: 2, lines)
  town.import_voters([(3, hans), (4, Voter { ..hans, born: "1985-11-30" })])
  _ = town.enter(1, 1, by_hans)
  _ = town.enter(1, 2, Entry { ..by_hans, born: none })
  _ = town.review(1, 2, `{"voter":3,"born":"1950-02-03"}`)
  expect verdict(town.appeal(1, 2)) == "under_appeal: duplicate"
  _ = town.enter(1, 3, Entry { ..by_hans, born: "1985-11-30" })
  town
}

test "a duplicate that's under appeal may prove to be someone else's" with scenarios {
  with_server(() => {
    town = commune_with_voters()
    _ = town.register(1, 4, "2027-02-20")
    for number in 1..=4 { _ = town.enter(1, number, by_anna) }
    for number in [2, 4] { _ = town.appeal(1, number) }
    _ = town.strike(1, 1)
    expect town.verdict(1, 2) == "under_appeal: duplicate" and town.verdict(1, 3) == "counted"
    expect town.uphold(1, 2, 1).text_at("error") == "still_a_duplicate"
    expect verdict(town.uphold(1, 2, 2, "2009-02-15")) == "counted"

    // If it's the only one left, a second clerk says whose it is.
    _ = town.strike(1, 3)
    expect town.verdict(1, 4) == "in_review"
  })
}

test "a duplicate that's under appeal goes to review, and doesn't step in" with scenarios {
  with_server(() => {
    town = with_disputed_duplicate(lines: 3)
    _ = town.strike(1, 1)
    expect town.totals() == "1 to 2, undecided"
    town.expect_reopened(2, "counted_line_lost")
    if each(false, true) {
      expect verdict(town.review(1, 2, `{"voter":3,"born":"1950-02-03"}`)) == "counted"
    } else {
      expect town.review(1, 2, `{"voter":4,"born":"1985-11-30"}`).int_at("duplicate_of.line") == 3
    }
  })
}

test "a duplicate that nobody disputes steps in, and the disputed one goes on waiting"
    with scenarios {
  with_server(() => {
    town = with_disputed_duplicate(lines: 4)
    _ = town.enter(1, 4, by_hans)
    if each(false, true) {
      _ = town.appeal(1, 4)
      _ = town.dismiss(1, 4)
    }

    _ = town.strike(1, 1)
    disputed = town.olga.get(town.line(1, 2))
    expect town.verdict(1, 4) == "counted" and town.totals() == "2 to 3, succeeded"
    expect verdict(disputed) == "under_appeal: duplicate"
    expect disputed.int_at("duplicate_of.line") == 4
  })
}

test "every disputed duplicate goes to review if the roll takes the counted line away"
    with scenarios {
  with_server(() => {
    town = with_disputed_duplicate(lines: 4)
    _ = town.enter(1, 4, smudged)
    _ = town.review(1, 4, `{"voter":3,"born":"1950-02-03"}`)
    _ = town.appeal(1, 4)
    town.put_voter(3, Voter { ..hans, address: "Au 3" })
    for number in [2, 4] { town.expect_reopened(number, "counted_line_lost") }
    town.expect_reopened(1, "roll_changed")
  })
}

test "a disputed duplicate goes to review if a late move makes the counted line invalid"
    with scenarios {
  with_server(() => {
    town = commune_with_voters()
    _ = town.register(1, 1, "2027-02-10")
    _ = town.register(2, 1, "2027-02-20")
    for number in [2, 1] { _ = town.enter(number, 1, by_anna) }
    _ = town.appeal(1, 1)
    _ = town.move(1, "2027-02-15")
    expect town.verdict(2, 1) == "appealable: not_resident"
    town.expect_reopened(1, "counted_line_lost")
  })
}
