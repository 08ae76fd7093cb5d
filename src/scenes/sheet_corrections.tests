// The officer's corrections of a sheet's length and day, and sheets that are found after closing.
import json
import tasks
import server/scenarios { day, power_loss, start, wait }
import ../main { with_server }
import ./commune {
  SentCorrection, id_of, past_deadline, refusal, sign_up, verdict, with_four_voters,
}
import ./people { Entry, anna, by_anna, by_eva, by_mia, by_urs, smudged }

test "only the officer corrects a sheet, with a note and within registering's limits"
    with scenarios {
  with_server(() => {
    town = with_four_voters(threshold: 2, lines: 2)
    _ = town.enter(1, 1, by_anna)
    before = town.lines().body
    path = "{town.path}/sheets/1/correction"
    for other in [town.carl, town.olga] {
      expect other.post(path, `{"note":"x","lines":3}`).status() == 403
    }

    for bad in [`{"note":" ","lines":3}`, `{"lines":3}`] {
      expect town.officer.post(path, bad).status() == 400
    }

    expect refusal(town.lengthen(9, 3)) == "404 no_such_sheet"
    expect refusal(town.redate(1, "2026-10-31")) == "409 before_opening"
    expect refusal(town.officer.post(path, `{"note":"x","received_on":"2027-03-02","lines":3}`))
      == "409 not_yet_received"
    expect refusal(town.officer.post(path, `{"note":"x","received_on":"2026-12-02","lines":1}`))
      == "409 fewer_lines"
    expect refusal(town.redate(1, "2026-12-01")) == "409 no_change"
    expect refusal(town.officer.post(path, `{"note":"x"}`)) == "409 no_change"
    expect town.lines().body == before
    expect town.corrections().body == `{"corrections":[]}`
  })
}

test "a closed petition's sheet can gain lines, but can't lose any" with scenarios {
  with_server(() => {
    town = with_four_voters(threshold: 2, lines: 1)
    _ = town.enter(1, 1, by_anna)
    _ = town.close()
    expect town.totals() == "1 to 1, failed"

    first = town.dora.get(town.line(1, 1)).body
    reply = town.lengthen(1, 2)
    expect reply.status() == 200
    expect reply.body == `{"number":1,"received_on":"2026-12-01","lines":2,"is_late":false}`
    expect town.dora.get(town.line(1, 1)).body == first
    expect town.olga.get(town.line(1, 2)).body
      == `{"sheet":1,"line":2,"received_on":"2026-12-01","standing":"not_entered","reason":"not_entered"}`
    expect town.totals() == "1 to 2, undecided"
    _ = town.enter(1, 2, by_eva)
    expect town.totals() == "2 to 2, succeeded"

    expect refusal(town.lengthen(1, 1)) == "409 fewer_lines"
    expect refusal(town.lengthen(1, 2)) == "409 no_change"
    for lines in [0, 101] { expect town.lengthen(1, lines).status() == 400 }
    expect refusal(town.register(2, 1, "2026-12-01")) == "409 closed"
    expect refusal(town.withdraw(1)) == "409 closed"
    expect town.corrections().int_at("corrections.size") == 1
  })
}

test "a sheet's correction stays listed once the sheet is withdrawn" with scenarios {
  with_server(() => {
    town = past_deadline(threshold: 1, lines: 1)
    _ = town.lengthen(1, 100)
    listed = town.corrections().body
    expect listed.ends_with(
      `"note":"Miscounted.","sheet":1,"was":{"received_on":"2026-12-01","lines":1},"now":{"received_on":"2026-12-01","lines":100}}]}`
    )

    expect town.withdraw(1).status() == 204
    expect town.totals() == "0 to 0, undecided" and town.corrections().body == listed
  })
}

test "corrections and an entry that come at once all take effect" with scenarios {
  with_server(() => {
    town = with_four_voters(threshold: 1, lines: 1)
    statuses = simulate(only: [], () => {
      tasks.map_index(3, i => match i {
        0 => town.redate(1, "2026-12-03").status()
        1 => town.lengthen(1, 2).status()
        else => town.enter(1, 1, by_urs).status()
      })
    })

    expect statuses == [200, 200, 200] and town.verdict(1, 1) == "appealable: not_resident"
    expect town.olga.get(town.line(1, 2)).text_at("received_on") == "2026-12-03"
    listed = town.corrections()
    expect listed.json_at("corrections.0.now") == listed.json_at("corrections.1.was")
    expect listed.json_at("corrections.1.now") == `{"received_on":"2026-12-03","lines":2}`
  })
}

// ## A new day of receipt

test "a sheet's lines are judged again on its corrected day" with scenarios {
  with_server(() => {
    town = with_four_voters(threshold: 3, lines: 3)
    expect verdict(town.enter(1, 1, by_mia)) == "appealable: under_age"
    expect verdict(town.enter(1, 2, by_urs)) == "counted"
    _ = town.enter(1, 3, Entry { ..by_eva, doubt: "Same hand?" })
    _ = town.review(1, 3, `{"defect":"not_own_hand","note":"Same hand."}`)
    _ = town.olga.post("{town.line(1, 3)}/appeal", `{"note":"It is hers."}`)

    expect town.redate(1, "2026-12-03").body
      == `{"number":1,"received_on":"2026-12-03","lines":3,"is_late":false}`
    for number in 1..=3 {
      expect town.olga.get(town.line(1, number)).text_at("received_on") == "2026-12-03"
      expect town.actions(1, number).ends_with(" sheet_corrected")
    }

    expect town.verdict(1, 1) == "counted"
    expect town.verdict(1, 2) == "appealable: not_resident"
    for number in 1..=2 { expect town.notes(1, number) == ("Stamp misread.", none) }
    expect town.verdict(1, 3) == "under_appeal: not_own_hand"
    expect town.notes(1, 3) == ("Same hand.", "It is hers.")
    expect town.totals() == "1 to 3, undecided"
  })
}

test "a line whose reason a new day leaves alone keeps its note and its time for appeal"
    with scenarios {
  with_server(() => {
    town = with_four_voters(threshold: 3, lines: 6)
    for number in 1..=2 { _ = town.enter(1, number, smudged) }
    _ = town.review(1, 1, `{"voter":1,"note":"It is hers."}`)
    _ = town.review(1, 2, `{"voter":3,"born":"2008-12-02","note":"Too young."}`)
    _ = town.enter(1, 3, by_anna)
    _ = town.enter(1, 4, Entry { ..by_eva, doubt: "Same hand?" })
    _ = town.enter(1, 5, by_urs)
    _ = town.strike(1, 5)
    wait(day * each(3, 11))

    before = town.lines().body
    for received_on in ["2026-11-01", "2026-11-30"] {
      expect town.redate(1, received_on).status() == 200
      expect town.lines().body == before.replace("2026-12-01", received_on)
    }

    expect town.dora.get(town.line(1, 6)).text_at("file.history.2.note") == "Stamp misread."
  })
}

test "a sheet that proves late is excluded, and goes to review if it was in time after all"
    with scenarios {
  with_server(() => {
    town = with_four_voters(threshold: 2, lines: 4)
    for at, written in [by_anna, by_eva, by_urs] { _ = town.enter(1, at + 1, written) }
    _ = town.strike(1, 3)
    _ = town.register(2, 1, "2026-12-02")
    _ = town.enter(2, 1, by_anna)
    expect town.totals() == "2 to 4, succeeded"

    expect town.redate(1, "2027-01-02").json_at("is_late") == "true"
    for number in [1, 2, 4] { expect town.verdict(1, number) == "excluded: received_late" }
    expect town.verdict(1, 3) == "excluded: struck_out" and town.notes(1, 3) == ("forged", none)
    expect town.verdict(2, 1) == "counted" and town.totals() == "1 to 1, undecided"
    expect town.olga.get(town.line(1, 2)).json_at("written") == by_eva.body()
    expect refusal(town.withdraw(1)) == "409 already_entered"
    for number in 1..=4 {
      expect refusal(town.reopen(1, number)) == "409 received_late"
    }

    _ = town.close()
    expect town.totals() == "1 to 1, failed"
    expect town.redate(1, "2026-12-31").json_at("is_late") == "false"
    for number in 1..=2 { town.expect_reopened(number, "sheet_corrected") }
    expect town.verdict(1, 3) == "excluded: struck_out"
    expect town.verdict(1, 4) == "not_entered: not_entered" and town.totals() == "1 to 4, undecided"

    power_loss()
    start([])
    listed = town.corrections()
    expect listed.int_at("corrections.size") == 2
    facts = ["0.was", "0.now", "1.was", "1.now"].map(at => listed.json_at("corrections.{at}"))
    expect facts == ["2026-12-01", "2027-01-02", "2027-01-02", "2026-12-31"].map(
      received_on => json.object().put("received_on", received_on).put("lines", 4).finish()
    )
  })
}

test "duplicates only step in once all of a corrected sheet's lines are judged" with scenarios {
  with_server(() => {
    town = with_four_voters(threshold: 1, lines: 3)
    _ = town.register(2, 1, "2026-12-02")
    for (sheet_number, number) in [(1, 1), (1, 2), (1, 3), (2, 1)] {
      _ = town.enter(sheet_number, number, by_urs)
    }

    (is_late, is_disputed) = (each(false, true), each(false, true))
    _ = town.appeal(1, 3)
    if is_disputed { _ = town.appeal(2, 1) }
    _ = town.redate(1, if is_late { "2027-01-01" } else { "2026-12-03" })
    expect town.actions(1, 2) == "registered entered sheet_corrected"
    expect town.verdict(1, 3)
      == if is_late { "excluded: received_late" } else { "under_appeal: not_resident" }
    expect town.actions(2, 1).ends_with(if is_disputed { "counted_line_lost" } else { "promoted" })
    expect town.notes(2, 1) == (none, none)
  })
}

test "lines that are added with a new day are registered with that day" with scenarios {
  with_server(() => {
    town = past_deadline(threshold: 1, lines: 1)
    sent = SentCorrection { note: "The wrong sheet.", received_on: "2027-01-01", lines: 2 }
    expect town.correct_sheet(1, sent).body
      == `{"number":1,"received_on":"2027-01-01","lines":2,"is_late":true}`
    expect town.actions(1, 1) == "registered sheet_corrected" and town.actions(1, 2) == "registered"
    expect town.olga.get(town.line(1, 2)).body
      == `{"sheet":1,"line":2,"received_on":"2027-01-01","standing":"excluded","reason":"received_late"}`
  })
}

// ## Found sheets

test "the officer registers a sheet that's found after closing, on the record" with scenarios {
  with_server(() => {
    town = with_four_voters(threshold: 2, lines: 1)
    _ = town.enter(1, 1, by_anna)
    expect refusal(town.found(2, 1)) == "409 not_closed"
    _ = town.close()
    expect town.totals() == "1 to 1, failed"
    expect refusal(town.register(2, 1, "2026-12-30")) == "409 closed"
    for other in [town.carl, town.olga] { expect town.acting_as(other).found(2, 1).status() == 403 }

    expect refusal(town.found(1, 1)) == "409 sheet_exists"
    reply = town.found(2, 1)
    expect reply.status() == 201
    expect reply.body == `{"number":2,"received_on":"2026-12-30","lines":1,"is_late":false}`
    expect town.totals() == "1 to 2, undecided"
    expect verdict(town.enter(2, 1, by_eva)) == "counted"
    for _ in 0..2 {
      expect town.totals() == "2 to 2, succeeded"
      expect town.olga.get("{town.path}/totals").json_at("takes_sheets") == "false"
      listed = town.corrections()
      expect listed.int_at("corrections.size") == 1
      expect listed.text_at("corrections.0.by") == id_of("officer")
      expect listed.body.ends_with(
        `"note":"Found in the safe.","sheet":2,"was":{"received_on":"2026-12-30","lines":0},"now":{"received_on":"2026-12-30","lines":1}}]}`
      )

      power_loss()
      start([])
    }

    expect town.certify().status() == 201
    expect refusal(town.found(3, 1)) == "409 certified"
  })
}

test "a found sheet has registering's limits, and is then like any other" with scenarios {
  with_server(() => {
    town = past_deadline(threshold: 1, lines: 1)
    expect refusal(town.found(1, 1, "2026-10-31")) == "409 not_closed"
    _ = town.close()
    expect refusal(town.found(2, 1, "2027-03-02")) == "409 not_yet_received"
    expect refusal(town.found(2, 1, "2026-10-31")) == "409 before_opening"
    for lines in [0, 101] { expect town.found(2, lines).status() == 400 }
    for bad in [
      `{"received_on":"2026-12-30","lines":1}`,
      `{"note":" ","received_on":"2026-12-30","lines":1}`,
    ] {
      expect town.officer.post("{town.path}/sheets/2/found", bad).status() == 400
    }

    expect town.acting_as(sign_up("sven")).found(2, 1).status() == 404
    expect town.corrections().body == `{"corrections":[]}`

    expect town.found(2, 2, "2027-01-01").json_at("is_late") == "true"
    expect town.verdict(2, 2) == "excluded: received_late" and town.notes(2, 2) == (none, none)
    expect refusal(town.withdraw(2)) == "409 closed"
    expect town.redate(2, "2026-12-31").status() == 200 and town.lengthen(2, 3).status() == 200
    expect town.totals() == "0 to 4, undecided"
  })
}

test "a found sheet's confirmed duplicate steps in when the other sheet proves late"
    with scenarios {
  with_server(() => {
    town = past_deadline(threshold: 1, lines: 1)
    town.put_voter(1, anna)
    _ = town.enter(1, 1, by_anna)
    _ = town.close()
    expect town.found(2, 1, "2026-11-20").status() == 201
    _ = town.enter(2, 1, Entry { ..by_anna, given_name: "Ana" })
    reply = town.confirm(2, `{"note":"Read."}`)
    expect reply.json_at("confirmed.0.duplicate_of") == `{"sheet":1,"line":1}`
    expect town.verdict(2, 1) == "appealable: duplicate" and town.notes(2, 1) == ("Read.", none)

    late = SentCorrection { note: "Late.", received_on: "2027-01-02" }
    expect town.correct_sheet(1, late).status() == 200
    expect town.verdict(1, 1) == "excluded: received_late" and town.notes(1, 1) == ("Late.", none)
    expect town.verdict(2, 1) == "counted" and town.notes(2, 1) == (none, none)
    expect town.totals() == "1 to 1, succeeded"
    listed = town.corrections()
    expect listed.int_at("corrections.size") == 2
    expect [0, 1].map(at => listed.int_at("corrections.{at}.sheet")) == [2, 1]
  })
}
