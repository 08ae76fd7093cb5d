// The officer's reopening of a line, and the record of corrections.
import json
import server/scenarios { day, wait }
import ../main { with_server }
import ./commune {
  decided, id_of, not_on_roll, notes_in, past_deadline, refusal, sign_up, verdict, with_four_voters,
}
import ./people { Entry, by_anna, by_eva, smudged }

test "the officer reopens a line whose voter was wrongly picked" with scenarios {
  with_server(() => {
    town = with_four_voters(threshold: 2, lines: 2)
    _ = town.enter(1, 1, Entry { ..by_anna, given_name: "A." })
    _ = town.review(1, 1, `{"voter":2,"born":"1975-01-01"}`)
    expect verdict(town.enter(1, 2, by_eva)) == "appealable: duplicate"

    reply = town.officer.post("{town.line(1, 1)}/reopen", `{"note":"Wrong voter picked."}`)
    expect reply.status() == 200 and reply.body == town.olga.get(town.line(1, 1)).body
    expect reply.text_at("note") == "Wrong voter picked."
    town.expect_reopened(1, "reopened")
    expect town.verdict(1, 2) == "counted" and town.totals() == "1 to 2, undecided"
    _ = town.review(1, 1, `{"voter":1}`)
    expect town.totals() == "2 to 2, succeeded"

    written = Entry { ..by_anna, given_name: "A." }.body()
    listed = json.object()
        .put("at", town.dora.get(town.line(1, 1)).text_at("file.history.3.at"))
        .put("by", id_of("officer"))
        .put("note", "Wrong voter picked.")
        .put("sheet", 1)
        .put("line", 1)
        .finish()
        .trim_suffix("}")
      + `,"was":{"written":`
      + written
      + `,"standing":"counted"}`
      + `,"now":{"written":`
      + written
      + `,"standing":"in_review","reason":"in_review"}}`
    for reader in [town.olga, town.carl, town.officer] {
      expect reader.get("{town.path}/corrections").body == `{"corrections":[` + listed + "]}"
    }
  })
}

test "a struck line can be reopened, and doesn't get its place back" with scenarios {
  with_server(() => {
    town = with_four_voters(threshold: 1, lines: 2)
    for number in 1..=2 { _ = town.enter(1, number, by_anna) }
    _ = town.strike(1, 1)
    expect verdict(town.reopen(1, 1)) == "in_review" and town.totals() == "1 to 2, succeeded"
    decided = town.review(1, 1, `{"voter":1}`)
    expect verdict(decided) == "appealable: duplicate" and decided.int_at("duplicate_of.line") == 2
  })
}

test "a mistyped entry is corrected after its appeal is lost and the petition is closed"
    with scenarios {
  with_server(() => {
    town = with_four_voters(threshold: 1, lines: 1)
    _ = town.enter(1, 1, Entry { ..by_anna, born: "1980-07-15" })
    _ = town.review(1, 1, not_on_roll)
    _ = town.appeal(1, 1)
    _ = town.dismiss(1, 1)
    _ = town.close()
    expect town.totals() == "0 to 0, failed"

    reply = town.reopen(1, 1, by_anna)
    expect verdict(reply) == "in_review" and reply.json_at("written") == by_anna.body()
    expect town.totals() == "0 to 1, undecided"
    expect refusal(town.reopen(1, 1, by_anna)) == "409 no_change"
    listed = town.corrections()
    expect listed.int_at("corrections.size") == 1
    expect listed.text_at("corrections.0.was.written.born") == "1980-07-15"
    expect listed.text_at("corrections.0.was.standing") == "excluded"
    expect listed.text_at("corrections.0.was.reason") == "not_on_roll"
    expect listed.text_at("corrections.0.now.written.born") == "1980-05-17"

    _ = town.review(1, 1, `{"voter":1}`)
    expect town.certify().text_at("outcome") == "succeeded"
    expect refusal(town.reopen(1, 1)) == "409 certified"
    expect refusal(town.lengthen(1, 2)) == "409 certified"
    expect town.corrections().body == listed.body
  })
}

test "a corrected entry has all four cells replaced, and keeps its clerk and its doubt"
    with scenarios {
  with_server(() => {
    town = with_four_voters(threshold: 1, lines: 1)
    _ = town.enter(1, 1, Entry { ..by_anna, doubt: "Same hand?" })
    expect refusal(town.reopen(1, 1)) == "409 no_change"
    expect town.reopen(1, 1, Entry { doubt: "None." }).status() == 400
    expect town.reopen(1, 1, Entry { surname: "x".repeat(201) }).status() == 400
    expect town.reopen(1, 1, Entry { surname: "Frei" }).json_at("written")
      == `{"surname":"Frei","given_name":"","address":""}`
    town.expect_reopened(1, "reopened")
    file = town.dora.get(town.line(1, 1))
    expect file.text_at("file.history.1.note") == "Same hand?"
    expect file.int_at("file.matches.0.id") == 2
  })
}

test "reopening ends an appeal, and a new rejection can be appealed afresh" with scenarios {
  with_server(() => {
    town = with_four_voters(threshold: 1, lines: 2)
    for number in 1..=2 { _ = town.enter(1, number, by_anna) }
    _ = town.appeal(1, 2)
    if each(false, true) {
      expect notes_in(town.reopen(1, 2).body) == ("Wrong voter picked.", none)
      town.expect_reopened(2, "reopened")
    } else {
      _ = town.reopen(1, 1)
      town.expect_reopened(2, "counted_line_lost")
    }

    wait(day * 12)
    expect town.review(1, 2, not_on_roll).text_at("appeal_by") == "2027-03-23"
    expect verdict(town.appeal(1, 2)) == "under_appeal: not_on_roll"
  })
}

test "only the officer reopens a line, with a note, if it's entered and in time" with scenarios {
  with_server(() => {
    town = with_four_voters(threshold: 2, lines: 2)
    _ = town.enter(1, 1, by_anna)
    _ = town.register(2, 1, "2027-01-01")
    before = town.lines().body
    path = "{town.line(1, 1)}/reopen"
    for other in [town.dora, town.olga] { expect other.post(path, `{"note":"x"}`).status() == 403 }
    for bad in [`{"note":" "}`, `{}`] { expect town.officer.post(path, bad).status() == 400 }
    expect refusal(town.reopen(1, 2, by_eva)) == "409 not_entered"
    expect refusal(town.reopen(2, 1)) == "409 received_late"
    expect town.reopen(1, 3).status() == 404
    expect town.lines().body == before
    expect town.corrections().body == `{"corrections":[]}`
    expect sign_up("sven").get("{town.path}/corrections").status() == 404
  })
}

// ## The record

test "corrections are listed in pages, oldest first" with scenarios {
  with_server(() => {
    town = past_deadline(threshold: 1, lines: 2)
    for number in 1..=2 { _ = town.enter(1, number, smudged) }
    for at in 0..205 { _ = town.reopen(1, 2 - at % 2, Entry { surname: "{at}" }) }

    first = town.corrections()
    rest = town.olga.get("{town.path}/corrections?from={first.text_at("next")}")
    expect first.int_at("corrections.size") == 200 and rest.int_at("corrections.size") == 5
    expect not rest.contains("next")
    for at in 0..205 {
      page = if at < 200 { first } else { rest }
      expect page.text_at("corrections.{at % 200}.now.written.surname") == "{at}"
    }
  })
}

test "whatever fails, a correction is saved whole and with its record" with scenarios {
  with_server(() => {
    town = with_four_voters(threshold: 1, lines: 1)
    _ = town.register(2, 1, "2026-12-02")
    for number in 1..=2 { _ = town.enter(number, 1, by_anna) }
    is_of_line = each(false, true)
    reply =
      simulate(() => if is_of_line { town.reopen(1, 1) } else { town.redate(1, "2027-01-01") })
    verdicts = [town.verdict(1, 1), town.verdict(2, 1)]
    records = town.corrections().int_at("corrections.size")
    if reply.end is :status(200) or records != 0 {
      expect verdicts[0] == if is_of_line { "in_review" } else { "excluded: received_late" }
      expect verdicts[1] == "counted" and records == 1
    } else {
      expect verdicts == ["counted", "appealable: duplicate"]
    }
  })
}
