// Confirming all of a sheet's clear lines at once.
import tasks
import server/scenarios { power_loss, start }
import ../main { with_server }
import ./commune {
  Commune, decided, id_of, new_clerk, past_deadline, read_through, refusal, sign_up, verdict,
}
import ./people {
  Entry, Voter, anna, anna_verena, batch, by_anna, by_eva, by_mia, by_ruth, daniela, eva, manuela,
  mia, ruth, signed_by,
}

// Carl has entered these on sheet 1, which has room for `more`. Anna's line now scores only 80.
fn with_eight_voters(entries: [Entry], more: Int = 0) -> Commune {
  town = past_deadline(threshold: 2, lines: entries.size + more)
  tim = Voter { surname: "Roth", given_name: "Tim", born: "1995-06-07", address: "Au 9" }
  town.import_voters([
    (1, anna_verena),
    (2, ruth),
    (3, mia),
    (4, eva),
    (5, daniela),
    (6, manuela),
    (7, tim),
    (8, Voter { ..tim, born: "1965-06-07" }),
  ])
  for at, written in entries { expect town.enter(1, at + 1, written).status() == 200 }
  town
}

fn Commune.scores(self, number: Int) -> List<Int> {
  file = @dora.get(@line(1, number))
  List.filled_by(file.int_at("file.matches.size"), at => file.int_at("file.matches.{at}.score"))
}

test "a clerk confirms a sheet's clear lines in one request" with scenarios {
  with_server(() => {
    town = with_eight_voters([by_anna, by_ruth, by_eva], more: 1)
    expect town.scores(1) == [80] and town.scores(2) == [82]
    expect town.totals() == "1 to 4, undecided"

    reply = town.confirm(1, read_through)
    expect decided(reply) == "1 counted, 2 counted; []"
    listed = town.lines()
    for at in 0..2 {
      expect reply.text_at("confirmed.{at}.note") == "Read through."
      expect reply.json_at("confirmed.{at}") == listed.json_at("lines.{at}")
    }

    expect town.totals() == "3 to 4, succeeded"
    file = town.dora.get(town.line(1, 1))
    expect town.actions(1, 1) == "registered entered reviewed"
    expect file.text_at("file.history.2.by") == id_of("dora")
    expect file.int_at("file.history.2.voter") == 1

    expect town.confirm(1, read_through).body == `{"confirmed":[],"in_review":[]}`
    power_loss()
    start([])
    expect town.lines().body == listed.body
  })
}

test "a confirmed line is judged like any reviewed line, even once the petition is closed"
    with scenarios {
  with_server(() => {
    town = with_eight_voters([by_anna, by_anna, Entry { ..by_mia, address: none }])

    _ = town.register(2, 1, "2026-12-01")
    _ = town.enter(2, 1, by_ruth)
    expect town.close().status() == 204
    reply = town.confirm(1)
    expect decided(reply) == "1 counted, 2 appealable, 3 appealable; []"
    expect reply.json_at("confirmed.1.duplicate_of") == `{"sheet":1,"line":1}`
    expect reply.text_at("confirmed.1.appeal_by") == "2027-03-11"
    expect reply.text_at("confirmed.2.reason") == "under_age"
    expect town.verdict(2, 1) == "in_review" and town.totals() == "1 to 4, undecided"

    expect town.strike(1, 1).status() == 200 and town.verdict(1, 2) == "counted"
    expect town.reopen(1, 1).status() == 200
    expect decided(town.confirm(1)) == "; [1]"
  })
}

test "confirming leaves the lines that the clerk entered for another clerk" with scenarios {
  with_server(() => {
    town = with_eight_voters([by_anna], more: 1)
    expect verdict(town.dora.post("{town.line(1, 2)}/entry", by_ruth.body())) == "in_review"
    expect decided(town.confirm(1)) == "1 counted; [2]"
    expect decided(town.carl.post("{town.path}/sheets/1/confirm", `{}`)) == "2 counted; []"
  })
}

test "only a clerk confirms a sheet, if it exists and the petition isn't certified" with scenarios {
  with_server(() => {
    town = with_eight_voters([by_anna, by_ruth])
    path = "{town.path}/sheets/1/confirm"
    for other in [town.officer, town.olga] { expect other.post(path, `{}`).status() == 403 }
    expect sign_up("sven").post(path, `{}`).status() == 404
    expect town.confirm(1, `{"note":" "}`).status() == 400
    for number in [0, 9] { expect refusal(town.confirm(number)) == "404 no_such_sheet" }
    expect town.officer.put("/clerks/{id_of("olga")}", "").status() == 204
    expect town.olga.post(path, `{}`).status() == 403
    expect town.verdict(1, 1) == "in_review" and town.verdict(1, 2) == "in_review"

    expect decided(town.confirm(1)) == "1 counted, 2 counted; []"
    expect town.certify().status() == 201
    for number in [1, 9] { expect refusal(town.confirm(number)) == "409 certified" }
  })
}

// ## Which lines are clear

test "a line isn't clear with a low score, another birthday, a close second or a doubt"
    with scenarios {
  with_server(() => {
    town = with_eight_voters([
      Entry { ..by_eva, given_name: "E." },
      Entry { ..by_eva, born: "1975-01-02" },
      Entry { ..signed_by(daniela), address: none },
      Entry { surname: "Roth", given_name: "Tim", born: "1995-06-07" },
      Entry { ..by_ruth, doubt: "same hand" },
      Entry {},
    ])

    expect [1, 2, 3, 4, 5, 6].map(number => town.scores(number))
      == [[79], [90], [85, 76], [85, 75], [82], []]
    files = [1, 2, 3, 5, 6].map(number => town.dora.get(town.line(1, number)).body)
    expect decided(town.confirm(1)) == "4 counted; [1,2,3,5,6]"
    expect town.dora.get(town.line(1, 4)).int_at("file.voter") == 7
    expect town.notes(1, 4) == (none, none)
    expect town.totals() == "1 to 6, undecided"
    expect [1, 2, 3, 5, 6].map(number => town.dora.get(town.line(1, number)).body) == files
  })
}

test "a line that was reopened, or has come back to review, isn't clear" with scenarios {
  with_server(() => {
    town = with_eight_voters([by_anna, by_ruth])
    expect town.reopen(1, 2, Entry { ..by_ruth, surname: "Meier-Kellar" }).status() == 200
    expect town.scores(2) == [97] and town.redate(1, "2026-12-02").status() == 200
    expect decided(town.confirm(1)) == "1 counted; [2]"

    for born in ["1980-05-18", "1980-05-17"] {
      town.import_voters([(1, Voter { ..anna_verena, born })])
      expect town.verdict(1, 1) == "in_review"
    }

    expect decided(town.confirm(1)) == "; [1,2]"
  })
}

test "a line isn't clear if its sheet was late after it was entered" with scenarios {
  with_server(() => {
    town = with_eight_voters([by_anna], more: 1)
    expect town.redate(1, "2027-01-02").status() == 200
    expect decided(town.confirm(1)) == "; []"
    expect town.redate(1, "2026-12-01").status() == 200
    expect decided(town.confirm(1)) == "; [1]"

    _ = town.enter(1, 2, by_ruth)
    expect decided(town.confirm(1)) == "2 counted; [1]"
  })
}

test "a line isn't confirmed for the twin of someone who left out a given name" with scenarios {
  with_server(() => {
    town = past_deadline(threshold: 2, lines: 2)
    town.import_voters([(1, anna_verena), (2, Voter { ..anna, given_name: "Anja" })])
    expect verdict(town.enter(1, 1, Entry { ..by_anna, given_name: "Anna Verena" })) == "counted"
    _ = town.enter(1, 2, by_anna)
    expect town.scores(2) == [92, 80]

    expect decided(town.confirm(1)) == "; [2]" and town.totals() == "1 to 2, undecided"
    expect town.review(1, 2, `{"voter":1}`).int_at("duplicate_of.line") == 1
  })
}

test "a line isn't clear if its match shares a birthday and a surname or an address"
    with scenarios {
  with_server(() => {
    town = past_deadline(threshold: 2, lines: 1)
    unrelated = Voter { surname: "Keller", given_name: "Urs", born: anna.born, address: "Seeweg 3" }
    (other, is_clear) = each(
      (Voter { ..unrelated, surname: "Mueller" }, false),
      (
        Voter { ..unrelated, address: "Bahnhofstr. 1" }.changed("2010-01-01", "Keller", "Seeweg 3"),
        false,
      ),
      (unrelated, true),
      (Voter { ..anna, given_name: "Urs", born: "1980-05-18" }, true),
    )

    town.import_voters([(1, anna_verena), (2, other)])
    _ = town.enter(1, 1, by_anna)
    expect decided(town.confirm(1)) == if is_clear { "1 counted; []" } else { "; [1]" }
    if is_clear {
      expect town.dora.get(town.line(1, 1)).int_at("file.voter") == 1
    }
  })
}

test "a confirmed line stays so when its voter's twin is added" with scenarios {
  with_server(() => {
    town = with_eight_voters([by_anna])
    expect decided(town.confirm(1)) == "1 counted; []"
    town.import_voters([(9, Voter { ..anna, given_name: "Anja" })])
    expect town.verdict(1, 1) == "counted"
  })
}

// ## Faults and races

test "whatever fails, a confirmation is saved whole or not at all" with scenarios {
  with_server(() => {
    town = with_eight_voters([by_anna, by_ruth, by_anna])
    reply = simulate(() => town.confirm(1))
    verdicts = [1, 2, 3].map(number => town.verdict(1, number))
    if reply.end is :status(200) or verdicts[0] != "in_review" {
      expect verdicts == ["counted", "counted", "appealable: duplicate"]
    } else {
      expect verdicts == ["in_review", "in_review", "in_review"]
    }
  })
}

test "of two confirmations and a review that come at once, just one decides each line"
    with scenarios {
  with_server(() => {
    town = with_eight_voters([by_anna, by_ruth])
    clerks = [town.dora, new_clerk(town.officer, "emil")]
    counts = simulate(only: [], () => {
      tasks.map_index(3, i => match i {
        2 => if town.review(1, 2, `{"voter":2}`).status() == 200 { 1 } else { 0 }
        else => clerks[i].post("{town.path}/sheets/1/confirm", `{}`).int_at("confirmed.size")
      })
    })

    expect counts.sum() == 2 and town.totals() == "2 to 2, succeeded"
    for number in 1..=2 {
      expect town.actions(1, number) == "registered entered reviewed"
    }
  })
}

test "a confirmation never outlasts a new birthday that comes at the same time" with scenarios {
  with_server(() => {
    town = with_eight_voters([by_anna, by_ruth])
    statuses = simulate(only: [], () => {
      tasks.map_index(2, i => match i {
        0 => town.confirm(1).status()
        else => town.officer.post("/voters", batch([
          (1, Voter { ..anna_verena, born: "1980-05-18" }),
        ])).status()
      })
    })

    expect statuses == [200, 204]
    expect town.verdict(1, 1) == "in_review" and town.verdict(1, 2) == "counted"
  })
}
