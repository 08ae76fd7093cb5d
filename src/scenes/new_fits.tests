// Lines that go back to review because a change to the roll makes them fit someone exactly.
import json
import random
import server/scenarios { day, wait }
import ../main { with_server }
import ./commune {
  Commune, SentNaming, decided, not_on_roll, past_deadline, terms, verdict, with_four_voters,
}
import ./people { Entry, Voter, batch, by_eva, by_nina, daniela, eva, manuela, nina, signed_by }

// ## Lines that were not on the roll

test "a line that wasn't on the roll goes to review when its signer is added" with scenarios {
  with_server(() => {
    town = past_deadline(threshold: 1, lines: 1)
    _ = town.enter(1, 1, by_nina)
    _ = town.review(1, 1, not_on_roll)
    _ = town.appeal(1, 1)
    _ = town.dismiss(1, 1)
    _ = town.close()
    expect town.totals() == "0 to 0, failed"

    town.put_voter(9, nina)
    town.expect_reopened(1, "roll_changed")
    expect town.totals() == "0 to 1, undecided" and town.certify().status() == 409
    _ = town.review(1, 1, `{"voter":9}`)
    expect town.totals() == "1 to 1, succeeded"
  })
}

test "a line is reopened only if it was not on the roll, and has just come to fit exactly"
    with scenarios {
  with_server(() => {
    town = past_deadline(threshold: 1, lines: 3)
    for at, written in [by_nina, by_nina, Entry { ..by_nina, given_name: "N." }] {
      _ = town.enter(1, at + 1, written)
      _ = town.review(1, at + 1, if at == 1 { `{"defect":"not_own_hand"}` } else { not_on_roll })
    }

    town.import_voters([(9, nina)])
    town.expect_reopened(1, "roll_changed")
    expect town.verdict(1, 2) == "appealable: not_own_hand"
    expect town.verdict(1, 3) == "appealable: not_on_roll"
    expect verdict(town.review(1, 1, not_on_roll)) == "appealable: not_on_roll"

    before = town.lines().body
    expect town.move(9, "2026-12-10", "Au 10").status() == 200
    expect town.lines().body == before
  })
}

test "a late signer reopens a line by its corrected entry, and not its first" with scenarios {
  with_server(() => {
    town = past_deadline(threshold: 1, lines: 1)
    _ = town.enter(1, 1, by_eva)
    _ = town.review(1, 1, not_on_roll)
    _ = town.reopen(1, 1, by_nina)
    _ = town.review(1, 1, not_on_roll)
    town.put_voter(2, eva)
    expect town.verdict(1, 1) == "appealable: not_on_roll"
    town.put_voter(9, nina)
    town.expect_reopened(1, "roll_changed")
  })
}

// ## Another voter's lines

// Only Daniela is on the roll, as voter 5. These people's lines are confirmed as hers, and there's
// room for one more.
fn taken_for_daniela(signers: [Voter]) -> Commune {
  town = past_deadline(threshold: 2, lines: signers.size + 1)
  town.import_voters([(5, daniela)])
  for at, signer in signers { _ = town.enter(1, at + 1, signed_by(signer)) }
  expect town.confirm(1).int_at("confirmed.size") == signers.size
  town
}

test "a line that was taken for a twin's goes to review when its signer is added" with scenarios {
  with_server(() => {
    town = taken_for_daniela([manuela])
    town.import_voters([(6, manuela)])
    expect verdict(town.enter(1, 2, signed_by(manuela))) == "counted"
    expect town.totals() == "1 to 2, undecided"
    town.expect_reopened(1, "roll_changed")
    expect decided(town.confirm(1)) == "; [1]"
    expect town.review(1, 1, `{"voter":6}`).int_at("duplicate_of.line") == 2
  })
}

test "only a new exact fit reopens another voter's lines, and duplicates then step in"
    with scenarios {
  with_server(() => {
    town = taken_for_daniela([manuela, manuela])
    expect verdict(town.enter(1, 3, signed_by(daniela))) == "appealable: duplicate"
    expect town.close().status() == 204
    var before = town.lines().body
    town.import_voters([(6, Voter { ..manuela, given_name: "Manuela Maria" })])
    expect town.lines().body == before

    town.import_voters([(6, manuela)])
    for number in 1..=2 {
      expect town.actions(1, number) == "registered entered reviewed roll_changed"
      town.expect_reopened(number, "roll_changed")
    }

    expect town.verdict(1, 3) == "counted" and town.totals() == "1 to 3, undecided"
    expect town.review(1, 1, `{"voter":5}`).int_at("duplicate_of.line") == 3
    before = town.lines().body
    expect town.move(6, "2026-12-10", "Au 8").status() == 200
    expect town.lines().body == before
  })
}

test "a line that fits its own voter exactly stays, unless the same import ends that"
    with scenarios {
  with_server(() => {
    town = past_deadline(threshold: 1, lines: 1)
    town.import_voters([(5, daniela)])
    _ = town.enter(1, 1, Entry { ..signed_by(daniela), doubt: "Same hand?" })
    _ = town.review(1, 1, `{"voter":5}`)
    town.import_voters([(6, daniela)])
    expect town.verdict(1, 1) == "counted"

    records: List<(Int, Voter)> = [(7, daniela), (5, Voter { ..daniela, address: "Au 8" })]
    town.import_voters(if each(false, true) { records.reversed() } else { records })
    town.expect_reopened(1, "roll_changed")
  })
}

// ## By each route that changes the roll

// Makes Nina voter 9, at an address that isn't the one that she writes. Returns a second petition
// with one line, for the test to certify.
fn Commune.prepare_for_nina(self, threshold: Int) -> Commune {
  @put_voter(9, Voter { ..nina, address: "Au 1" })
  other = @open_petition(terms(threshold))
  _ = other.register(1, 1)
  other
}

type AppealSoFar = open | pending | lapsed | dismissed

// `numbers` are lines of sheet 1 that have just been rejected.
fn Commune.take_appeals_to(self, so_far: AppealSoFar, numbers: [Int]) {
  for number in numbers {
    if so_far is :pending | :dismissed { expect @appeal(1, number).status() == 200 }
    if so_far is :dismissed { expect @dismiss(1, number).status() == 200 }
  }

  if so_far is :lapsed { wait(day * 11) }
}

type RollRoute = put | batch | move

// Gives voter 9 the address that Nina writes.
fn Commune.make_nina_fit(self, route: RollRoute) {
  match route {
    :put => @put_voter(9, nina)
    :batch => @import_voters([(8, nina), (9, nina)])
    :move => expect @move(9, "2026-11-20", nina.address).status() == 200
  }
}

test "any route reopens a line that comes to fit, whatever its appeal, unless it's certified"
    with scenarios {
  with_server(() => {
    town = past_deadline(threshold: 1, lines: 1)
    done = town.prepare_for_nina(2)
    for petition in [town, done] {
      _ = petition.enter(1, 1, Entry { ..by_nina, surname: "NEU." })
      _ = petition.review(1, 1, not_on_roll)
    }

    town.take_appeals_to(each(AppealSoFar.all), [1])
    wait(day * 5)
    _ = done.close()
    expect done.certify().status() == 201
    issued = done.olga.get("{done.path}/certificate").body

    town.make_nina_fit(each(RollRoute.all))
    town.expect_reopened(1, "roll_changed")
    expect done.olga.get("{done.path}/certificate").body == issued
  })
}

test "any route reopens another voter's line, whatever its appeal, unless it's certified"
    with scenarios {
  with_server(() => {
    town = with_four_voters(threshold: 1, lines: 4)
    done = town.prepare_for_nina(1)
    _ = town.move(2, "2026-11-20")

    // These are counted, a duplicate, not resident and under age.
    namings = [(1, "1980-05-17"), (1, "1980-05-17"), (2, "1975-01-01"), (3, "2008-12-02")]
    for (petition, lines) in [(town, 4), (done, 1)] {
      for at, (voter, born) in namings[..lines] {
        _ = petition.enter(1, at + 1, by_nina)
        expect petition.review(1, at + 1, json.encode(SentNaming { voter, born })).status() == 200
      }
    }

    expect done.certify().status() == 201
    frozen = done.dora.get(done.line(1, 1)).body
    town.take_appeals_to(each(AppealSoFar.all), [2, 3, 4])
    town.make_nina_fit(each(RollRoute.all))
    for number in 1..=4 { town.expect_reopened(number, "roll_changed") }
    expect done.dora.get(done.line(1, 1)).body == frozen
  })
}

// ## By an import of several voters

// One of three sisters who were born on the same day, as a line or the roll may have her.
fn draw_sister(edit rng: random.Rng) -> Voter {
  Voter {
    ..daniela,
    given_name: ["Daniela", "Manuela", "Gabriela"][rng.below(3)],
    address: ["Au 7", "Au 8"][rng.below(2)],
  }
}

// Imports some of voters 1 to 5, in any order, and some as having left. Returns the roll.
fn Commune.import_sisters(self, edit rng: random.Rng, earlier: Map<Int, Voter>) -> Map<Int, Voter> {
  var ids: List<Int> = [1, 2, 3, 4, 5], later = copy earlier, records = List<(Int, Voter)>()
  rng.shuffle(edit ids)
  for id in ids[..1 + rng.below(4)] {
    var sister = draw_sister(edit rng)
    if earlier.get(id) is some(known) and rng.below(4) > 0 { sister.given_name = known.given_name }
    has_left = rng.below(4) == 0
    records.push((id, if has_left { Voter { ..sister, until: "2020-01-01" } } else { sister }))
    later[id] = sister
  }

  @import_voters(records)
  later
}

test "an import reopens just the lines that the rules say, before any duplicate steps in" (
  seed: u64,
) with scenarios {
  set_time_limit(120s)
  with_server(() => {
    var rng = random.new(seed)
    town = past_deadline(threshold: 2, lines: 8)
    var sisters = town.import_sisters(edit rng, Map())
    signers = List.filled_by(8, _ => draw_sister(edit rng))
    for at, signer in signers {
      _ = town.enter(1, at + 1, Entry { ..signed_by(signer), doubt: "Which sister?" })
    }

    for _ in 0..3 {
      // Each line is named afresh, so that none is an automatic match.
      voters = signers.map(_ => sisters.keys()[rng.below(sisters.size)])
      for at, voter in voters {
        _ = town.reopen(1, at + 1)
        expect town.review(1, at + 1, json.encode(SentNaming { voter })).status() == 200
      }

      for number in 1..=8 {
        if rng.below(2) == 0 { _ = town.appeal(1, number) }
      }

      histories = List.filled_by(8, at => town.actions(1, at + 1))
      later = town.import_sisters(edit rng, sisters)
      for at, voter in voters {
        has_new_fit = later.any((id, sister) => sister == signers[at] and sisters.get(id) != sister)
        is_replaced = later.get(voter)?.given_name != sisters.get(voter)?.given_name
        actions = town.actions(1, at + 1)
        is_reopened = town.verdict(1, at + 1) == "in_review" and actions.ends_with("roll_changed")
        expect is_reopened == ((has_new_fit or is_replaced) and later.get(voter) != signers[at])
        if is_reopened { expect actions == "{histories[at]} roll_changed" }
      }

      sisters = later
    }
  })
}
