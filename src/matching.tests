import random
import ./samples { anna, date, voter }

fn village() -> Roll {
  var roll: Roll = store.Table()
  roll.put(1, anna().moved(date("2020-01-01"), "Seeweg 3").moved(date("2022-01-01"), "Seeweg 3"))
  roll.put(2, voter("Hans", "Meier", "1950-02-03", "Au 2"))
  roll.put(3, voter("Hans", "Meier", "1985-11-30", "Au 2"))
  roll
}

fn line(given_name: Str, surname: Str, born: Str, address: Str) -> Written {
  Written { surname, given_name, born: Date.parse(born), address }
}

fn certain(written: Written) -> VoterId? { certain_match(village(), written).map(((id, _)) => id) }

fn likely(written: Written) -> List<VoterId> {
  likely_matches(village(), written).map(found => found.id)
}

test "a match is certain whatever its case, umlauts and punctuation, and at an earlier address" {
  expect certain(line("ANNA", "Mueller", "1980-05-17", "Seeweg 3")) == 1
  expect certain(line("Anna", "Müller", "1980-05-17", "Bahnhofstr. 1")) == 1
  expect certain(line("Hans", "Meier", "1985-11-30", "Au 2")) == 3
}

test "any other slip leaves a match likely, and not certain" {
  for written in [
    line("Anna", "Muller", "1980-05-17", "Seeweg 3"),
    line("A.", "Müller", "1980-05-17", "Seeweg 3"),
    line("Müller", "Anna", "", ""),
    line("Anna", "Müller", "1980-05-11", "Seeweg 3"),
    line("Anna", "Müller", "1980-05-17", "Seeweg 8"),
    line("Ana", "Miller", "1980-05-17", ""),
    line("Ana", "Miller", "", "Seeweg 3"),
  ] {
    expect certain(written) is none and likely(written) == [1]
  }
}

test "namesakes are ranked by their dates of birth" {
  expect likely(line("Hans", "Meyer", "1985-11-30", "Au 2")) == [3, 2]
  expect likely(line("Hans", "Meier", "1950-03-02", "Au 2")) == [2, 3]
  expect likely(line("Hans", "Meier", "", "Au 2")) == [2, 3]
}

test "a line that fits two voters isn't certain" {
  var roll = village()
  roll.put(4, anna())
  expect certain_match(roll, line("Anna", "Müller", "1980-05-17", "Bahnhofstrasse 1")) is none
}

test "a stranger and a blank line match nobody" {
  expect likely(line("Xaver", "Zbinden", "1980-05-17", "Dorfplatz 7")).is_empty()
  expect likely(line("", "Zbinden", "", "Seeweg 3")).is_empty()
  expect likely(Written {}).is_empty() and certain(Written {}) is none
  expect not line("", "", "1980-05-17", "").fits_exactly(voter("?", "?", "1980-05-17", "?"))

  var roll = village()
  roll.put(4, voter("?", "?", "1980-05-17", "?"))
  expect likely_matches(roll, Written {}).is_empty()
}

test "a voter is a best match for whichever of their own cells can be read" {
  roll = village()
  id = each(1, 2, 3)
  known = roll.get(id) else panic("they're in the village")
  period = known.periods[each(0..known.periods.size)]
  written = Written {
    surname: each(Text(""), period.surname),
    given_name: each(Text(""), period.given_name),
    born: if each(false, true) { known.born } else { none },
    address: each(Text(""), period.address),
  }

  // A given name alone isn't searched for.
  is_searchable = written.surname != "" or written.born is not none or written.address != ""
  matches = likely_matches(roll, written)
  expect matches.any(found => found.id == id and found.score == matches[0].score) == is_searchable
}

fn roll_of(voters: [Voter]) -> Roll {
  var roll: Roll = store.Table()
  for at, known in voters { roll.put(at + 1, known) }
  roll
}

fn scores(roll: Roll, written: Written) -> List<Int> {
  likely_matches(roll, written).map(found => found.score)
}

fn clear(roll: Roll, written: Written) -> VoterId? {
  var crowds = Crowds()
  clear_match(roll, written, edit crowds)?.id
}

test "a clear match has the line's date of birth, and scores at least 80" {
  roll = roll_of([
    voter("Anna Verena", "Müller", "1980-05-17", "Bahnhofstrasse 1"),
    voter("Eva", "Frei", "1975-01-01", "Au 2"),
  ])

  shortened = line("Anna", "Müller", "1980-05-17", "Bahnhofstrasse 1")
  expect scores(roll, shortened) == [80] and clear(roll, shortened) == 1
  initial = line("E.", "Frei", "1975-01-01", "Au 2")
  expect scores(roll, initial) == [79] and clear(roll, initial) is none
  misdated = line("Eva", "Frei", "1975-01-02", "Au 2")
  expect scores(roll, misdated) == [90] and clear(roll, misdated) is none
  expect clear(roll, line("Eva", "Frei", "", "Au 2")) is none and clear(roll, Written {}) is none
}

test "a clear match leads the second by at least 10" {
  roll = roll_of([
    voter("Daniela", "Rossi", "1990-03-04", "Au 7"),
    voter("Manuela", "Rossi", "1990-03-04", "Au 7"),
    voter("Tim", "Roth", "1995-06-07", "Au 9"),
    voter("Tim", "Roth", "1965-06-07", "Au 9"),
  ])

  twin = line("Daniela", "Rossi", "1990-03-04", "")
  expect scores(roll, twin) == [85, 76] and clear(roll, twin) is none
  son = line("Tim", "Roth", "1995-06-07", "")
  expect scores(roll, son) == [85, 75] and clear(roll, son) == 3
  expect clear(roll_of([anna(), anna()]), line("Anna", "Müller", "1980-05-17", "")) is none

  // These two aren't twins, so only the lead keeps the line from being clear.
  near = roll_of([anna(), voter("Anna", "Müllers", "1980-05-17", "Au 2")])
  unsure = line("Anna", "Müller", "1980-05-17", "")
  expect scores(near, unsure) == [85, 80] and clear(near, unsure) is none
}

test "a namesake with quite another birthday can keep a match from being clear" {
  roll = roll_of([
    voter("Anna Verena", "Müller", "1980-05-17", "Bahnhofstrasse 1"),
    voter("Anna", "Müller", "1951-02-03", "Bahnhofstrasse 24"),
  ])

  written = line("Anna", "Müller", "1980-05-17", "Bahnhofstrasse 1")
  expect scores(roll, written) == [80, 73] and clear(roll, written) is none
}

test "an earlier surname makes a twin, but an address with no letters or digits doesn't" {
  written = line("Anna", "Müller", "1980-05-17", "")
  urs = voter("Urs", "Keller", "1980-05-17", "?")
  unmarried = voter("Anna", "Müller", "1980-05-17", "?")
  expect clear(roll_of([unmarried, urs]), written) == 1

  maiden = roll.Period {
    ..urs.periods[0],
    from: date("1980-05-17"),
    until: date("2001-01-01"),
    given_name: "Anna",
  }

  married = Voter { ..unmarried, periods: [maiden, unmarried.periods[0]] }
  expect clear(roll_of([married]), written) == 1
  expect clear(roll_of([married, urs]), written) is none
}

// The rule as it's written, on the list that staff see.
fn plainly_clear(roll: Roll, written: Written) -> Match? {
  matches = likely_matches(roll, written)
  first = try matches.first()
  leads = matches[1..].all(other => other.score <= first.score - 10)
  if first.voter.born != written.born or first.score < 80 or not leads { return none }
  others = roll.all().to_list().filter(((id, _)) => id != first.id)
  if others.any(((_, other)) => are_twins(first.voter, other)) { none } else { first }
}

fn are_twins(a: Voter, b: Voter) -> Bool {
  a.born == b.born and a.periods.any(ours => b.periods.any(theirs => {
    (left, right) = (keys_of(ours), keys_of(theirs))
    spelling.likeness(left.surname, right.surname) == 100
      or spelling.likeness(left.address, right.address) == 100
  }))
}

// These are so alike that many scores are near a limit. Peter and Martin go in either column.
const surnames = ["Müller", "Mueller", "Muller", "Müller-Frei", "Peter", "Martin", "?"]
const given_names = ["Anna", "Anna Verena", "Annemarie", "Annamarie", "Peter", "Martin", "Martina"]
const birthdays = ["1980-05-07", "1980-07-05", "1980-05-17", "1951-05-07", "1951-02-03"]
const addresses = ["Bahnhofstrasse 1", "Bahnhofstr. 1", "Bahnhofstrasse 24", "Au 2", "?"]

fn draw(edit rng: random.Rng, choices: [Str]) -> Text { choices[rng.below(choices.size)] }

fn draw_voter(edit rng: random.Rng) -> Voter {
  periods = List.filled_by(1 + rng.below(2), at => roll.Period {
    from: date("{2001 + at}-01-01"),
    until: date("{2002 + at}-01-01"),
    surname: draw(edit rng, surnames),
    given_name: draw(edit rng, given_names),
    address: draw(edit rng, addresses),
  })

  Voter { born: date(draw(edit rng, birthdays)), periods }
}

fn draw_line(edit rng: random.Rng) -> Written {
  (given_name, surname) = (draw(edit rng, given_names), draw(edit rng, surnames))
  (born, address) = (draw(edit rng, birthdays), draw(edit rng, addresses))
  if rng.below(5) == 0 {
    line(surname, given_name, born, address)
  } else {
    line(given_name, surname, born, address)
  }
}

// Returns how many of the sheet's lines were clear.
fn compare_on_a_sheet(seed: u64) -> Int {
  var rng = random.new(seed), crowds = Crowds(), found = 0
  var voters = List<Voter>()
  for _ in 0..rng.below(30) {
    // On a large roll nearly everyone would have a twin, so half of the rolls have none.
    drawn = draw_voter(edit rng)
    if seed % 2 == 0 or not voters.any(other => are_twins(drawn, other)) { voters.push(drawn) }
  }

  roll = roll_of(voters)
  for _ in 0..100 {
    written = draw_line(edit rng)
    expected = plainly_clear(roll, written)
    expect clear_match(roll, written, edit crowds) == expected
    if expected is not none { found += 1 }
  }

  found
}

test "skipping those who can't come close changes no answer" {
  var found = 0
  for seed in 0..300 { found += compare_on_a_sheet(u64(seed)) }
  expect found > 1_000
}

test "nor does it on generated rolls" (seed: u64) { _ = compare_on_a_sheet(seed) }

test "whatever a twin writes for a given name, their line is never clear" (seed: u64) {
  var rng = random.new(seed)
  (surname, address) = (draw(edit rng, surnames[..6]), draw(edit rng, addresses[..4]))
  born = draw(edit rng, birthdays)
  signer = voter(draw(edit rng, given_names), surname, born, address)
  twin = voter(draw(edit rng, given_names), surname, born, draw(edit rng, addresses))
  for given_name in given_names {
    expect clear(roll_of([signer, twin]), line(given_name, surname, born, address)) is none
  }
}
