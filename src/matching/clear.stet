// Finds a match that stands so far above the others that a clerk can confirm it with its whole
// sheet.
part of matching

const least_clear_score = 80
const least_clear_lead = 10

// Returns the first of `likely_matches`, if it has the line's date of birth, scores high and well
// above the second, and has no twin. One change hasn't the time to score every Müller for each line
// of a sheet, so this skips those who can't come close.
pub fn clear_match(roll: Roll, written: Written, edit crowds: Crowds) -> Match? {
  claim if result is some(found) {
    roll.row(found.id) == found.voter and stands_out(roll, written, found.id)
  }

  claim if result is some(found) { has_no_twin(roll, found.id) }

  born = try written.born
  read_as = written.keys()
  same_birthday = roll
    .all_with_key(it => it.born, born)
    .to_list()
    .map(((id, voter)) => Match { id, score: score(read_as, born, voter), voter })

  prove every id: VoterId {
    if roll.row(id) is some(voter) and voter.born == born {
      any found in same_birthday { found.id == id and found.voter == voter }
    }
  }

  first = try same_birthday.max_by(found => found.score)
  if first.score < least_clear_score { return none }
  too_close = first.score - least_clear_lead + 1
  if same_birthday.any(other => other.id != first.id and other.score >= too_close) { return none }
  if has_twin(first, same_birthday) { return none }
  for clue in read_as.clues() {
    crowd = crowds.by_clue.get_or_insert_by(clue, () => crowd_of(roll, clue))
    if has_rival(roll, crowd, read_as, born, too_close) { return none }
  }

  first
}

// The voter has the line's date of birth and scores at least 80, which is at least 10 more than
// anyone else who was born that day.
pub spec fn stands_out(roll: Roll, written: Written, id: VoterId) -> Bool {
  opaque
  voter = roll.row(id) else return false
  written.born == voter.born
    and if score(written.keys(), written.born, voter) returns points {
      points >= 80 and every other: VoterId {
        if other != id and roll.row(other) is some(rival) and rival.born == voter.born {
          if score(written.keys(), written.born, rival) returns theirs { theirs <= points - 10 }
        }
      }
    }
}

// ## Twins

// Whether another of these voters has had one of the first's surnames or addresses. Then little but
// a given name tells them apart, and people shorten those.
fn has_twin(first: Match, same_birthday: [Match]) -> Bool {
  claim if not result {
    every other in same_birthday {
      other.id == first.id or are_unrelated(first.voter, other.voter)
    }
  }

  known = first.voter.periods.map(period => keys_of(period))
  same_birthday.any(
    other => other.id != first.id and other.voter.periods.any(period => shares_any(period, known))
  )
}

fn shares_any(period: Period, known: [Keys]) -> Bool {
  (surname, address) = (spelling.key(period.surname), spelling.address_key(period.address))
  known.any(it => is_same(it.surname, surname) or is_same(it.address, address))
}

// An empty key is like nothing.
fn is_same(a: Str, b: Str) -> Bool { a == b and a != "" }

// Nobody else who was born on the voter's birthday has ever had one of their surnames or addresses.
pub spec fn has_no_twin(roll: Roll, id: VoterId) -> Bool {
  opaque
  voter = roll.row(id) else return false
  every other: VoterId {
    if other != id and roll.row(other) is some(twin) and twin.born == voter.born {
      are_unrelated(voter, twin)
    }
  }
}

spec fn are_unrelated(one: Voter, other: Voter) -> Bool {
  opaque
  every ours in one.periods {
    every theirs in other.periods {
      if keys_of(ours) returns a {
        if keys_of(theirs) returns b {
          (a.surname != b.surname or a.surname == "")
            and (a.address != b.address or a.address == "")
        }
      }
    }
  }
}

// ## Rivals who were born on another day

// The voters who share a clue, with their dates of birth, under each given name that they've had.
type Crowd = Map<Text, List<(VoterId, Date)>>

// Saves reading a crowd again for each line. It's only good until the roll changes.
pub type Crowds { by_clue: Map<Clue, Crowd> }

pub fn Crowds.new() -> Crowds { Crowds { by_clue: Map() } }

fn crowd_of(roll: Roll, clue: Clue) -> Crowd {
  var crowd: Crowd = Map()
  for id in sharing(roll, clue) {
    voter = roll.get(id) else panic("an index has only the roll's voters")
    for period in voter.periods {
      crowd.get_or_insert(spelling.key(period.given_name), []).push((id, voter.born))
    }
  }

  crowd
}

// Whether one of the crowd who has another date of birth scores at least `least`.
fn has_rival(roll: Roll, crowd: Crowd, read_as: Keys, born: Date, least: Int) -> Bool {
  for known, voters in crowd {
    given_name = spelling.likeness(read_as.given_name, known)
    for (id, birthday) in voters {
      if birthday == born or ceiling(given_name, date_likeness(born, birthday)) < least { continue }
      voter = roll.get(id) else panic("a crowd has only the roll's voters")
      if score(read_as, born, voter) >= least { return true }
    }
  }

  false
}
