// Finds the voters that a handwritten line may belong to. It only says who someone is, and not
// whether they may vote, so it looks at every name and address that a voter has had.
import json { Json }
import time { Date }
import server/store
import ./roll { Period, Voter, VoterId }
import ./spelling
import ./validity

pub type Cell = Text where it.size <= 200

// What a clerk read on a line. They leave out whatever is missing or can't be read.
pub data Written {
  surname: Cell = "",
  given_name: Cell = "",
  born: Date? = none,
  address: Cell = "",
}

pub data VoterIndexes {
  born: store.Index<Date>,
  name: store.Index<Text>,
  address: store.Index<Text>,
}

pub VoterIndexes is store.Indexes<VoterId, Voter> {
  fn add_keys(edit self, _id: VoterId, voter: Voter) {
    claim every day: Date {
      @born.has(day) == (day == voter.born or (old @born).has(day))
    }

    @born.add(voter.born)
    for period in voter.periods {
      @name.add(spelling.key(period.surname))
      @address.add(spelling.address_key(period.address))
    }
  }
}

pub type Roll = store.Table<VoterId, Voter, store.InMemory, VoterIndexes>

data Keys { surname: Text, given_name: Text, address: Text }

fn keys(surname: Str, given_name: Str, address: Str) -> Keys {
  Keys {
    surname: spelling.key(surname),
    given_name: spelling.key(given_name),
    address: spelling.address_key(address),
  }
}

fn Written.keys(self) -> Keys { keys(@surname, @given_name, @address) }

fn keys_of(period: Period) -> Keys { keys(period.surname, period.given_name, period.address) }

// A date of birth, a surname, a given name and an address, as they're compared.
pub type Identity = (Date, Text, Text, Text)

// It's none unless all four cells are filled in.
pub fn Written.identity(self) -> Identity? {
  born = try @born
  Keys { surname, given_name, address } = @keys()
  if surname == "" or given_name == "" or address == "" { return none }
  (born, surname, given_name, address)
}

// What the voter would write in one of their periods.
pub fn identity_in(voter: Voter, period: Period) -> Identity? {
  Period { surname, given_name, address, .. } = period
  Written { surname, given_name, born: voter.born, address }.identity()
}

pub fn identities(voter: Voter) -> List<Identity?> {
  voter.periods.map(period => identity_in(voter, period))
}

// Whether all four cells are filled in, and agree with the voter's record.
pub fn Written.fits_exactly(self, voter: Voter) -> Bool {
  claim result
    == (@identity() is some(read_as)
      and any period in voter.periods { identity_in(voter, period) == read_as })

  identity = @identity() else return false
  @born == voter.born and has_identity(voter, identity)
}

pub fn has_identity(voter: Voter, identity: Identity) -> Bool {
  claim result == validity.goes_by(voter, identity)

  voter.periods.any(period => identity_in(voter, period) == identity)
}

// A surname with its given name, as they're compared.
pub type Name = (Text, Text)

pub fn name_in(period: Period) -> Name {
  (spelling.key(period.surname), spelling.key(period.given_name))
}

// Whether the later record has another date of birth, or lacks a name that the earlier one had.
pub fn is_replaced(earlier: Voter, later: Voter) -> Bool {
  claim result == not validity.keeps_birthday_and_names(earlier, later)

  if earlier.born != later.born { return true }
  (had, has) =
    (earlier.periods.map(period => name_in(period)), later.periods.map(period => name_in(period)))
  had.any(name => not has.has(name))
}

// Returns the voter that the line fits exactly, unless it fits none or several.
pub fn certain_match(roll: Roll, written: Written) -> (VoterId, Voter)? {
  claim if result is some((id, voter)) { roll.row(id) == voter and written.fits_exactly(voter) }

  same_birthday = roll.all_with_key(it => it.born, try written.born).to_list()
  [only] = same_birthday.filter(((_, voter)) => written.fits_exactly(voter)) else return none
  only
}

pub data Match is Json { id: VoterId, score: Int, voter: Voter }

const most_matches = 10

// What a likely match shares with a line, unless it's the date of birth. The surname may be in the
// wrong column.
type Clue = address(Text) | surname(Text)

fn Keys.clues(self) -> List<Clue> {
  [:address(@address), :surname(@surname), :surname(@given_name)]
}

fn sharing(roll: Roll, clue: Clue) -> List<VoterId> {
  match clue {
    :address(key) => roll.all_with_key(it => it.address, key).keys()
    :surname(key) => roll.all_with_key(it => it.name, key).keys()
  }
}

// Returns the likeliest voters, best first. It considers those who share the line's date of birth
// or one of its clues.
pub fn likely_matches(roll: Roll, written: Written) -> List<Match> {
  read_as = written.keys()
  var ids = Set<VoterId>()
  for clue in read_as.clues() { ids.extend(sharing(roll, clue)) }
  if written.born is some(born) { ids.extend(roll.all_with_key(it => it.born, born).keys()) }

  // A cell that can't be read earns nothing, so it mustn't raise the bar either.
  least_likely_score = max(best_possible_score(read_as, written.born).ceil_div(2), 1)
  var matches = List<Match>()
  for (id, voter) in roll.get_all(ids.keys()) {
    found = score(read_as, written.born, voter)
    if found >= least_likely_score { matches.push(Match { id, score: found, voter }) }
  }

  matches.sort_by(found => (-found.score, found.id))
  matches.truncate(most_matches)
  matches
}

const least_clear_score = 80
const least_clear_lead = 10

// Returns the first of `likely_matches`, if it has the line's date of birth, scores high and well
// above the second, and has no twin. One change hasn't the time to score every Müller for each line
// of a sheet, so this skips those who can't come close.
pub fn clear_match(roll: Roll, written: Written, edit crowds: Crowds) -> Match? {
  claim if result is some(found) {
    roll.row(found.id) == found.voter and stands_out(roll, written, found.id)
  }

  claim if result is some(found) { has_no_twin(roll, found.id) }

  born = try written.born
  read_as = written.keys()
  same_birthday = roll
    .all_with_key(it => it.born, born)
    .to_list()
    .map(((id, voter)) => Match { id, score: score(read_as, born, voter), voter })

  prove every id: VoterId {
    if roll.row(id) is some(voter) and voter.born == born {
      any found in same_birthday { found.id == id and found.voter == voter }
    }
  }

  first = try same_birthday.max_by(found => found.score)
  if first.score < least_clear_score { return none }
  too_close = first.score - least_clear_lead + 1
  if same_birthday.any(other => other.id != first.id and other.score >= too_close) { return none }
  if has_twin(first, same_birthday) { return none }
  for clue in read_as.clues() {
    crowd = crowds.by_clue.get_or_insert_by(clue, () => crowd_of(roll, clue))
    if has_rival(roll, crowd, read_as, born, too_close) { return none }
  }

  first
}

// Whether another of these voters has had one of the first's surnames or addresses. Then little but
// a given name tells them apart, and people shorten those.
fn has_twin(first: Match, same_birthday: [Match]) -> Bool {
  claim if not result {
    every other in same_birthday {
      other.id == first.id or are_unrelated(first.voter, other.voter)
    }
  }

  known = first.voter.periods.map(period => keys_of(period))
  same_birthday.any(
    other => other.id != first.id and other.voter.periods.any(period => shares_any(period, known))
  )
}

fn shares_any(period: Period, known: [Keys]) -> Bool {
  (surname, address) = (spelling.key(period.surname), spelling.address_key(period.address))
  known.any(it => is_same(it.surname, surname) or is_same(it.address, address))
}

// An empty key is like nothing.
fn is_same(a: Str, b: Str) -> Bool { a == b and a != "" }

// The voter has the line's date of birth and scores at least 80, which is at least 10 more than
// anyone else who was born that day.
pub spec fn stands_out(roll: Roll, written: Written, id: VoterId) -> Bool {
  opaque
  voter = roll.row(id) else return false
  written.born == voter.born
    and if score(written.keys(), written.born, voter) returns points {
      points >= 80 and every other: VoterId {
        if other != id and roll.row(other) is some(rival) and rival.born == voter.born {
          if score(written.keys(), written.born, rival) returns theirs { theirs <= points - 10 }
        }
      }
    }
}

// Nobody else who was born on the voter's birthday has ever had one of their surnames or addresses.
pub spec fn has_no_twin(roll: Roll, id: VoterId) -> Bool {
  opaque
  voter = roll.row(id) else return false
  every other: VoterId {
    if other != id and roll.row(other) is some(twin) and twin.born == voter.born {
      are_unrelated(voter, twin)
    }
  }
}

spec fn are_unrelated(one: Voter, other: Voter) -> Bool {
  opaque
  every ours in one.periods {
    every theirs in other.periods {
      if keys_of(ours) returns a {
        if keys_of(theirs) returns b {
          (a.surname != b.surname or a.surname == "")
            and (a.address != b.address or a.address == "")
        }
      }
    }
  }
}

// The voters who share a clue, with their dates of birth, under each given name that they've had.
type Crowd = Map<Text, List<(VoterId, Date)>>

// Saves reading a crowd again for each line. It's only good until the roll changes.
pub type Crowds { by_clue: Map<Clue, Crowd> }

pub fn Crowds.new() -> Crowds { Crowds { by_clue: Map() } }

fn crowd_of(roll: Roll, clue: Clue) -> Crowd {
  var crowd: Crowd = Map()
  for id in sharing(roll, clue) {
    voter = roll.get(id) else panic("an index has only the roll's voters")
    for period in voter.periods {
      crowd.get_or_insert(spelling.key(period.given_name), []).push((id, voter.born))
    }
  }

  crowd
}

// Whether one of the crowd who has another date of birth scores at least `least`.
fn has_rival(roll: Roll, crowd: Crowd, read_as: Keys, born: Date, least: Int) -> Bool {
  for known, voters in crowd {
    given_name = spelling.likeness(read_as.given_name, known)
    for (id, birthday) in voters {
      if birthday == born or ceiling(given_name, date_likeness(born, birthday)) < least { continue }
      voter = roll.get(id) else panic("a crowd has only the roll's voters")
      if score(read_as, born, voter) >= least { return true }
    }
  }

  false
}

// The most that someone can score whose given name and date of birth are this like the line's.
fn ceiling(given_name: Int, birth: Int) -> Int {
  weigh(max((100 + given_name) / 2, when_swapped(100)), birth, 100)
}

// Names count for less if they're in each other's columns.
fn when_swapped(names: Int) -> Int { names * 9 / 10 }

// A score out of 100, in which the name is worth 60, the date of birth 25 and the address 15.
fn weigh(names: Int, birth: Int, address: Int) -> Int {
  (60 * names + 25 * birth + 15 * address) / 100
}

fn best_possible_score(read_as: Keys, born: Date?) -> Int {
  names = names_likeness(read_as.surname, read_as.given_name, read_as)
  weigh(names, if born is none { 0 } else { 100 }, if read_as.address == "" { 0 } else { 100 })
}

fn score(read_as: Keys, born: Date?, voter: Voter) -> Int {
  // So `has_rival` is right to skip someone whose ceiling is too low.
  claim if born is some(day) and result > 0 { may_score(read_as, day, voter, result) }

  birth = if born is some(day) { date_likeness(day, voter.born) } else { 0 }
  var best = 0
  for period in voter.periods {
    known = keys_of(period)
    names = max(
      names_likeness(read_as.surname, read_as.given_name, known),
      when_swapped(names_likeness(read_as.given_name, read_as.surname, known)),
    )

    address = spelling.likeness(read_as.address, known.address)
    best = max(best, weigh(names, birth, address))
  }

  best
}

// One of the voter's given names has a ceiling of at least `points`.
spec fn may_score(read_as: Keys, born: Date, voter: Voter, points: Int) -> Bool {
  any period in voter.periods {
    if spelling.likeness(read_as.given_name, spelling.key(period.given_name)) returns given_name {
      points <= ceiling(given_name, date_likeness(born, voter.born))
    }
  }
}

fn names_likeness(surname: Str, given_name: Str, known: Keys) -> Int {
  (spelling.likeness(surname, known.surname) + spelling.likeness(given_name, known.given_name)) / 2
}

// A date is near another if just one of its parts is misread, or its day and month are swapped.
fn date_likeness(a: Date, b: Date) -> Int {
  if a == b { return 100 }
  same_parts = [a.year == b.year, a.month == b.month, a.day == b.day].count(is_same => is_same)
  is_swapped = a.year == b.year and a.month == b.day and a.day == b.month
  if same_parts == 2 or is_swapped { 60 } else { 0 }
}
