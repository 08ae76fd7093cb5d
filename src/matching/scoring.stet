// Scores how like a voter a line is, and ranks the likeliest.
part of matching

pub data Match is Json { id: VoterId, score: Int, voter: Voter }

const most_matches = 10

// Returns the likeliest voters, best first. It considers those who share the line's date of birth
// or one of its clues.
pub fn likely_matches(roll: Roll, written: Written) -> List<Match> {
  read_as = written.keys()
  var ids = Set<VoterId>()
  for clue in read_as.clues() { ids.extend(sharing(roll, clue)) }
  if written.born is some(born) { ids.extend(roll.all_with_key(it => it.born, born).keys()) }

  // A cell that can't be read earns nothing, so it mustn't raise the bar either.
  least_likely_score = max(best_possible_score(read_as, written.born).ceil_div(2), 1)
  var matches = List<Match>()
  for (id, voter) in roll.get_all(ids.keys()) {
    found = score(read_as, written.born, voter)
    if found >= least_likely_score { matches.push(Match { id, score: found, voter }) }
  }

  matches.sort_by(found => (-found.score, found.id))
  matches.truncate(most_matches)
  matches
}

fn score(read_as: Keys, born: Date?, voter: Voter) -> Int {
  // So `has_rival` is right to skip someone whose ceiling is too low.
  claim if born is some(day) and result > 0 { may_score(read_as, day, voter, result) }

  birth = if born is some(day) { date_likeness(day, voter.born) } else { 0 }
  var best = 0
  for period in voter.periods {
    known = keys_of(period)
    names = max(
      names_likeness(read_as.surname, read_as.given_name, known),
      when_swapped(names_likeness(read_as.given_name, read_as.surname, known)),
    )

    address = spelling.likeness(read_as.address, known.address)
    best = max(best, weigh(names, birth, address))
  }

  best
}

fn best_possible_score(read_as: Keys, born: Date?) -> Int {
  names = names_likeness(read_as.surname, read_as.given_name, read_as)
  weigh(names, if born is none { 0 } else { 100 }, if read_as.address == "" { 0 } else { 100 })
}

// A score out of 100, in which the name is worth 60, the date of birth 25 and the address 15.
fn weigh(names: Int, birth: Int, address: Int) -> Int {
  (60 * names + 25 * birth + 15 * address) / 100
}

fn names_likeness(surname: Str, given_name: Str, known: Keys) -> Int {
  (spelling.likeness(surname, known.surname) + spelling.likeness(given_name, known.given_name)) / 2
}

// Names count for less if they're in each other's columns.
fn when_swapped(names: Int) -> Int { names * 9 / 10 }

// A date is near another if just one of its parts is misread, or its day and month are swapped.
fn date_likeness(a: Date, b: Date) -> Int {
  if a == b { return 100 }
  same_parts = [a.year == b.year, a.month == b.month, a.day == b.day].count(is_same => is_same)
  is_swapped = a.year == b.year and a.month == b.day and a.day == b.month
  if same_parts == 2 or is_swapped { 60 } else { 0 }
}

// The most that someone can score whose given name and date of birth are this like the line's.
fn ceiling(given_name: Int, birth: Int) -> Int {
  weigh(max((100 + given_name) / 2, when_swapped(100)), birth, 100)
}

// One of the voter's given names has a ceiling of at least `points`.
spec fn may_score(read_as: Keys, born: Date, voter: Voter, points: Int) -> Bool {
  any period in voter.periods {
    if spelling.likeness(read_as.given_name, spelling.key(period.given_name)) returns given_name {
      points <= ceiling(given_name, date_likeness(born, voter.born))
    }
  }
}
