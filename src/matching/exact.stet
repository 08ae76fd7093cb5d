// Whether a line fits a record exactly, and whether a record is still the same person's.
part of matching

// All that has to agree for an exact fit: a date of birth, and the other three cells.
pub type Identity = (Date, Keys)

// It's none unless all four cells are filled in.
pub fn Written.identity(self) -> Identity? {
  born = try @born
  read_as = @keys()
  if read_as.surname == "" or read_as.given_name == "" or read_as.address == "" { return none }
  (born, read_as)
}

// What the voter would write in one of their periods.
pub fn identity_in(voter: Voter, period: Period) -> Identity? {
  Period { surname, given_name, address, .. } = period
  Written { surname, given_name, born: voter.born, address }.identity()
}

pub fn identities(voter: Voter) -> List<Identity?> {
  voter.periods.map(period => identity_in(voter, period))
}

// Whether all four cells are filled in, and agree with the voter's record.
pub fn Written.fits_exactly(self, voter: Voter) -> Bool {
  claim result
    == (@identity() is some(read_as)
      and any period in voter.periods { identity_in(voter, period) == read_as })

  identity = @identity() else return false
  @born == voter.born and has_identity(voter, identity)
}

pub fn has_identity(voter: Voter, identity: Identity) -> Bool {
  claim result == validity.goes_by(voter, identity)

  voter.periods.any(period => identity_in(voter, period) == identity)
}

// Returns the voter that the line fits exactly, unless it fits none or several.
pub fn certain_match(roll: Roll, written: Written) -> (VoterId, Voter)? {
  claim if result is some((id, voter)) { roll.row(id) == voter and written.fits_exactly(voter) }

  same_birthday = roll.all_with_key(it => it.born, try written.born).to_list()
  [only] = same_birthday.filter(((_, voter)) => written.fits_exactly(voter)) else return none
  only
}

// A name is a surname with its given name, so this leaves the address out.
pub fn name_in(period: Period) -> Keys {
  Keys {
    surname: spelling.key(period.surname),
    given_name: spelling.key(period.given_name),
    address: "",
  }
}

// Whether the later record has another date of birth, or lacks a name that the earlier one had.
pub fn is_replaced(earlier: Voter, later: Voter) -> Bool {
  claim result == not validity.keeps_birthday_and_names(earlier, later)

  if earlier.born != later.born { return true }
  (had, has) =
    (earlier.periods.map(period => name_in(period)), later.periods.map(period => name_in(period)))
  had.any(name => not has.has(name))
}
