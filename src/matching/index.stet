// Indexes the roll, so that a line is only compared with the voters who share something with it.
part of matching

pub data VoterIndexes {
  born: store.Index<Date>,
  name: store.Index<Text>,
  address: store.Index<Text>,
}

pub VoterIndexes is store.Indexes<VoterId, Voter> {
  fn add_keys(edit self, _id: VoterId, voter: Voter) {
    claim every day: Date {
      @born.has(day) == (day == voter.born or (old @born).has(day))
    }

    @born.add(voter.born)
    for period in voter.periods {
      @name.add(spelling.key(period.surname))
      @address.add(spelling.address_key(period.address))
    }
  }
}

pub type Roll = store.Table<VoterId, Voter, store.InMemory, VoterIndexes>

// What a likely match shares with a line, unless it's the date of birth. The surname may be in the
// wrong column.
type Clue = address(Text) | surname(Text)

fn Keys.clues(self) -> List<Clue> {
  [:address(@address), :surname(@surname), :surname(@given_name)]
}

fn sharing(roll: Roll, clue: Clue) -> List<VoterId> {
  match clue {
    :address(key) => roll.all_with_key(it => it.address, key).keys()
    :surname(key) => roll.all_with_key(it => it.name, key).keys()
  }
}
