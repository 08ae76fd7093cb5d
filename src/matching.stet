// Finds the voters that a handwritten line may belong to. It only says who someone is, and not
// whether they may vote, so it looks at every name and address that a voter has had.
part matching/index, matching/exact, matching/scoring, matching/clear

import json { Json }
import time { Date }
import server/store
import ./roll { Period, Voter, VoterId }
import ./spelling
import ./validity

pub type Cell = Text where it.size <= 200

// What a clerk read on a line. They leave out whatever is missing or can't be read.
pub data Written {
  surname: Cell = "",
  given_name: Cell = "",
  born: Date? = none,
  address: Cell = "",
}

// The cells that hold text, as they're compared. Every comparison goes by these.
pub data Keys { surname: Text, given_name: Text, address: Text }
pub Keys is Ordered

fn keys(surname: Str, given_name: Str, address: Str) -> Keys {
  Keys {
    surname: spelling.key(surname),
    given_name: spelling.key(given_name),
    address: spelling.address_key(address),
  }
}

fn Written.keys(self) -> Keys { keys(@surname, @given_name, @address) }

fn keys_of(period: Period) -> Keys { keys(period.surname, period.given_name, period.address) }
