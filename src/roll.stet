// The voter roll. It keeps each voter's past, since a line is judged on the day that its sheet was
// received, which may be long before it's entered.
import json { Json }
import time { Date }

// The number that the commune's register gives a person.
pub type VoterId = Int where 1 <= it <= 999_999_999_999_999

pub type Label = Text where not it.is_blank(), "can't be blank", it.size <= 200

// A time in which someone was registered in the commune, under one name and at one address. It
// includes `from`, and `until` is the first day on which it no longer applies.
pub data Period {
  from: Date,
  until: Date? = none,
  surname: Label,
  given_name: Label,
  address: Label,
} where (until else from) >= from, "can't end before it begins"

pub type Periods = List<Period>
  where 1 <= it.size <= 100, are_in_order(it), "must be in order, and mustn't overlap"

fn are_in_order(periods: [Period]) -> Bool {
  every i in 1..periods.size { periods[i - 1].until is some(end) and end <= periods[i].from }
}

// Someone who isn't of age yet may be on the roll too, and becomes eligible with no change to it.
pub data Voter { born: Date, periods: Periods }
pub Voter is Json
