// The voter roll. It keeps each voter's past, since a line is judged on the day that its sheet was
// received, which may be long before it's entered.
import json { Json }
import time { Date }

// The number that the commune's register gives a person.
pub type VoterId = Int where 1 <= it <= 999_999_999_999_999

pub type Label = Text where not it.is_blank(), "can't be blank", it.size <= 200

// A time in which someone was registered in the commune, under one name and at one address. It
// includes `from`, and `until` is the first day on which it no longer applies.
pub data Period {
  from: Date,
  until: Date? = none,
  surname: Label,
  given_name: Label,
  address: Label,
} where (until else from) >= from, "can't end before it begins"

pub type Periods = List<Period>
  where 1 <= it.size <= 100, are_in_order(it), "must be in order, and mustn't overlap"

fn are_in_order(periods: [Period]) -> Bool {
  every i in 1..periods.size { periods[i - 1].until is some(end) and end <= periods[i].from }
}

// Someone who isn't of age yet may be on the roll too, and becomes eligible with no change to it.
pub data Voter { born: Date, periods: Periods }
pub Voter is Json

pub type MoveRefusal = out_of_order | too_many_periods

// Records that the voter lives at `address` from `day` on, or with none, that they've left the
// commune's roll. It can only add to the end of their history.
pub fn Voter.moved(self, day: Date, address: Label?) -> Voter {
  // The days before the move are as they were, and from then on they're resident unless they left.
  claim if succeeds {
    every asked: Date {
      is_resident(result.periods, asked)
        == if asked < day { is_resident(@periods, asked) } else { address is not none }
    }
  }

  // They keep their birthday and their name, and every address that a line may have been signed at.
  claim if succeeds {
    result.born == @born and every at, period in @periods {
      result.periods.get(at) is some(kept) and period == Period { ..kept, until: period.until }
    }
  }

  spec last = @periods[@periods.size - 1]
  claim if succeeds and address is some(new) {
    result.periods.last() == Period { ..last, from: day, until: none, address: new }
  }

  spec is_in_order = if last.until is some(left) {
    left <= day and address is not none
  } else {
    last.from <= day
  }

  claim succeeds == (is_in_order and (address is none or @periods.size < 100))

  var periods: List<Period> = copy @periods
  latest = periods.pop() else panic("a voter has at least one period")
  match latest.until {
    none => if day < latest.from { fail MoveRefusal.out_of_order }
    some(left) => if day < left or address is none { fail MoveRefusal.out_of_order }
  }

  periods.push(Period { ..latest, until: latest.until else day })
  if address is some(new) {
    periods.push(Period { ..latest, from: day, until: none, address: new })
  }

  Voter { born: @born, periods: Periods.of(periods) else fail MoveRefusal.too_many_periods }
}

pub const voting_age = 18

pub type Ineligibility = under_age | not_resident

pub fn Period.includes(self, day: Date) -> Bool {
  @from <= day and not (@until is some(end) and end <= day)
}

// Returns why the voter couldn't vote in the commune on that day, or none if they could.
pub fn Voter.ineligibility(self, day: Date) -> Ineligibility? {
  claim (result is none) == (is_adult(@born, day) and is_resident(@periods, day))
  claim (result == :not_resident) == not is_resident(@periods, day)

  if not @periods.any(period => period.includes(day)) { return :not_resident }
  had_birthday = day.month > @born.month or (day.month == @born.month and day.day >= @born.day)
  age = Int(day.year) - Int(@born.year) - if had_birthday { 0 } else { 1 }
  if age < voting_age { :under_age } else { none }
}

// These two word the rule apart from the code, for claims.
pub spec fn is_adult(born: Date, day: Date) -> Bool { as_digits(day) - as_digits(born) >= 18_00_00 }

pub spec fn is_resident(periods: [Period], day: Date) -> Bool {
  any period in periods {
    as_digits(period.from) <= as_digits(day)
      and if period.until is some(end) { as_digits(day) < as_digits(end) } else { true }
  }
}

// 2027-03-01 is 20270301.
spec fn as_digits(day: Date) -> Int { Int(day.year) * 10_000 + Int(day.month) * 100 + Int(day.day) }
