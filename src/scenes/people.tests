// The voters in the scenes, and what they write on a line.
import json { Json }

// A record on the roll. Its first period runs from `from`, or without that from the date of birth.
pub data Voter {
  surname: Text,
  given_name: Text,
  born: Text,
  address: Text,
  from: Text? = none,
  until: Text? = none,
  later: List<Period> = [],
}

pub data Period { from: Text, until: Text? = none, surname: Text, given_name: Text, address: Text }

pub const anna = Voter {
  surname: "Müller",
  given_name: "Anna",
  born: "1980-05-17",
  address: "Bahnhofstrasse 1",
}

// A line on which she writes only "Anna" scores just 80.
pub const anna_verena = Voter { ..anna, given_name: "Anna Verena" }

pub const eva = Voter { surname: "Frei", given_name: "Eva", born: "1975-01-01", address: "Au 2" }
pub const hans = Voter { surname: "Meier", given_name: "Hans", born: "1950-02-03", address: "Au 2" }
pub const nina = Voter { surname: "Neu", given_name: "Nina", born: "1990-01-01", address: "Au 9" }

// Lea comes of age on 2027-02-15, and Mia on 2026-12-02.
pub const lea = Voter { surname: "Frei", given_name: "Lea", born: "2009-02-15", address: "Au 2" }
pub const mia = Voter { surname: "Jung", given_name: "Mia", born: "2008-12-02", address: "Au 5" }

pub const ruth = Voter {
  surname: "Meier-Keller",
  given_name: "Ruth",
  born: "1951-02-03",
  address: "Seeweg 3a",
}

pub const urs = Voter {
  surname: "Huber",
  given_name: "Urs",
  born: "1970-01-01",
  address: "Au 1",
  until: "2026-12-03",
}

// These two are twins.
pub const daniela = Voter {
  surname: "Rossi",
  given_name: "Daniela",
  born: "1990-03-04",
  address: "Au 7",
}

pub const manuela = Voter { ..daniela, given_name: "Manuela" }

// Ends the first period on that day, and begins a second with this surname and address.
pub fn Voter.changed(self, on: Str, surname: Str, address: Str) -> Voter {
  Voter {
    ..self,
    until: on,
    later: [Period { from: on, surname, given_name: @given_name, address }],
  }
}

data SentVoter is Json { id: Int?, born: Text, periods: List<Period> }
data SentImport is Json { voters: List<SentVoter> }

fn Voter.sent(self, id: Int?) -> SentVoter {
  Voter { surname, given_name, born, address, from, until, later } = self
  first = Period { from: from else born, until, surname, given_name, address }
  SentVoter { id, born, periods: [first] + later }
}

// The body that puts this record on the roll, which is also how it's shown.
pub fn Voter.body(self) -> Text { json.encode(@sent(none)) }

// The body of an import.
pub fn batch(voters: [(Int, Voter)]) -> Text {
  json.encode(SentImport { voters: voters.map(((id, voter)) => voter.sent(id)) })
}

// What a clerk sends for a line.
pub data Entry is Json {
  surname: Text? = none,
  given_name: Text? = none,
  born: Text? = none,
  address: Text? = none,
  doubt: Text? = none,
}

pub fn Entry.body(self) -> Text { json.encode(self) }

// A line that fits the voter exactly.
pub fn signed_by(voter: Voter) -> Entry {
  Voter { surname, given_name, born, address, .. } = voter
  Entry { surname, given_name, born, address }
}

// Anna spells two cells her own way, and still fits exactly.
pub const by_anna = Entry { ..signed_by(anna), surname: "Mueller", address: "Bahnhofstr. 1" }

pub const by_eva = signed_by(eva)
pub const by_hans = signed_by(hans)
pub const by_lea = signed_by(lea)
pub const by_mia = signed_by(mia)
pub const by_nina = signed_by(nina)
pub const by_urs = signed_by(urs)

// Ruth leaves out half of her surname, and scores 82.
pub const by_ruth = Entry { ..signed_by(ruth), surname: "Meier" }

// Anna is a likely match for this, but not a clear one.
pub const smudged = Entry { surname: "Miller", given_name: "A.", born: anna.born }
