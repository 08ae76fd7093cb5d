// Values that several test files use.
import time { Date }
import ./line { Act, Line }
import ./matching { Written }
import ./petition { Petition }
import ./roll { Period, Voter }

pub fn date(text: Str) -> Date { Date.parse(text) else panic("that isn't a date") }

pub fn voter(given_name: Str, surname: Str, born: Str, address: Str) -> Voter {
  Voter {
    born: date(born),
    periods: [Period { from: date("2001-01-01"), surname, given_name, address }],
  }
}

pub fn anna() -> Voter { voter("Anna", "Müller", "1980-05-17", "Bahnhofstrasse 1") }

pub fn petition() -> Petition {
  Petition {
    title: "Keep the school",
    threshold: 2,
    opens_on: date("2027-02-01"),
    deadline: date("2027-03-05"),
    appeal_days: 10,
    organizers: ["olga"],
  }
}

pub fn act(by: Str, today: Str = "2027-03-01") -> Act {
  appeal_by = date(today).plus_days(10) else panic("that's a date")
  Act { by, at: date(today).start_of_day(), today: date(today), appeal_by }
}

pub fn new_line(received_on: Str = "2027-02-10") -> Line {
  Line(date(received_on), petition().deadline, act("carl"))
}

pub fn doubtful_line() -> Line {
  var line = new_line()
  line.enter(Written { surname: "Miller" }, none, none, act("carl"))
  line
}
