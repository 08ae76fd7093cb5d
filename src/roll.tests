import ./samples { anna, date, voter }

test "a voter is of age from their 18th birthday" {
  young = voter("Lea", "Frei", "2009-03-10", "Au 2")
  expect young.ineligibility(date("2027-03-09")) == :under_age
  expect young.ineligibility(date("2027-03-10")) is none
  expect young.ineligibility(date("2028-01-01")) is none
}

test "someone born on 29 February comes of age on 1 March" {
  young = voter("Lea", "Frei", "2008-02-29", "Au 2")
  expect young.ineligibility(date("2026-02-28")) == :under_age
  expect young.ineligibility(date("2026-03-01")) is none
}

test "a period includes its first day, and not the day that it ends" {
  var gone = anna()
  gone.periods = [Period { ..gone.periods[0], until: date("2027-02-01") }]
  expect gone.ineligibility(date("2000-12-31")) == :not_resident
  expect gone.ineligibility(date("2001-01-01")) is none
  expect gone.ineligibility(date("2027-01-31")) is none
  expect gone.ineligibility(date("2027-02-01")) == :not_resident
}

test "a voter moves within the commune, leaves and comes back" {
  left = anna().moved(date("2020-01-01"), "Seeweg 3").moved(date("2024-01-01"), none)
  back = left.moved(date("2026-01-01"), "Au 9")
  expect back.periods.map(period => period.address) == ["Bahnhofstrasse 1", "Seeweg 3", "Au 9"]
  expect back.ineligibility(date("2020-01-01")) is none
  expect back.ineligibility(date("2024-01-01")) == :not_resident
  expect back.ineligibility(date("2026-01-01")) is none

  expect anna().moved(date("2000-01-01"), "Au 9") fails :out_of_order
  expect left.moved(date("2023-12-31"), "Au 9") fails :out_of_order
  expect left.moved(date("2025-01-01"), none) fails :out_of_order
}

test "a move changes nothing about the days before it" (moves: List<(u8, Bool)>, asked: u8) {
  day = date("2027-01-01").plus_days(asked) else panic("that's a date")
  var known = anna()
  for (days, stays) in moves {
    moved_on = date("2027-01-01").plus_days(days) else panic("that's a date")
    next = known.moved(moved_on, if stays { "Au 9" } else { none }) catch _ { continue }
    expected = if day < moved_on { known.ineligibility(day) is none } else { stays }
    expect (next.ineligibility(day) is none) == expected
    known = next
  }
}
