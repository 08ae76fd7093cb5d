import ./samples { anna, date, voter }

test "a voter is of age from their 18th birthday" {
  young = voter("Lea", "Frei", "2009-03-10", "Au 2")
  expect young.ineligibility(date("2027-03-09")) == :under_age
  expect young.ineligibility(date("2027-03-10")) is none
  expect young.ineligibility(date("2028-01-01")) is none
}

test "someone born on 29 February comes of age on 1 March" {
  young = voter("Lea", "Frei", "2008-02-29", "Au 2")
  expect young.ineligibility(date("2026-02-28")) == :under_age
  expect young.ineligibility(date("2026-03-01")) is none
}

test "a period includes its first day, and not the day that it ends" {
  var gone = anna()
  gone.periods = [Period { ..gone.periods[0], until: date("2027-02-01") }]
  expect gone.ineligibility(date("2000-12-31")) == :not_resident
  expect gone.ineligibility(date("2001-01-01")) is none
  expect gone.ineligibility(date("2027-01-31")) is none
  expect gone.ineligibility(date("2027-02-01")) == :not_resident
}
