import ./certificate { Certificate }
import ./samples { act, date, doubtful_line }
import ./totals { Totals }

test "a certificate from before lines had an appeal_note reads as it did" {
  var found = doubtful_line()
  found.review(:defective(:not_own_hand), "Same hand as line 1.", act("dora"))
  found.appeal("The clerk is wrong.", act("olga"))

  // It has only the fields that were saved then.
  day = date("2027-03-01")
  issued = Certificate {
    by: "officer",
    at: day.start_of_day(),
    day,
    has_succeeded: true,
    totals: Totals { lower: 1, upper: 2 },
  }

  var state = State {}
  state.lines.put(("p", 1, 2), found)
  state.certificates.put("p", issued)
  expect json.encode(exclusions(state, "p", [Place { sheet: 1, line: 2 }], day))
    == `[{"sheet":1,"line":2,"received_on":"2027-02-10","written":{"surname":"Miller","given_name":"","address":""},"standing":"under_appeal","reason":"not_own_hand","note":"The clerk is wrong."}]`
}
