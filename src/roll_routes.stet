// The routes for the voter roll.
import error
import json { Json }
import time { Date }
import server/http { Request, Response, Staff }
import server/verbs { Verbs }
import ./access { Officer }
import ./matching { Cell, Match, Written }
import ./roll { Ineligibility, Label, Periods, Voter, VoterId }
import ./roll_changes
import ./state { database }

pub fn add_routes(edit router: http.Router<Text>) {
  // Only staff can read the roll. `State.rules` sees to who changes it.
  claim before http.Router.adds(_, route, _) { route.writes or route.entry is :staff }

  router.read("GET /voters", search)
  router.read("GET /voters/:id", show)
  router.read("GET /voters/:id/eligibility", show_eligibility)

  // allow(mass-assignment): the officer is meant to set all of a voter's record.
  router.write("PUT /voters/:id", put)
  router.write("POST /voters/:id/moves", record_move)
  router.with(http.Options { max_body: 2_000_000 }, group => group.write("POST /voters", put_many))
}

data Search is http.Query {
  surname: Cell = "",
  given_name: Cell = "",
  born: Date?,
  address: Cell = "",
}

data Matches is Json { matches: List<Match> }

fn search(_: Staff<Text>, request: Request, wanted: Search) -> Matches {
  Search { surname, given_name, born, address } = wanted
  written = Written { surname, given_name, born, address }
  database.read(request, state => Matches {
    matches: matching.likely_matches(state.voters, written),
  })
}

fn show(_: Staff<Text>, id: VoterId) -> Voter { error.found(database.state().voters.get(id)) }

data OnDay is http.Query { on: Date }
data Eligibility is Json { is_eligible: Bool, reason: Ineligibility? }

fn show_eligibility(_: Staff<Text>, id: VoterId, wanted: OnDay) -> Eligibility {
  reason = error.found(database.state().voters.get(id)).ineligibility(wanted.on)
  Eligibility { is_eligible: reason is none, reason }
}

fn put(officer: Officer, request: Request, id: VoterId, voter: Voter) -> Response {
  database.write(request, officer.caller, (state, tx) => {
    roll_changes.save(edit state, tx, Map.of_pairs([(id, voter)]))
    http.json_of(200, voter)
  })
}

data NumberedVoter { id: VoterId, born: Date, periods: Periods }
type Batch = List<NumberedVoter> where it.size <= 1_000
data Import is Json { voters: Batch }

fn put_many(officer: Officer, request: Request, sent: Import) -> Response {
  records = Map.of(sent.voters, it => (it.id, Voter { born: it.born, periods: it.periods }))
  if records.size != sent.voters.size { fail error.new(400, code: "repeated_voter") }
  database.write(request, officer.caller, (state, tx) => {
    roll_changes.save(edit state, tx, records)
    http.empty(204)
  })
}

// `to` has to be sent, so that forgetting it doesn't take someone off the roll.
data Move is Json { on: Date, to: Label?? }

fn record_move(officer: Officer, request: Request, id: VoterId, sent: Move) -> Response {
  address = error.check_field("to", sent.to, "is needed, and is null for someone who leaves")
  database.write(request, officer.caller, (state, tx) => {
    known = error.found(state.voters.get(id))
    voter = known.moved(sent.on, address) catch refusal { fail error.conflict(code: "{refusal}") }
    roll_changes.save(edit state, tx, Map.of_pairs([(id, voter)]))
    http.json_of(200, voter)
  })
}
