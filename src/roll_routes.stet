// The routes for the voter roll.
import error
import json { Json }
import time { Date }
import server/http { Request, Response, Staff }
import server/verbs { Verbs }
import ./access { Officer }
import ./roll { Ineligibility, Voter, VoterId }
import ./state { database }

pub fn add_routes(edit router: http.Router<Text>) {
  router.read("GET /voters/:id", show)
  router.read("GET /voters/:id/eligibility", show_eligibility)

  // allow(mass-assignment): the officer is meant to set all of a voter's record.
  router.write("PUT /voters/:id", put)
}

fn show(_: Staff<Text>, id: VoterId) -> Voter { error.found(database.state().voters.get(id)) }

data OnDay is http.Query { on: Date }
data Eligibility is Json { is_eligible: Bool, reason: Ineligibility? }

fn show_eligibility(_: Staff<Text>, id: VoterId, wanted: OnDay) -> Eligibility {
  reason = error.found(database.state().voters.get(id)).ineligibility(wanted.on)
  Eligibility { is_eligible: reason is none, reason }
}

fn put(officer: Officer, request: Request, id: VoterId, voter: Voter) -> Response {
  database.write(request, officer.caller, (state, _) => {
    state.voters.put(id, voter)
    http.json_of(200, voter)
  })
}
