// The routes for the voter roll.
import server/http { Request, Response }
import server/verbs { Verbs }
import ./access { Officer }
import ./roll { Voter, VoterId }
import ./state { database }

pub fn add_routes(edit router: http.Router<Text>) {
  // allow(mass-assignment): the officer is meant to set all of a voter's record.
  router.write("PUT /voters/:id", put)
}

fn put(officer: Officer, request: Request, id: VoterId, voter: Voter) -> Response {
  database.write(request, officer.caller, (state, _) => {
    state.voters.put(id, voter)
    http.json_of(200, voter)
  })
}
