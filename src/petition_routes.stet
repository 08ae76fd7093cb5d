// The routes that open a petition and show it.
import error
import json { Json }
import time { Date }
import server/http { Created, Reply, Request, Response, SignedIn }
import server/verbs { Verbs }
import ./access { Officer }
import ./petition { AppealDays, Organizers, Petition, Phase, Threshold }
import ./roll { Label }
import ./state { database, State }

pub fn add_routes(edit router: http.Router<Text>) {
  router.write("POST /petitions", create)
  router.read("GET /petitions", list)
  router.read("GET /petitions/:id", show)
}

data Terms {
  title: Label,
  threshold: Threshold,
  opens_on: Date,
  deadline: Date,
  appeal_days: AppealDays = 10,
  organizers: Organizers,
} where opens_on <= deadline, "can't have its deadline before it opens"

Terms is Json

pub data PetitionView is Json {
  id: Text,
  title: Text,
  threshold: Int,
  opens_on: Date,
  deadline: Date,
  appeal_days: Int,
  organizers: List<Text>,
  phase: Phase,
  is_certified: Bool,
}

fn view(state: State, id: Str, petition: Petition) -> PetitionView {
  Petition { title, threshold, opens_on, deadline, appeal_days, organizers, phase } = petition
  PetitionView {
    id,
    title,
    threshold,
    opens_on,
    deadline,
    appeal_days,
    organizers,
    phase,
    is_certified: state.certificates.has(id),
  }
}

fn create(officer: Officer, request: Request, terms: Terms) -> Response {
  Terms { title, threshold, opens_on, deadline, appeal_days, organizers } = terms
  petition = Petition { title, threshold, opens_on, deadline, appeal_days, organizers }
  database.write(request, officer.caller, (state, tx) => {
    if not organizers.all(member => access.may_organize(tx, member)) {
      fail error.new(
        400,
        "Each organizer needs an account, and can't be an officer.",
        code: "bad_organizer",
      )
    }

    id = tx.new_id()
    state.petitions.insert(id, petition)
    Created(view(state, id, petition)).respond()
  })
}

data Wanted is http.Query { from: Text = "" }
pub data Petitions is Json { petitions: List<PetitionView>, next: Text? }

fn list(caller: SignedIn<Text>, request: Request, wanted: Wanted) -> Petitions {
  database.read(request, state => list_reply(state, caller, wanted.from))
}

pub fn list_reply(state: State, caller: SignedIn<Text>, from: Str) -> Petitions {
  // Only staff are shown a petition that they don't organize.
  claim every item in result.petitions {
    state.petitions.row(item.id) is some(terms)
      and (caller.role is 1 | 2 or terms.organizers.has(caller.id))
  }

  page = state.petitions.all().page(from, 100, (id, petition) => {
    if access.capacity(petition, caller.id, caller.role) is not none {
      view(state, id, petition)
    } else {
      none
    }
  })

  Petitions { petitions: page.items, next: page.next }
}

fn show(caller: SignedIn<Text>, id: Str) -> PetitionView {
  petition_reply(database.state(), caller, id)
}

pub fn petition_reply(state: State, caller: SignedIn<Text>, id: Str) -> PetitionView {
  view(state, id, access.to_read(state, caller, id).petition)
}
