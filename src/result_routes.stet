// The routes that bring a petition to its result.
import error
import json { Json }
import time { Date }
import server/http { Request, Response, SignedIn }
import server/verbs { Verbs }
import ./access
import ./calendar
import ./line { Standing }
import ./sheets
import ./state { database }
import ./totals { Outcome }

pub fn add_routes(edit router: http.Router<Text>) {
  router.read("GET /petitions/:id/totals", show_totals)
  router.write("POST /petitions/:id/close", close)
}

data Report is Json {
  as_of: Date,
  threshold: Int,
  lower: Int,
  upper: Int,
  takes_sheets: Bool,
  outcome: Outcome,
  lines: Map<Text, Int>,  // How many have each standing.
}

fn show_totals(caller: SignedIn<Text>, request: Request, id: Str) -> Report {
  as_of = calendar.day_of(Clock.now())
  database.read(request, state => {
    petition = access.to_read(state, caller, id).petition
    standings = sheets.standings(state, id, as_of)
    bounds = totals.totals(standings)
    Report {
      as_of,
      threshold: petition.threshold,
      lower: bounds.lower,
      upper: bounds.upper,
      takes_sheets: petition.takes_sheets(),
      outcome: totals.outcome(bounds, petition.threshold, petition.takes_sheets()),
      lines: Map.of(
        Standing.all,
        kind => (Text(kind.name), Int(standings.count(standing => standing == kind))),
      ),
    }
  })
}

fn close(caller: SignedIn<Text>, request: Request, id: Str) -> Response {
  database.write(request, caller, (state, tx) => {
    (petition, act) = access.to_change(state, tx, id, :close)
    closed = petition.closed(act.today) catch refusal { fail error.conflict(code: "{refusal}") }
    state.petitions.put(id, closed)
    http.empty(204)
  })
}
