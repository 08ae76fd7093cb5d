// The routes that take a line from entry to its final decision.
import error
import json { Json }
import time { Date }
import server/http { Request, Response, SignedIn }
import server/verbs { Verbs }
import ./access
import ./line { Note }
import ./line_views
import ./matching { Cell, Written }
import ./sheets
import ./state { database, LineKey }

pub fn add_routes(edit router: http.Router<Text>) {
  router.write("POST /petitions/:id/sheets/:sheet/lines/:line/entry", enter)
}

data SentEntry is Json {
  surname: Cell = "",
  given_name: Cell = "",
  born: Date?,
  address: Cell = "",
  doubt: Note?,
}

fn enter(
  caller: SignedIn<Text>,
  request: Request,
  id: Str,
  sheet: Int,
  line: Int,
  sent: SentEntry,
) -> Response {
  SentEntry { surname, given_name, born, address, doubt } = sent
  written = Written { surname, given_name, born, address }
  key: LineKey = (id, sheet, line)
  database.write(request, caller, (state, tx) => {
    (_, act) = access.to_change(state, tx, id, :enter)
    var found = error.found(state.lines.get(key))
    certain = matching.certain_match(state.voters, written)
      .map(((voter_id, voter)) => sheets.signer(state, id, voter_id, voter))
    found.enter(written, doubt, certain, act) catch refusal {
      fail error.conflict(code: "{refusal}")
    }

    state.lines.put(key, found)
    http.json_of(200, line_views.summary(key, found, act.today))
  })
}
