// The route that lists a petition's corrections.
import json { Json }
import server/http { Request, SignedIn }
import server/verbs { Verbs }
import ./access
import ./correction { Correction, LineFacts }
import ./line { Reason, Standing }
import ./line_views
import ./matching { Written }
import ./state { database, State }

pub fn add_routes(edit router: http.Router<Text>) {
  router.read("GET /petitions/:id/corrections", list)
}

pub data CorrectionView {
  at: Moment,
  by: Text,
  note: Text,
  sheet: Int,
  line: Int?,
  was: LineFacts,
  now: LineFacts,
}

fn view(saved: Correction) -> CorrectionView {
  Correction { at, by, note, sheet, change } = saved
  match change {
    :line(line, was, now) => CorrectionView { at, by, note, sheet, line, was, now }
  }
}

data Wanted is http.Query { from: Text = "" }
pub data Corrections is Json { corrections: List<CorrectionView>, next: Text? }

fn list(caller: SignedIn<Text>, request: Request, id: Str, wanted: Wanted) -> Corrections {
  database.read(request, state => list_reply(state, caller, id, wanted.from))
}

pub fn list_reply(state: State, caller: SignedIn<Text>, id: Str, from: Str) -> Corrections {
  // A correction can take nearly as much JSON as a line.
  claim if succeeds { result.corrections.size <= line_views.page_size }

  _ = access.to_read(state, caller, id)
  page =
    state.corrections.all().under(id).page(from, line_views.page_size, (_, saved) => view(saved))
  Corrections { corrections: page.items, next: page.next }
}
