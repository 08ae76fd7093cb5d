// The route that lists a petition's corrections.
import json { Json }
import time { Date }
import server/http { Request, SignedIn }
import server/verbs { Verbs }
import ./access
import ./correction { Correction, LineFacts, SheetFacts }
import ./line { Reason, Standing }
import ./line_views
import ./matching { Written }
import ./state { database, State }

pub fn add_routes(edit router: http.Router<Text>) {
  router.read("GET /petitions/:id/corrections", list)
}

pub data CorrectionView {
  at: Moment,
  by: Text,
  note: Text,
  sheet: Int,
  line: Int?,
  was: Facts,
  now: Facts,
}

// A line's has only the first three, and a sheet's only the last two.
pub data Facts {
  written: Written? = none,
  standing: Standing? = none,
  reason: Reason? = none,
  received_on: Date? = none,
  lines: Int? = none,
}

fn of_line(facts: LineFacts) -> Facts {
  Facts { written: facts.written, standing: facts.standing, reason: facts.reason }
}

fn of_sheet(facts: SheetFacts) -> Facts {
  Facts { received_on: facts.received_on, lines: facts.lines }
}

fn view(saved: Correction) -> CorrectionView {
  Correction { at, by, note, sheet, change } = saved
  (line, was, now): (Int?, Facts, Facts) = match change {
    :line(number, earlier, later) => (number, of_line(earlier), of_line(later))
    :sheet(earlier, later) => (none, of_sheet(earlier), of_sheet(later))
  }

  CorrectionView { at, by, note, sheet, line, was, now }
}

data Wanted is http.Query { from: Text = "" }
pub data Corrections is Json { corrections: List<CorrectionView>, next: Text? }

fn list(caller: SignedIn<Text>, request: Request, id: Str, wanted: Wanted) -> Corrections {
  database.read(request, state => list_reply(state, caller, id, wanted.from))
}

pub fn list_reply(state: State, caller: SignedIn<Text>, id: Str, from: Str) -> Corrections {
  // A correction can take nearly as much JSON as a line.
  claim if succeeds { result.corrections.size <= line_views.page_size }

  _ = access.to_read(state, caller, id)
  page =
    state.corrections.all().under(id).page(from, line_views.page_size, (_, saved) => view(saved))
  Corrections { corrections: page.items, next: page.next }
}
