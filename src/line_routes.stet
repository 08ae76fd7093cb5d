// The routes that take a line from entry to its final decision.
import error
import format
import json { Json }
import time { Date }
import server/http { Request, Response, SignedIn }
import server/verbs { Verbs }
import ./access
import ./calendar
import ./line { Note, Standing }
import ./line_views { File, Summary }
import ./matching { Cell, Written }
import ./sheets
import ./state { database, LineKey }

pub fn add_routes(edit router: http.Router<Text>) {
  router.read("GET /petitions/:id/lines", list)
  router.read("GET /petitions/:id/sheets/:sheet/lines/:line", show)
  router.write("POST /petitions/:id/sheets/:sheet/lines/:line/entry", enter)
}

data Wanted is http.Query { standing: Standing?, sheet: Int?, from: Text = "" }
data Lines is Json { lines: List<Summary>, next: Text? }

fn list(caller: SignedIn<Text>, request: Request, id: Str, wanted: Wanted) -> Lines {
  today = calendar.day_of(Clock.now())
  database.read(request, state => {
    _ = access.to_read(state, caller, id)
    rows = if wanted.sheet is some(sheet) {
      state.lines.all().under((id, sheet))
    } else {
      state.lines.all().under(id)
    }

    page = rows.page(wanted.from, 200, (key, found) => {
      is_wanted = wanted.standing is none or wanted.standing == found.stage.standing(today)
      if is_wanted { line_views.summary(key, found, today) } else { none }
    })

    Lines { lines: page.items, next: page.next }
  })
}

data Detail is Json { summary: format.Flat<Summary>, file: File? }

fn show(caller: SignedIn<Text>, request: Request, id: Str, sheet: Int, line: Int) -> Detail {
  today = calendar.day_of(Clock.now())
  key: LineKey = (id, sheet, line)
  database.read(request, state => {
    reading = access.to_read(state, caller, id)
    found = error.found(state.lines.get(key))
    Detail {
      summary: format.Flat { value: line_views.summary(key, found, today) },
      file: if reading.sees_roll() { line_views.file(found, state.voters) } else { none },
    }
  })
}

data SentEntry is Json {
  surname: Cell = "",
  given_name: Cell = "",
  born: Date?,
  address: Cell = "",
  doubt: Note?,
}

fn enter(
  caller: SignedIn<Text>,
  request: Request,
  id: Str,
  sheet: Int,
  line: Int,
  sent: SentEntry,
) -> Response {
  SentEntry { surname, given_name, born, address, doubt } = sent
  written = Written { surname, given_name, born, address }
  key: LineKey = (id, sheet, line)
  database.write(request, caller, (state, tx) => {
    (_, act) = access.to_change(state, tx, id, :enter)
    var found = error.found(state.lines.get(key))
    certain = matching.certain_match(state.voters, written)
      .map(((voter_id, voter)) => sheets.signer(state, id, voter_id, voter))
    found.enter(written, doubt, certain, act) catch refusal {
      fail error.conflict(code: "{refusal}")
    }

    state.lines.put(key, found)
    http.json_of(200, line_views.summary(key, found, act.today))
  })
}
