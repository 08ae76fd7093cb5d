// The routes that take a line from entry to its final decision.
import error
import format
import json { Json }
import time { Date }
import server/http { Request, Response, SignedIn }
import server/saved_state { Tx }
import server/verbs { Verbs }
import ./access { Task }
import ./calendar
import ./correcting
import ./line { Act, Defect, Finding, Line, Note, Refusal, Signer, Standing }
import ./line_views { File, Summary }
import ./matching { Cell, Written }
import ./roll { VoterId }
import ./sheets
import ./state { database, LineKey, State }

pub fn add_routes(edit router: http.Router<Text>) {
  router.read("GET /petitions/:id/lines", list)
  router.read("GET /petitions/:id/sheets/:sheet/lines/:line", show)
  router.write("POST /petitions/:id/sheets/:sheet/lines/:line/entry", enter)
  router.write("POST /petitions/:id/sheets/:sheet/lines/:line/review", review)
  router.write("POST /petitions/:id/sheets/:sheet/lines/:line/strike", strike)
  router.write("POST /petitions/:id/sheets/:sheet/lines/:line/appeal", appeal)
  router.write("POST /petitions/:id/sheets/:sheet/lines/:line/dismiss", dismiss)
  router.write("POST /petitions/:id/sheets/:sheet/lines/:line/uphold", uphold)
  router.write("POST /petitions/:id/sheets/:sheet/lines/:line/reopen", reopen)
}

pub data Wanted is http.Query { standing: Standing?, sheet: Int?, from: Text = "" }
pub data Lines is Json { lines: List<Summary>, next: Text? }

fn list(caller: SignedIn<Text>, request: Request, id: Str, wanted: Wanted) -> Lines {
  today = calendar.day_of(Clock.now())
  database.read(request, state => list_reply(state, caller, id, wanted, today))
}

pub fn list_reply(
  state: State,
  caller: SignedIn<Text>,
  id: Str,
  wanted: Wanted,
  today: Date,
) -> Lines {
  claim if succeeds { result.lines.size <= line_views.page_size }

  _ = access.to_read(state, caller, id)
  day = state.day_for(id, today)
  rows = if wanted.sheet is some(sheet) {
    state.lines.all().under((id, sheet))
  } else {
    state.lines.all().under(id)
  }

  page = rows.page(wanted.from, line_views.page_size, (key, found) => {
    is_wanted = wanted.standing is none or wanted.standing == found.stage.standing(day)
    if is_wanted { line_views.summary(state, key, found, day) } else { none }
  })

  Lines { lines: page.items, next: page.next }
}

pub data Detail is Json { summary: format.Flat<Summary>, file: File? }

fn show(caller: SignedIn<Text>, request: Request, id: Str, sheet: Int, line: Int) -> Detail {
  today = calendar.day_of(Clock.now())
  database.read(request, state => line_reply(state, caller, (id, sheet, line), today))
}

pub fn line_reply(state: State, caller: SignedIn<Text>, key: LineKey, today: Date) -> Detail {
  reading = access.to_read(state, caller, key.0)
  found = error.found(state.lines.get(key))
  Detail {
    summary: format.Flat {
      value: line_views.summary(state, key, found, state.day_for(key.0, today)),
    },
    file: if reading.sees_roll() { line_views.file(found, state.voters) } else { none },
  }
}

data SentEntry is Json {
  surname: Cell = "",
  given_name: Cell = "",
  born: Date?,
  address: Cell = "",
  doubt: Note?,
}

fn enter(
  caller: SignedIn<Text>,
  request: Request,
  id: Str,
  sheet: Int,
  line: Int,
  sent: SentEntry,
) -> Response {
  SentEntry { surname, given_name, born, address, doubt } = sent
  written = Written { surname, given_name, born, address }
  database.write(request, caller, (state, tx) => {
    take_step(edit state, tx, (id, sheet, line), :enter, (found, known, act) => {
      certain = matching.certain_match(known.voters, written)
      found.enter(
        written,
        doubt,
        certain.map(((number, voter)) => sheets.signer(known, id, number, voter)),
        act,
      )
    })
  })
}

data SentReview is Json { voter: VoterId?, born: Date?, defect: Defect?, note: Note? }

fn review(
  caller: SignedIn<Text>,
  request: Request,
  id: Str,
  sheet: Int,
  line: Int,
  sent: SentReview,
) -> Response {
  database.write(request, caller, (state, tx) => {
    take_step(edit state, tx, (id, sheet, line), :review, (found, known, act) => {
      finding: Finding = match (sent.voter, sent.born, sent.defect) {
        (some(number), born, none) => :signed_by(named_signer(known, id, number), born)
        (none, none, some(defect)) => :defective(defect)
        (none, some(_), some(_)) => fail error.bad_request("Send born only with a voter.")
        else => fail error.bad_request("Send either a voter or a defect.")
      }

      found.review(finding, sent.note, act)
    })
  })
}

data SentNote is Json { note: Note }

fn strike(
  caller: SignedIn<Text>,
  request: Request,
  id: Str,
  sheet: Int,
  line: Int,
  sent: SentNote,
) -> Response {
  take_noted_step(caller, request, (id, sheet, line), :strike, sent.note)
}

fn appeal(
  caller: SignedIn<Text>,
  request: Request,
  id: Str,
  sheet: Int,
  line: Int,
  sent: SentNote,
) -> Response {
  take_noted_step(caller, request, (id, sheet, line), :appeal, sent.note)
}

fn dismiss(
  caller: SignedIn<Text>,
  request: Request,
  id: Str,
  sheet: Int,
  line: Int,
  sent: SentNote,
) -> Response {
  take_noted_step(caller, request, (id, sheet, line), :dismiss, sent.note)
}

// The steps that are sent with only a note, and the task that each one is.
table NotedStep | task: Task {
  strike        | :strike
  appeal        | :appeal
  dismiss       | :rule_on_appeal
}

fn take_noted_step(
  caller: SignedIn<Text>,
  request: Request,
  key: LineKey,
  step: NotedStep,
  note: Note,
) -> Response {
  database.write(request, caller, (state, tx) => {
    take_step(edit state, tx, key, step.task, (found, _, act) => match step {
      :strike => found.strike(note, act)
      :appeal => found.appeal(note, act)
      :dismiss => found.dismiss(note, act)
    })
  })
}

data SentRuling is Json { voter: VoterId, born: Date?, note: Note }

fn uphold(
  caller: SignedIn<Text>,
  request: Request,
  id: Str,
  sheet: Int,
  line: Int,
  sent: SentRuling,
) -> Response {
  database.write(request, caller, (state, tx) => {
    take_step(edit state, tx, (id, sheet, line), :rule_on_appeal, (found, known, act) => {
      found.uphold(named_signer(known, id, sent.voter), sent.born, sent.note, act)
    })
  })
}

data SentReopening is Json { note: Note, written: Written? }

fn reopen(
  caller: SignedIn<Text>,
  request: Request,
  id: Str,
  sheet: Int,
  line: Int,
  sent: SentReopening,
) -> Response {
  SentReopening { note, written } = sent
  database.write(request, caller, (state, tx) => {
    (petition, act) = access.to_change(state, tx, id, :correct)
    key: LineKey = (id, sheet, line)
    found = error.found(state.lines.get(key))
    reopened = correcting.reopen_line(
      edit state,
      key,
      found,
      petition,
      written,
      note,
      act,
    ) catch refusal {
      fail error.conflict(code: "{refusal}")
    }

    http.json_of(200, line_views.summary(state, key, reopened, act.today))
  })
}

fn named_signer(state: State, petition_id: Str, number: VoterId) -> Signer {
  voter = state.voters.get(number) else fail error.conflict(code: "unknown_voter")
  sheets.signer(state, petition_id, number, voter)
}

// Checks that the caller may do the task, has `step` edit the line, and saves it.
fn take_step(
  edit state: State,
  tx: Tx,
  key: LineKey,
  task: Task,
  step: fn(edit Line, State, Act) fails Refusal | error.Error,
) -> Response {
  (_, act) = access.to_change(state, tx, key.0, task)
  var found = error.found(state.lines.get(key))
  step(edit found, state, act) catch e {
    match e {
      Refusal(refusal) => fail error.conflict(code: "{refusal}")
      error.Error(other) => fail other
    }
  }

  sheets.save(edit state, key, found, act)
  http.json_of(200, line_views.summary(state, key, found, act.today))
}
