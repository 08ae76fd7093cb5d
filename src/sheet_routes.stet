// The routes that register a petition's sheets, and correct and confirm them.
import error
import json { Json }
import time { Date }
import server/http { Created, Reply, Request, Response, SignedIn }
import server/verbs { Verbs }
import ./access
import ./confirming
import ./correcting { SheetCorrection }
import ./line { Note }
import ./line_views { Summary }
import ./petition { Petition }
import ./sheets { LineCount, NewSheet, SheetRefusal }
import ./state { database, SheetNumber }

pub fn add_routes(edit router: http.Router<Text>) {
  router.write("POST /petitions/:id/sheets", register)
  router.write("DELETE /petitions/:id/sheets/:sheet", withdraw)
  router.write("POST /petitions/:id/sheets/:sheet/correction", correct)
  router.write("POST /petitions/:id/sheets/:sheet/found", add_found)
  router.write("POST /petitions/:id/sheets/:sheet/confirm", confirm)
}

data SentSheet is Json { number: SheetNumber, received_on: Date, lines: LineCount }
data Receipt is Json { number: Int, received_on: Date, lines: Int, is_late: Bool }

fn receipt(petition: Petition, number: Int, received_on: Date, lines: Int) -> Receipt {
  Receipt { number, received_on, lines, is_late: received_on > petition.deadline }
}

fn register(caller: SignedIn<Text>, request: Request, id: Str, sent: SentSheet) -> Response {
  SentSheet { number, received_on, lines } = sent
  database.write(request, caller, (state, tx) => {
    (petition, act) = access.to_change(state, tx, id, :register_sheet)
    or_refuse(
      () => sheets.register(edit state, id, petition, NewSheet { number, received_on, lines }, act)
    )
    Created(receipt(petition, number, received_on, lines)).respond()
  })
}

fn withdraw(caller: SignedIn<Text>, request: Request, id: Str, sheet: SheetNumber) -> Response {
  database.write(request, caller, (state, tx) => {
    (petition, _) = access.to_change(state, tx, id, :withdraw_sheet)
    or_refuse(() => sheets.withdraw(edit state, id, petition, sheet))
    http.empty(204)
  })
}

data SentCorrection is Json { note: Note, received_on: Date?, lines: LineCount? }

fn correct(
  caller: SignedIn<Text>,
  request: Request,
  id: Str,
  sheet: SheetNumber,
  sent: SentCorrection,
) -> Response {
  wanted = SheetCorrection { number: sheet, received_on: sent.received_on, lines: sent.lines }
  database.write(request, caller, (state, tx) => {
    (petition, act) = access.to_change(state, tx, id, :correct)
    now = or_refuse(
      () => correcting.correct_sheet(edit state, id, petition, wanted, sent.note, act)
    )
    http.json_of(200, receipt(petition, sheet, now.received_on, now.lines))
  })
}

data SentFind is Json { note: Note, received_on: Date, lines: LineCount }

fn add_found(
  caller: SignedIn<Text>,
  request: Request,
  id: Str,
  sheet: SheetNumber,
  sent: SentFind,
) -> Response {
  SentFind { note, received_on, lines } = sent
  found = NewSheet { number: sheet, received_on, lines }
  database.write(request, caller, (state, tx) => {
    (petition, act) = access.to_change(state, tx, id, :correct)
    or_refuse(() => correcting.add_found_sheet(edit state, id, petition, found, note, act))
    Created(receipt(petition, sheet, received_on, lines)).respond()
  })
}

data SentConfirmation is Json { note: Note? }
data Confirmation is Json { confirmed: List<Summary>, in_review: List<Int> }

fn confirm(
  caller: SignedIn<Text>,
  request: Request,
  id: Str,
  sheet: Int,
  sent: SentConfirmation,
) -> Response {
  database.write(request, caller, (state, tx) => {
    (_, act) = access.to_change(state, tx, id, :review)
    decided = or_refuse(() => confirming.confirm_sheet(edit state, id, sheet, sent.note, act))
    var reply = Confirmation { confirmed: [], in_review: [] }
    for (key, found) in state.lines.all().under((id, sheet)).to_list() {
      if decided.has(key) {
        reply.confirmed.push(line_views.summary(state, key, found, act.today))
      }

      if found.stage is :in_review { reply.in_review.push(key.2) }
    }

    http.json_of(200, reply)
  })
}

// Makes the change, and turns its refusal into a status.
fn or_refuse<T>(change: fn() -> T fails SheetRefusal) -> T {
  change() catch refusal {
    fail error.new(if refusal is :no_such_sheet { 404 } else { 409 }, code: "{refusal}")
  }
}
