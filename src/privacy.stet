// Proves what's kept from organizers and strangers: rule 7 of NOTES.md. Nothing calls this code.
import error
import time { Date }
import server/http { SignedIn }
import ./correction_routes
import ./line_routes
import ./line_views { Place, Summary }
import ./matching { Roll }
import ./petition_routes
import ./result_routes
import ./state { State }

// Every GET about one petition. Add a case for each new one.
pub type Get =
  | terms
  | lines(line_routes.Wanted)
  | line(Int, Int)
  | corrections(Text)
  | totals
  | certificate
  | exclusions(List<Place>)

type Reply =
  | terms(petition_routes.PetitionView)
  | lines(line_routes.Lines)
  | line(line_routes.Detail)
  | corrections(correction_routes.Corrections)
  | totals(result_routes.Report)
  | certificate(result_routes.Outline)
  | exclusions(List<Summary>)
  | refused(error.Error)

fn reply_to(state: State, caller: SignedIn<Text>, id: Str, get: Get, today: Date) -> Reply {
  {
    match get {
      :terms => Reply.terms(petition_routes.petition_reply(state, caller, id))
      :lines(wanted) => :lines(line_routes.list_reply(state, caller, id, wanted, today))
      :line(sheet, line) => :line(line_routes.line_reply(state, caller, (id, sheet, line), today))
      :corrections(from) => :corrections(correction_routes.list_reply(state, caller, id, from))
      :totals => :totals(result_routes.totals_reply(state, caller, id, today))
      :certificate => :certificate(result_routes.certificate_reply(state, caller, id))
      :exclusions(places) => :exclusions(result_routes.exclusions_reply(state, caller, id, places))
    }
  } catch refusal {
    :refused(refusal)
  }
}

// Role numbers are written out, so that a slip in src/access.stet doesn't change the rule too.
fn is_staff(caller: SignedIn<Text>) -> Bool { caller.role is 1 | 2 }

fn organizes(state: State, caller: SignedIn<Text>, id: Str) -> Bool {
  state.petitions.get(id) is some(petition) and petition.organizers.has(caller.id)
}

// Putting any other roll in place of the real one changes no reply, except to that petition's
// staff.
pub fn roll_is_hidden(
  edit state: State,
  caller: SignedIn<Text>,
  id: Str,
  get: Get,
  today: Date,
  take other: Roll,
) -> ProofOnly<Bool> fails nothing {
  claim result

  if is_staff(caller) and not organizes(state, caller, id) { return proof_only(true) }
  before = reply_to(state, caller, id, get, today)
  state.voters = other
  proof_only(identical(before, reply_to(state, caller, id, get, today)))
}

// Someone who has no part in a petition is told just what they would be if it didn't exist.
pub fn petition_is_hidden(
  state: State,
  caller: SignedIn<Text>,
  id: Str,
  get: Get,
  today: Date,
) -> ProofOnly<Bool> fails nothing {
  claim result

  if is_staff(caller) or organizes(state, caller, id) { return proof_only(true) }
  reply = reply_to(state, caller, id, get, today)
  if_unknown = reply_to(State {}, caller, id, get, today)
  proof_only(reply is :refused(_) and identical(reply, if_unknown))
}
