// Signing up, logging in, and appointing the officer and clerks. Accounts are never deleted, since
// the record names who decided what.
import server/http { Anyone, NoLimit, Request, Response, SignedIn, Staff }
import server/members
import server/saved_state { Tx }
import server/verbs { Verbs }
import ./access
import ./state { database }

pub fn add_routes(edit router: http.Router<Text>) {
  router.write("POST /logout", log_out)
  router.write("PUT /clerks/:id", appoint_clerk)
  router.write("DELETE /clerks/:id", dismiss_clerk)

  // These hash a password, so they get a longer time limit.
  router.with(members.slow, group => {
    group.write("POST /join", join)
    group.write("POST /login", log_in)
  })
}

// server/members limits the rate of these two itself.
fn join(_: Anyone<NoLimit>, request: Request) -> Response {
  members.sign_up_by_name(request, database)
}

fn log_in(_: Anyone<NoLimit>, request: Request) -> Response {
  members.log_in_by_name(request, database)
}

fn log_out(caller: SignedIn<Text>, request: Request) -> Response {
  members.log_out(request, caller, database)
}

// People choose their own passwords, so that the officer can't act under a clerk's name.
fn appoint_clerk(caller: Staff<Text>, request: Request, id: Str) -> Response {
  set_role(caller, request, id, access.clerk_role)
}

fn dismiss_clerk(caller: Staff<Text>, request: Request, id: Str) -> Response {
  set_role(caller, request, id, access.no_role)
}

fn set_role(caller: Staff<Text>, request: Request, id: Str, role: Int) -> Response {
  access.permit_officer(caller)
  database.write(request, caller, (_, tx) => {
    give_role(edit tx, id, role, members.as_staff(caller))
    http.empty(204)
  })
}

// Adds the officer whom the settings name, unless that name has been used. Every earlier officer
// loses their rights in the same change.
pub fn add_officer() {
  members.add_admin_from_env_with(
    "OFFICER_NAME",
    "OFFICER_PASSWORD",
    database,
    access.officer_role,
    (draft, added) => {
      for member in draft.tx.members.list().items {
        if member.role == access.officer_role and member.id != added.id {
          // No account outranks an officer, so this is on the word of whoever starts the server.
          give_role(edit draft.tx, member.id, access.no_role, members.allowed_by_app())
        }
      }
    },
  )
}

fn give_role(edit tx: Tx, id: Str, role: Int, permission: members.Permission) {
  members.set_role(edit tx, id, role, permission, database)
  if role == access.no_role { tx.withhold_stored_responses(id) }
}
