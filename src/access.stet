// Who may do what. Handlers don't test the caller themselves.
import error
import server/http { Staff }
import server/verbs

pub const no_role = 0  // They can do nothing until they're named as a petition's organizer.
pub const clerk_role = 1
pub const officer_role = 2

// The caller of a route that's only for the returning officer.
pub type Officer = verbs.HasRole<Text, officer_role>

// For the officer's routes that have to pass the library a `Staff`.
pub fn permit_officer(caller: Staff<Text>) {
  if caller.role != officer_role { fail error.forbidden(code: "officer_only") }
}
