// Who may do what. Handlers don't test the caller themselves.
import server/verbs

// A member with no role can do nothing until they're named as a petition's organizer.
pub const clerk_role = 1
pub const officer_role = 2

// The caller of a route that's only for the returning officer.
pub type Officer = verbs.HasRole<Text, officer_role>
