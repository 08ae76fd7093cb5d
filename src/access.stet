// Who may do what. Handlers don't test the caller themselves.
import error
import server/http { SignedIn, Staff }
import server/saved_state { Tx }
import server/verbs
import ./calendar
import ./line { Act }
import ./petition { Petition }
import ./state { State }

pub const no_role = 0  // They can do nothing until they're named as a petition's organizer.
pub const clerk_role = 1
pub const officer_role = 2

// The caller of a route that's only for the returning officer.
pub type Officer = verbs.HasRole<Text, officer_role>

// For the officer's routes that have to pass the library a `Staff`.
pub fn permit_officer(caller: Staff<Text>) {
  if caller.role != officer_role { fail error.forbidden(code: "officer_only") }
}

// An officer decides appeals, so they can't be a party to one.
pub fn may_organize(tx: Tx, member_id: Str) -> Bool {
  tx.members.get(member_id) is some(member) and member.role != officer_role
}

// The part that someone plays in one petition. Nobody plays two.
pub type Capacity = officer | clerk | organizer

pub fn capacity(petition: Petition, member_id: Str, role: Int) -> Capacity? {
  claim if petition.organizers.has(member_id) { result == :organizer }
  claim if role == no_role and not petition.organizers.has(member_id) { result is none }

  if petition.organizers.has(member_id) { return :organizer }
  if role == officer_role { :officer } else if role == clerk_role { :clerk } else { none }
}

pub check Reading { pub readonly petition: Petition, capacity: Capacity }

pub fn Reading.sees_roll(self) -> Bool { @capacity is not :organizer }

// Someone who has no part in a petition gets 404, as if it didn't exist.
pub fn to_read(state: State, caller: SignedIn<Text>, id: Str) -> Reading {
  petition = error.found(state.petitions.get(id))
  Reading { petition, capacity: error.found(capacity(petition, caller.id, caller.role)) }
}

pub type Task =
  | register_sheet
  | withdraw_sheet
  | enter
  | review
  | strike
  | appeal
  | rule_on_appeal
  | correct
  | close
  | certify

table may(capacity: Capacity, task: Task) -> Bool {
  :clerk     | :register_sheet or :enter or :review => true
  :officer   | :withdraw_sheet or :strike or :rule_on_appeal or :correct or :close or :certify => true
  :organizer | :appeal                              => true
  _          | _                                    => false
}

// Every change to a petition or its lines begins here.
pub fn to_change(state: State, tx: Tx, id: Str, task: Task) -> (Petition, Act) {
  // Nothing is changed by a stranger, and a petition's organizers can only appeal.
  claim if succeeds {
    state.petitions.row(id) == result.0
      and if result.0.organizers.has(tx.user_id) {
        task == :appeal
      } else {
        tx.role is 1 | 2 and task != :appeal
      }
  }

  petition = error.found(state.petitions.get(id))
  acting_as = error.found(capacity(petition, tx.user_id, tx.role))
  if not may(acting_as, task) { fail error.forbidden(code: "not_allowed") }
  if state.certificates.has(id) { fail error.conflict(code: "certified") }
  (petition, act_on(petition, tx))
}

pub fn act_on(petition: Petition, tx: Tx) -> Act {
  claim result.by == tx.user_id and result.at == tx.now and result.today == calendar.day_of(tx.now)
  claim result.today.plus_days(petition.appeal_days) == result.appeal_by

  today = calendar.day_of(tx.now)
  appeal_by =
    today.plus_days(petition.appeal_days) else panic("the clock is far from the last date")
  Act { by: tx.user_id, at: tx.now, today, appeal_by }
}
