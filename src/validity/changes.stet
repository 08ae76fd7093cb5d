// What's true of every change, which takes the state before it and the state after it to say.
// `State.rules` has these proved for every route.
part of validity

// Each new certificate is dated today, closes its petition, and is true of all of its petition's
// saved lines.
pub spec fn certifies_truly(before: State, after: State, now: Moment) -> Bool {
  every id: Text {
    if before.certificates.row(id) is none and after.certificates.row(id) is some(issued) {
      before.petitions.row(id) is some(petition)
        and issued.is_true_of(petition, stages_of(after, id))
        and after.petitions.row(id)?.phase == :closed
        and issued.at == now
        and issued.has_appeal_notes
        and if calendar.day_of(now) returns today { issued.day == today }
    }
  }
}

// A line that's in review gets out only when another clerk reviews it. Its sheet may prove late
// meanwhile, but an entered line that's late can only go back to review.
pub spec fn waits_for_review(before: State, after: State, user_id: Str, role: Int) -> Bool {
  every key: LineKey {
    if before.lines.row(key) is some(earlier)
        and earlier.entry is some(entry)
        and earlier.stage is :in_review | :late {
      after.lines.row(key) is some(later)
        and (later.stage is :in_review | :late
          or (earlier.stage == :in_review
            and later.history.last()?.action == :reviewed
            and role == 1
            and user_id != entry.by))
    }
  }
}

// If a line has just come to fit someone exactly, the change doesn't leave it rejected as not on
// the roll, or with a voter whom it doesn't fit.
pub spec fn overlooks_no_signer(before: State, after: State) -> Bool {
  every key: LineKey {
    every identity: Identity {
      every id: VoterId {
        if is_open_to_new_fit(after, key, identity) and goes_by(after.voters.row(id), identity) {
          goes_by(before.voters.row(id), identity)
        }
      }
    }
  }
}

// An uncertified line has this identity written on it, and has to be reopened if a record comes to
// fit that. It's rejected as not on the roll, or only a naming ties it to its voter, even if it
// counts.
pub spec fn is_open_to_new_fit(state: State, key: LineKey, identity: Identity) -> Bool {
  state.certificates.row(key.0) is none
    and state.lines.row(key) is some(line)
    and (line.stage is :rejected(:defective(:not_on_roll), _)
      or (line.stage.voter() is some(id)
        and is_named(line, id)
        and not goes_by(state.voters.row(id), identity)))
    and line.entry is some(entry)
    and not if entry.written.identity() returns written { written != identity }
}

// Whether a line with this identity fits the record exactly.
pub spec fn goes_by(record: Voter?, identity: Identity) -> Bool {
  opaque
  voter = record else return false
  any period in voter.periods {
    if matching.identity_in(voter, period) returns known { known == identity }
  }
}

// So a line that has come to fit someone exactly can only be left with a voter whom it fits too.
pub proof fn new_fit_leaves_only_exact_fits(
  before: State,
  after: State,
  key: LineKey,
  identity: Identity,
  added: VoterId,
) {
  require is_valid(after), overlooks_no_signer(before, after), after.certificates.row(key.0) is none
  require goes_by(after.voters.row(added), identity),
    not goes_by(before.voters.row(added), identity)
  claim if after.lines.row(key) is some(line)
      and line.entry is some(entry)
      and entry.written.identity() == identity
      and line.stage.voter() is some(id)
      and after.voters.row(id) is some(voter) {
    matching.has_identity(voter, identity) and entry.written.fits_exactly(voter)
  }
}

// A change that takes a birthday or a name from a record leaves no line tied to it on a person's
// word.
pub spec fn keeps_no_stale_naming(before: State, after: State) -> Bool {
  every key: LineKey {
    every id: VoterId {
      if rests_on_naming(after, key, id) {
        keeps_birthday_and_names(before.voters.row(id), after.voters.row(id))
      }
    }
  }
}

// An uncertified line is tied to this voter, whom a person has named for it.
pub spec fn rests_on_naming(state: State, key: LineKey, id: VoterId) -> Bool {
  state.certificates.row(key.0) is none
    and state.lines.row(key) is some(line)
    and line.stage.voter() == id
    and is_named(line, id)
}

pub spec fn keeps_birthday_and_names(earlier: Voter?, later: Voter?) -> Bool {
  was = earlier else return true
  later is some(voter) and voter.born == was.born and every name: Keys {
    if has_name(was, name) { has_name(voter, name) }
  }
}

pub spec fn has_name(voter: Voter, name: Keys) -> Bool {
  opaque
  any period in voter.periods {
    if matching.name_in(period) returns known { known == name }
  }
}

// So a line that still counts for such a record fits it exactly.
pub proof fn replaced_record_counts_only_exact_fits(
  before: State,
  after: State,
  key: LineKey,
  id: VoterId,
) {
  require is_valid(after),
    keeps_no_stale_naming(before, after),
    after.certificates.row(key.0) is none
  require not keeps_birthday_and_names(before.voters.row(id), after.voters.row(id))
  claim if after.lines.row(key) is some(line) and line.stage == :counted(id) {
    line.entry is some(entry)
      and after.voters.row(id) is some(voter)
      and entry.written.fits_exactly(voter)
  }
}
