// Saves a change to the roll, together with what it means for the lines that are decided already.
// A certified petition is left as it was.
import server/saved_state { Tx }
import ./access
import ./line { Act }
import ./matching { Identity, Roll }
import ./roll { Voter, VoterId }
import ./sheets
import ./state { LineKey, State }
import ./validity {
  adds_no_finding, counts_once, goes_by, is_open_to_new_fit, is_up_to_date, is_valid, is_waiting,
  rests_on_naming, spares_certified_lines, stage_at,
}

// The records take effect together, so their order makes no difference.
pub fn save(edit state: State, tx: Tx, records: Map<VoterId, Voter>) {
  claim if is_valid(old state) { is_valid(state) }
  claim every id, voter in records { state.voters.row(id) == voter }
  claim spares_certified_lines(old state, state)
  claim validity.overlooks_no_signer(old state, state)
  claim validity.keeps_no_stale_naming(old state, state)
  claim adds_no_finding(old state, state)

  earlier = copy state.voters
  changed = put_records(edit state, records)
  var affected = Set.of(changed)
  for done, id in changed {
    invariant adds_no_finding(old state, state) and spares_certified_lines(old state, state)
    invariant if is_valid(old state) { is_valid_once_judged(state, affected) }
    invariant every other in changed { affected.has(other) }
    invariant every other in changed[..done] {
      has_no_new_fit(state, earlier.row(other), state.voters.row(other))
    }

    reopen_new_fits(edit state, tx, earlier.get(id), record_of(state, id), edit affected)
  }

  // This comes last, so that no duplicate steps in only to be reopened.
  judge_voters(edit state, tx, affected, earlier)
}

// Returns the voters whose records are new or different.
fn put_records(edit state: State, records: Map<VoterId, Voter>) -> List<VoterId> {
  claim every id, voter in records { state.voters.row(id) == voter }
  claim every id: VoterId {
    result.has(id) or state.voters.row(id) == (old state).voters.row(id)
  }

  var changed = List<VoterId>()
  for id, voter in records {
    if state.voters.get(id) == voter { continue }
    state.voters.put(id, voter)
    changed.push(id)
  }

  changed
}

fn record_of(state: State, id: VoterId) -> Voter {
  state.voters.get(id) else panic("a voter is never removed")
}

fn act_on(state: State, tx: Tx, petition_id: Str) -> Act {
  petition = state.petitions.get(petition_id) else panic("a line's petition is never removed")
  access.act_on(petition, tx)
}

// Sends a line to review if it fits the voter's new record exactly and didn't fit the earlier one,
// and is rejected as not on the roll or tied to someone whom it doesn't fit. Adds those who lose a
// line to `affected`.
fn reopen_new_fits(
  edit state: State,
  tx: Tx,
  earlier: Voter?,
  voter: Voter,
  edit affected: Set<VoterId>,
) {
  claim has_no_new_fit(state, earlier, voter)
  claim adds_no_finding(old state, state) and spares_certified_lines(old state, state)
  claim if is_valid_once_judged(old state, old affected) { is_valid_once_judged(state, affected) }
  claim every id: VoterId {
    if (old affected).has(id) { affected.has(id) }
  }

  known = if earlier is some(record) { matching.identities(record) } else { List<Identity?>() }
  identities = matching.identities(voter)
  for done, found in identities {
    invariant every key: LineKey {
      every identity: Identity {
        if is_open_to_new_fit(state, key, identity) and identities[..done].has(identity) {
          known.has(identity)
        }
      }
    }

    identity = found else continue
    if not known.has(identity) { reopen_all(edit state, tx, identity, edit affected) }
  }
}

fn reopen_all(edit state: State, tx: Tx, identity: Identity, edit affected: Set<VoterId>) {
  claim every key: LineKey { not is_open_to_new_fit(state, key, identity) }
  claim every key: LineKey {
    state.lines.row(key) == (old state).lines.row(key)
      or (is_open_to_new_fit(old state, key, identity) and stage_at(state, key) == :in_review)
  }

  claim adds_no_finding(old state, state)
  claim if is_valid_once_judged(old state, old affected) { is_valid_once_judged(state, affected) }
  claim every id: VoterId {
    if (old affected).has(id) { affected.has(id) }
  }

  keys = state.lines.all_with_key(it => it.on_word, identity).keys()
  for done, key in keys {
    invariant every other: LineKey {
      if is_open_to_new_fit(state, other, identity) { keys[done..].has(other) }
    }

    invariant if is_valid_once_judged(old state, old affected) {
      is_valid_once_judged(state, affected)
    }

    if state.certificates.has(key.0) { continue }
    if state.lines.get(key)?.stage.voter() is some(id) {
      if matching.has_identity(record_of(state, id), identity) { continue }
      affected.add(id)
    }

    act = act_on(state, tx, key.0)
    _ = state.lines.update(key, line => line.send_to_review(:roll_changed, act))
  }
}

// `earlier` is the roll as it was before the change.
fn judge_voters(edit state: State, tx: Tx, ids: Set<VoterId>, earlier: Roll) {
  claim if is_valid_once_judged(old state, ids) { is_valid(state) }
  claim adds_no_finding(old state, state) and spares_certified_lines(old state, state)
  claim every id in ids { has_no_stale_naming(state, id, earlier.row(id)) }

  for id in ids {
    invariant adds_no_finding(old state, state) and spares_certified_lines(old state, state)
    invariant every key: LineKey {
      every other: VoterId {
        if is_unsettled(state, key, other) {
          is_unsettled(old state, key, other)
            and (_rest.has(other) or not ids.has(other) or is_certified(state, key))
        }
      }
    }

    judge_voter(edit state, tx, id, earlier.get(id))
  }
}

// Judges the voter's lines on each petition by their record as it is now.
fn judge_voter(edit state: State, tx: Tx, id: VoterId, earlier: Voter?) {
  claim adds_no_finding(old state, state) and spares_certified_lines(old state, state)
  claim if counts_once(old state) { counts_once(state) }
  claim has_no_stale_naming(state, id, earlier)
  claim every key: LineKey {
    every other: VoterId {
      if is_unsettled(state, key, other) {
        is_unsettled(old state, key, other) and (other != id or is_certified(state, key))
      }
    }
  }

  voter = record_of(state, id)
  is_replaced = earlier is some(record) and matching.is_replaced(record, voter)
  keys = state.lines.all_with_key(it => it.signer, id).keys()
  groups = keys.chunks_by(key => key.0)

  prove every key in keys {
    any at in 0..groups.size { groups[at].has(key) }
  }

  for done, on_petition in groups {
    invariant if counts_once(old state) { counts_once(state) }
    invariant every key: LineKey {
      every other: VoterId {
        if is_unsettled(state, key, other) {
          is_unsettled(old state, key, other)
            and (other != id
              or is_certified(state, key)
              or any at in done..groups.size { groups[at].has(key) })
        }
      }
    }

    invariant adds_no_finding(old state, state)
    invariant every key: LineKey {
      if is_replaced and rests_on_naming(state, key, id) {
        any at in done..groups.size { groups[at].has(key) }
      }
    }

    petition_id = on_petition[0].0
    if state.certificates.has(petition_id) { continue }
    act = act_on(state, tx, petition_id)
    judge_on_petition(edit state, petition_id, on_petition, id, voter, is_replaced, act)
  }
}

// `keys` are the voter's lines on one petition.
fn judge_on_petition(
  edit state: State,
  petition_id: Str,
  keys: [LineKey],
  id: VoterId,
  voter: Voter,
  is_replaced: Bool,
  act: Act,
) {
  proved require state.voters.row(id) == voter and every key in keys { key.0 == petition_id }
  claim validity.spares_other_petitions(old state, state, petition_id)
  claim if counts_once(old state) { counts_once(state) }
  claim every key: LineKey {
    every other: VoterId {
      if is_waiting(state, key, other) {
        is_waiting(old state, key, other) and not (key.0 == petition_id and other == id)
      }
    }
  }

  claim every key: LineKey {
    if is_up_to_date(old state, key) or keys.has(key) { is_up_to_date(state, key) }
  }

  claim adds_no_finding(old state, state)
  claim every key in keys { not (is_replaced and rests_on_naming(state, key, id)) }

  for done, key in keys {
    invariant adds_no_finding(old state, state)
    invariant if counts_once(old state) { counts_once(state) }
    invariant every other: LineKey {
      every waiting: VoterId {
        if is_waiting(state, other, waiting) {
          is_waiting(old state, other, waiting) or (other.0 == petition_id and waiting == id)
        }
      }
    }

    // Each line that has had its turn agrees with the new record.
    invariant every other: LineKey {
      if is_up_to_date(old state, other) or keys[..done].has(other) { is_up_to_date(state, other) }
    }

    // If the record was replaced, none of those still rests on a person's word.
    invariant every other in keys[..done] {
      not (is_replaced and rests_on_naming(state, other, id))
    }

    signer = sheets.signer(state, petition_id, id, voter)
    _ = state.lines.update(key, line => {
      if is_replaced { line.drop_naming(id) }
      line.apply_roll_change(signer, act)
    })
  }

  // This comes last, so that it only chooses among duplicates that are still valid.
  sheets.fill_vacancy(edit state, petition_id, id, act)
}

// Only these voters' uncertified lines may be unsettled, so judging those again makes it valid.
spec fn is_valid_once_judged(state: State, ids: Set<VoterId>) -> Bool {
  counts_once(state) and every key: LineKey {
    every id: VoterId {
      if is_unsettled(state, key, id) { ids.has(id) and not is_certified(state, key) }
    }
  }
}

// The line is this voter's, and disagrees with their record or is waiting to step in.
spec fn is_unsettled(state: State, key: LineKey, id: VoterId) -> Bool {
  stage_at(state, key)?.voter() == id
    and (not is_up_to_date(state, key) or is_waiting(state, key, id))
}

spec fn is_certified(state: State, key: LineKey) -> Bool {
  state.certificates.row(key.0) is not none
}

// The later record fits no line that's open to a new fit, unless the earlier one did.
spec fn has_no_new_fit(state: State, earlier: Voter?, later: Voter?) -> Bool {
  every key: LineKey {
    every identity: Identity {
      if is_open_to_new_fit(state, key, identity) and goes_by(later, identity) {
        goes_by(earlier, identity)
      }
    }
  }
}

// No line rests on a person's word for this voter, if their earlier record has been replaced.
spec fn has_no_stale_naming(state: State, id: VoterId, earlier: Voter?) -> Bool {
  every key: LineKey {
    if rests_on_naming(state, key, id) {
      validity.keeps_birthday_and_names(earlier, state.voters.row(id))
    }
  }
}
