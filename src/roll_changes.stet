// Saves a change to the roll, together with what it means for the lines that are decided already.
// A certified petition is left as it was.
import server/saved_state { Tx }
import ./access
import ./line { Act }
import ./matching { Identity }
import ./roll { Voter, VoterId }
import ./sheets
import ./state { LineKey, State }
import ./validity {
  adds_no_finding, counts_once, goes_by, has_no_vacancy, has_no_vacancy_but, is_missing,
  is_up_to_date, is_valid, rests_on_word, stage_at,
}

pub fn save(edit state: State, tx: Tx, id: VoterId, voter: Voter) {
  claim if is_valid(old state) { is_valid(state) }
  claim state.voters.row(id) == voter
  claim validity.spares_certified_lines(old state, state)
  claim validity.overlooks_no_signer(old state, state)
  claim validity.keeps_no_stale_word(old state, state)
  claim adds_no_finding(old state, state)

  earlier = state.voters.get(id)
  if earlier == voter { return }
  is_replaced = earlier is some(record) and matching.is_replaced(record, voter)
  state.voters.put(id, voter)
  keys = state.lines.all_with_key(it => it.signer, id).keys()
  groups = keys.chunks_by(key => key.0)

  prove every key in keys {
    any at in 0..groups.size { groups[at].has(key) }
  }

  for done, on_petition in groups {
    invariant if is_valid(old state) { counts_once(state) and has_no_vacancy(state) }
    invariant if is_valid(old state) {
      every key: LineKey {
        is_up_to_date(state, key) or any at in done..groups.size { groups[at].has(key) }
      }
    }

    invariant adds_no_finding(old state, state)
    invariant every key: LineKey {
      if is_replaced and rests_on_word(state, key, id) {
        any at in done..groups.size { groups[at].has(key) }
      }
    }

    petition_id = on_petition[0].0
    if state.certificates.has(petition_id) { continue }
    act = act_on(state, tx, petition_id)
    judge_again(edit state, petition_id, on_petition, id, voter, is_replaced, act)
  }

  reopen_new_fits(edit state, tx, earlier, voter)
}

fn act_on(state: State, tx: Tx, petition_id: Str) -> Act {
  petition = state.petitions.get(petition_id) else panic("a line's petition is never removed")
  access.act_on(petition, tx)
}

// Sends a line that's rejected as not on the roll to review, if it fits the voter's new record
// exactly and didn't fit the earlier one.
fn reopen_new_fits(edit state: State, tx: Tx, earlier: Voter?, voter: Voter) {
  claim if is_valid(old state) { is_valid(state) }
  claim validity.spares_certified_lines(old state, state)
  claim adds_no_finding(old state, state)
  claim every key: LineKey {
    every identity: Identity {
      if is_missing(state, key, identity) and goes_by(voter, identity) {
        goes_by(earlier, identity)
      }
    }
  }

  known = if earlier is some(record) { matching.identities(record) } else { List<Identity?>() }
  identities = matching.identities(voter)
  for done, found in identities {
    invariant every key: LineKey {
      every identity: Identity {
        if is_missing(state, key, identity) and identities[..done].has(identity) {
          known.has(identity)
        }
      }
    }

    identity = found else continue
    if not known.has(identity) { reopen_all(edit state, tx, identity) }
  }
}

fn reopen_all(edit state: State, tx: Tx, identity: Identity) {
  claim every key: LineKey { not is_missing(state, key, identity) }
  claim every key: LineKey {
    state.lines.row(key) == (old state).lines.row(key)
      or (is_missing(old state, key, identity) and stage_at(state, key) == :in_review)
  }

  claim adds_no_finding(old state, state)

  keys = state.lines.all_with_key(it => it.not_on_roll, identity).keys()
  for done, key in keys {
    invariant every other: LineKey {
      if is_missing(state, other, identity) { keys[done..].has(other) }
    }

    if state.certificates.has(key.0) { continue }
    act = act_on(state, tx, key.0)
    _ = state.lines.update(key, line => line.reopen(:roll_changed, act))
  }
}

// `keys` are the voter's lines on one petition.
fn judge_again(
  edit state: State,
  petition_id: Str,
  keys: [LineKey],
  id: VoterId,
  voter: Voter,
  is_replaced: Bool,
  act: Act,
) {
  proved require state.voters.row(id) == voter and every key in keys { key.0 == petition_id }
  claim validity.spares_other_petitions(old state, state, petition_id)
  claim if counts_once(old state) { counts_once(state) }
  claim if has_no_vacancy(old state) { has_no_vacancy(state) }
  claim every key: LineKey {
    if is_up_to_date(old state, key) or keys.has(key) { is_up_to_date(state, key) }
  }

  claim adds_no_finding(old state, state)
  claim every key in keys { not (is_replaced and rests_on_word(state, key, id)) }

  for done, key in keys {
    invariant adds_no_finding(old state, state)
    invariant if counts_once(old state) { counts_once(state) }
    invariant if has_no_vacancy(old state) { has_no_vacancy_but(state, petition_id, id) }

    // Each line that has had its turn agrees with the new record.
    invariant every other: LineKey {
      if is_up_to_date(old state, other) or keys[..done].has(other) { is_up_to_date(state, other) }
    }

    // If the record was replaced, none of those still rests on a person's word.
    invariant every other in keys[..done] { not (is_replaced and rests_on_word(state, other, id)) }

    signer = sheets.signer(state, petition_id, id, voter)
    _ = state.lines.update(key, line => {
      if is_replaced { line.drop_naming(id) }
      line.recheck(signer, act)
    })
  }

  // This comes last, so that it only chooses among duplicates that are still valid.
  sheets.fill_vacancy(edit state, petition_id, id, act)
}
