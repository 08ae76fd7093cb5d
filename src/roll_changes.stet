// Saves a change to the roll, together with what it means for the lines that are decided already.
// A certified petition is left as it was.
import server/saved_state { Tx }
import ./access
import ./roll { Voter, VoterId }
import ./sheets
import ./state { State }

pub fn save(edit state: State, tx: Tx, id: VoterId, voter: Voter) {
  if state.voters.get(id) == voter { return }
  state.voters.put(id, voter)
  keys = state.lines.all_with_key(it => it.signer, id).keys()
  for on_petition in keys.chunks_by(key => key.0) {
    petition_id = on_petition[0].0
    if state.certificates.has(petition_id) { continue }
    petition = state.petitions.get(petition_id) else panic("a line's petition is never removed")
    act = access.act_on(petition, tx)
    for key in on_petition {
      signer = sheets.signer(state, petition_id, id, voter)
      _ = state.lines.update(key, line => line.recheck(signer, act))
    }

    // This comes last, so that it only chooses among duplicates that are still valid.
    sheets.fill_vacancy(edit state, petition_id, id, act)
  }
}
