// What's true of the saved lines between any two changes, which is rules 1 to 3 of NOTES.md.
// `State.rules` has it proved for every route. None of this module runs.
part validity/changes, validity/partway, validity/stage_lists

import ./calendar
import ./line { Line, Stage, could_vote }
import ./matching { Identity, Keys }
import ./roll { Voter, VoterId }
import ./state { LineKey, State }

pub spec fn is_valid(state: State) -> Bool {
  counts_once(state) and follows_roll(state) and has_no_vacancy(state)
}

pub proof fn new_state_is_valid() { claim is_valid(State {}) and follows_sheets(State {}) }

// What that means for someone who signs a petition, until it's certified.
pub proof fn signers_are_treated_fairly(state: State, key: LineKey, line: Line, id: VoterId) {
  require is_valid(state), state.lines.row(key) == line, state.certificates.row(key.0) is none

  // A line doesn't count for them unless it's theirs, and they could vote on the day that it was
  // received.
  claim if line.stage == :counted(id) {
    state.voters.row(id) is some(voter)
      and belongs_to(line, id, voter)
      and could_vote(voter, line.received_on)
  }

  // If they could, and it's known to be theirs and isn't struck out, then they're counted.
  claim if line.stage is :rejected(:duplicate(signer) | :ineligible(signer, _), _)
      and signer == id
      and state.voters.row(id) is some(voter)
      and could_vote(voter, line.received_on) {
    counts(state, key.0, id)
  }
}

// No voter has two counted lines on one petition.
pub spec fn counts_once(state: State) -> Bool {
  every a: LineKey {
    every b: LineKey {
      if a.0 == b.0
          and stage_at(state, a) is some(:counted(_))
          and stage_at(state, a) == stage_at(state, b) {
        a == b
      }
    }
  }
}

// Until a petition is certified, what its lines say of their voters is what the roll says of the
// day on which each was received.
pub spec fn follows_roll(state: State) -> Bool {
  every key: LineKey { is_up_to_date(state, key) }
}

pub spec fn is_up_to_date(state: State, key: LineKey) -> Bool {
  if state.lines.row(key) is some(line) and state.certificates.row(key.0) is none {
    fits_roll(state, line)
  } else {
    true
  }
}

pub spec fn fits_roll(state: State, line: Line) -> Bool {
  id = line.stage.voter() else return true
  state.voters.row(id) is some(voter)
    and belongs_to(line, id, voter)
    and line.stage.agrees_with(voter, line.received_on)
}

// What's written on the line fits this voter exactly, or a second clerk or the officer named them.
pub spec fn belongs_to(line: Line, id: VoterId, voter: Voter) -> Bool {
  opaque
  entry = line.entry else return is_named(line, id)
  if entry.written.fits_exactly(voter) returns fits { fits or is_named(line, id) }
}

// `keeps_no_stale_naming` says when a naming has to go stale.
pub spec fn is_named(line: Line, id: VoterId) -> Bool {
  not line.is_naming_stale and any event in line.history {
    event.action is :reviewed | :upheld and event.stage.voter() == id
  }
}

// A sheet's lines all have its day of receipt. They're late just if that's past the deadline,
// unless they're struck.
pub spec fn follows_sheets(state: State) -> Bool {
  every key: LineKey {
    if state.lines.row(key) is some(line) {
      state.lines.row((key.0, key.1, 1))?.received_on == line.received_on
        and state.petitions.row(key.0) is some(petition)
        and (line.stage == :struck
          or (line.stage == :late) == (line.received_on > petition.deadline))
    }
  }
}

// A line is only set aside as a duplicate while its voter is counted on the same petition.
pub spec fn has_no_vacancy(state: State) -> Bool {
  every key: LineKey {
    if stage_at(state, key)?.voter() is some(voter) { not is_waiting(state, key, voter) }
  }
}

// The line is waiting to step in: it's a duplicate of a voter who isn't counted. That's only ever
// so partway through a change, so the functions that make one up claim which lines they leave
// waiting.
pub spec fn is_waiting(state: State, key: LineKey, voter: VoterId) -> Bool {
  stage_at(state, key) is some(:rejected(:duplicate(id), _))
    and id == voter
    and not counts(state, key.0, voter)
}

pub spec fn counts(state: State, petition_id: Str, voter: VoterId) -> Bool {
  any key: LineKey {
    key.0 == petition_id and stage_at(state, key) == :counted(voter)
  }
}

pub spec fn stage_at(state: State, key: LineKey) -> Stage? { state.lines.row(key)?.stage }
