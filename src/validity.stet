// What's true of the saved lines between any two changes, which is rules 1 to 3 of NOTES.md, and of
// each certificate. None of this runs. `State.rules` has it proved for every route.
import ./calendar
import ./line { Line, Stage, could_vote }
import ./matching { Identity, Name }
import ./roll { Voter, VoterId }
import ./state { LineKey, State }

pub spec fn is_valid(state: State) -> Bool {
  counts_once(state) and follows_roll(state) and has_no_vacancy(state)
}

pub proof fn new_state_is_valid() { claim is_valid(State {}) and follows_sheets(State {}) }

// What that means for someone who signs a petition, until it's certified.
pub proof fn signers_are_treated_fairly(state: State, key: LineKey, line: Line, id: VoterId) {
  require is_valid(state), state.lines.row(key) == line, state.certificates.row(key.0) is none

  // A line doesn't count for them unless it's theirs, and they could vote on the day that it was
  // received.
  claim if line.stage == :counted(id) {
    state.voters.row(id) is some(voter)
      and belongs_to(line, id, voter)
      and could_vote(voter, line.received_on)
  }

  // If they could, and it's known to be theirs and isn't struck out, then they're counted.
  claim if line.stage is :rejected(:duplicate(signer) | :ineligible(signer, _), _)
      and signer == id
      and state.voters.row(id) is some(voter)
      and could_vote(voter, line.received_on) {
    counts(state, key.0, id)
  }
}

// No voter has two counted lines on one petition.
pub spec fn counts_once(state: State) -> Bool {
  every a: LineKey {
    every b: LineKey {
      if a.0 == b.0
          and stage_at(state, a) is some(:counted(_))
          and stage_at(state, a) == stage_at(state, b) {
        a == b
      }
    }
  }
}

// Until a petition is certified, what its lines say of their voters is what the roll says of the
// day on which each was received.
pub spec fn follows_roll(state: State) -> Bool {
  every key: LineKey { is_up_to_date(state, key) }
}

pub spec fn is_up_to_date(state: State, key: LineKey) -> Bool {
  if state.lines.row(key) is some(line) and state.certificates.row(key.0) is none {
    fits_roll(state, line)
  } else {
    true
  }
}

pub spec fn fits_roll(state: State, line: Line) -> Bool {
  id = line.stage.voter() else return true
  state.voters.row(id) is some(voter)
    and belongs_to(line, id, voter)
    and line.stage.agrees_with(voter, line.received_on)
}

// What's written on the line fits this voter exactly, or a second clerk or the officer named them.
pub spec fn belongs_to(line: Line, id: VoterId, voter: Voter) -> Bool {
  opaque
  entry = line.entry else return is_named(line, id)
  if entry.written.fits_exactly(voter) returns fits { fits or is_named(line, id) }
}

// `keeps_no_stale_naming` says when a naming has to go stale.
pub spec fn is_named(line: Line, id: VoterId) -> Bool {
  not line.is_naming_stale and any event in line.history {
    event.action is :reviewed | :upheld and event.stage.voter() == id
  }
}

// A sheet's lines all have its day of receipt. They're late just if that's past the deadline,
// unless they're struck.
pub spec fn follows_sheets(state: State) -> Bool {
  every key: LineKey {
    if state.lines.row(key) is some(line) {
      state.lines.row((key.0, key.1, 1))?.received_on == line.received_on
        and state.petitions.row(key.0) is some(petition)
        and (line.stage == :struck
          or (line.stage == :late) == (line.received_on > petition.deadline))
    }
  }
}

// A line is only set aside as a duplicate while its voter is counted on the same petition.
pub spec fn has_no_vacancy(state: State) -> Bool {
  every key: LineKey {
    if stage_at(state, key) is some(:rejected(:duplicate(voter), _)) { counts(state, key.0, voter) }
  }
}

pub spec fn counts(state: State, petition_id: Str, voter: VoterId) -> Bool {
  any key: LineKey {
    key.0 == petition_id and stage_at(state, key) == :counted(voter)
  }
}

pub spec fn stage_at(state: State, key: LineKey) -> Stage? { state.lines.row(key)?.stage }

// Each new certificate is dated today, closes its petition, and is true of all of its petition's
// saved lines.
pub spec fn certifies_truly(before: State, after: State, now: Moment) -> Bool {
  every id: Text {
    if before.certificates.row(id) is none and after.certificates.row(id) is some(issued) {
      before.petitions.row(id) is some(petition)
        and issued.is_true_of(petition, stages_of(after, id))
        and after.petitions.row(id)?.phase == :closed
        and issued.at == now
        and issued.has_appeal_notes
        and if calendar.day_of(now) returns today { issued.day == today }
    }
  }
}

// A line that's in review gets out only when another clerk reviews it. Its sheet may prove late
// meanwhile, but an entered line that's late can only go back to review.
pub spec fn waits_for_review(before: State, after: State, user_id: Str, role: Int) -> Bool {
  every key: LineKey {
    if before.lines.row(key) is some(earlier)
        and earlier.entry is some(entry)
        and earlier.stage is :in_review | :late {
      after.lines.row(key) is some(later)
        and (later.stage is :in_review | :late
          or (earlier.stage == :in_review
            and later.history.last()?.action == :reviewed
            and role == 1
            and user_id != entry.by))
    }
  }
}

// If a line has just come to fit someone exactly, the change doesn't leave it rejected as not on
// the roll, or with a voter whom it doesn't fit.
pub spec fn overlooks_no_signer(before: State, after: State) -> Bool {
  every key: LineKey {
    every identity: Identity {
      every id: VoterId {
        if is_missing(after, key, identity) and goes_by(after.voters.row(id), identity) {
          goes_by(before.voters.row(id), identity)
        }
      }
    }
  }
}

// An uncertified line has this identity written on it, and its signer may be missing from the roll.
// It's rejected as that, or only a person's word ties it to its voter.
pub spec fn is_missing(state: State, key: LineKey, identity: Identity) -> Bool {
  state.certificates.row(key.0) is none
    and state.lines.row(key) is some(line)
    and (line.stage is :rejected(:defective(:not_on_roll), _)
      or (line.stage.voter() is some(id)
        and is_named(line, id)
        and not goes_by(state.voters.row(id), identity)))
    and line.entry is some(entry)
    and not if entry.written.identity() returns written { written != identity }
}

// Whether a line with this identity fits the record exactly.
pub spec fn goes_by(record: Voter?, identity: Identity) -> Bool {
  opaque
  voter = record else return false
  any period in voter.periods {
    if matching.identity_in(voter, period) returns known { known == identity }
  }
}

// So a line that has come to fit someone exactly can only be left with a voter whom it fits too.
pub proof fn new_fit_leaves_only_exact_fits(
  before: State,
  after: State,
  key: LineKey,
  identity: Identity,
  added: VoterId,
) {
  require is_valid(after), overlooks_no_signer(before, after), after.certificates.row(key.0) is none
  require goes_by(after.voters.row(added), identity),
    not goes_by(before.voters.row(added), identity)
  claim if after.lines.row(key) is some(line)
      and line.entry is some(entry)
      and entry.written.identity() == identity
      and line.stage.voter() is some(id)
      and after.voters.row(id) is some(voter) {
    matching.has_identity(voter, identity) and entry.written.fits_exactly(voter)
  }
}

// A change that takes a birthday or a name from a record leaves no line tied to it on a person's
// word.
pub spec fn keeps_no_stale_naming(before: State, after: State) -> Bool {
  every key: LineKey {
    every id: VoterId {
      if rests_on_naming(after, key, id) {
        keeps_birthday_and_names(before.voters.row(id), after.voters.row(id))
      }
    }
  }
}

// An uncertified line is tied to this voter, whom a person has named for it.
pub spec fn rests_on_naming(state: State, key: LineKey, id: VoterId) -> Bool {
  state.certificates.row(key.0) is none
    and state.lines.row(key) is some(line)
    and line.stage.voter() == id
    and is_named(line, id)
}

pub spec fn keeps_birthday_and_names(earlier: Voter?, later: Voter?) -> Bool {
  was = earlier else return true
  later is some(voter) and voter.born == was.born and every name: Name {
    if has_name(was, name) { has_name(voter, name) }
  }
}

pub spec fn has_name(voter: Voter, name: Name) -> Bool {
  opaque
  any period in voter.periods {
    if matching.name_in(period) returns known { known == name }
  }
}

// So a line that still counts for such a record fits it exactly.
pub proof fn replaced_record_counts_only_exact_fits(
  before: State,
  after: State,
  key: LineKey,
  id: VoterId,
) {
  require is_valid(after),
    keeps_no_stale_naming(before, after),
    after.certificates.row(key.0) is none
  require not keeps_birthday_and_names(before.voters.row(id), after.voters.row(id))
  claim if after.lines.row(key) is some(line) and line.stage == :counted(id) {
    line.entry is some(entry)
      and after.voters.row(id) is some(voter)
      and entry.written.fits_exactly(voter)
  }
}

// ## What the steps of a change claim

// Like `has_no_vacancy`, but one voter's duplicates may be waiting to step in.
pub spec fn has_no_vacancy_but(state: State, petition_id: Str, vacant: VoterId) -> Bool {
  every key: LineKey {
    if stage_at(state, key) is some(:rejected(:duplicate(voter), _)) {
      counts(state, key.0, voter) or (key.0 == petition_id and voter == vacant)
    }
  }
}

// The line is a duplicate of a voter who isn't counted.
pub spec fn is_waiting(state: State, key: LineKey, voter: VoterId) -> Bool {
  stage_at(state, key) is some(:rejected(:duplicate(id), _))
    and id == voter
    and not counts(state, key.0, voter)
}

// Whether `line` can be saved under `key`, given the roll and who is counted now.
pub spec fn may_save(state: State, key: LineKey, line: Line) -> Bool {
  fits_roll(state, line) and match line.stage {
    :counted(voter) => not counts(state, key.0, voter)
    :rejected(:duplicate(voter), _) => counts(state, key.0, voter)
    else => true
  }
}

// A step that names no voter leaves the line belonging to whomever it did.
pub spec fn keeps_signer(before: Line, after: Line) -> Bool {
  every id: VoterId {
    every voter: Voter {
      if belongs_to(before, id, voter) { belongs_to(after, id, voter) }
    }
  }
}

// Only lines that were counted or rejected have changed, and none of them has an entry, a day of
// receipt, a voter, a defect or a person's word that it didn't have.
pub spec fn adds_no_finding(before: State, after: State) -> Bool {
  every key: LineKey {
    after.lines.row(key) == before.lines.row(key)
      or (stage_at(before, key) is some(:counted(_) | :rejected(_, _))
        and stage_at(after, key)
          is some(:in_review | :counted(_) | :rejected(:duplicate(_) | :ineligible(_, _), _))
        and (stage_at(after, key) == :in_review
          or stage_at(after, key)?.voter() == stage_at(before, key)?.voter())
        and after.lines.row(key)?.entry == before.lines.row(key)?.entry
        and after.lines.row(key)?.received_on == before.lines.row(key)?.received_on
        and every id: VoterId {
          if rests_on_naming(after, key, id) { rests_on_naming(before, key, id) }
        })
  }
}

pub spec fn spares_other_petitions(before: State, after: State, petition_id: Str) -> Bool {
  every key: LineKey {
    key.0 == petition_id or after.lines.row(key) == before.lines.row(key)
  }
}

pub spec fn spares_certified_lines(before: State, after: State) -> Bool {
  every key: LineKey {
    after.certificates.row(key.0) is none or after.lines.row(key) == before.lines.row(key)
  }
}

// ## A petition's lines, as a list

spec fn lines_of(state: State, petition_id: Str) -> [(LineKey, Line)] {
  state.lines.entries().filter(((key, _)) => key.0 == petition_id)
}

pub spec fn stages_of(state: State, petition_id: Str) -> [Stage] {
  lines_of(state, petition_id).map(((_, line)) => line.stage)
}

pub spec fn lists_stages(state: State, keys: [LineKey], stages: [Stage]) -> Bool {
  keys.size == stages.size and every at, key in keys { stage_at(state, key) == stages[at] }
}

// A walk that has met each of the petition's keys once, in order, has found its stages.
pub proof fn walk_finds_every_line(
  state: State,
  petition_id: Str,
  keys: [LineKey],
  stages: [Stage],
) {
  require lists_stages(state, keys, stages), keys.strictly_sorted((a, b) => a < b)
  require every key: LineKey {
    keys.has(key) == (key.0 == petition_id and state.lines.row(key) is not none)
  }

  claim stages == stages_of(state, petition_id)

  wanted = lines_of(state, petition_id).map(((key, _)) => key)
  prove every key in wanted { keys.has(key) }
  prove wanted.strictly_sorted((a, b) => a < b)
  same_members_sorted(keys, wanted, (a, b) => a < b)
}
