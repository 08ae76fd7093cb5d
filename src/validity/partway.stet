// What the functions that make up a change claim, so that the whole of it can be proved valid.
part of validity

// Whether `line` can be saved under `key`, given the roll and who is counted now.
pub spec fn may_save(state: State, key: LineKey, line: Line) -> Bool {
  fits_roll(state, line) and match line.stage {
    :counted(voter) => not counts(state, key.0, voter)
    :rejected(:duplicate(voter), _) => counts(state, key.0, voter)
    else => true
  }
}

// A step that names no voter leaves the line belonging to whomever it did.
pub spec fn keeps_signer(before: Line, after: Line) -> Bool {
  every id: VoterId {
    every voter: Voter {
      if belongs_to(before, id, voter) { belongs_to(after, id, voter) }
    }
  }
}

// Only lines that were counted or rejected have changed, and none of them has an entry, a day of
// receipt, a voter, a defect or a person's word that it didn't have.
pub spec fn adds_no_finding(before: State, after: State) -> Bool {
  every key: LineKey {
    after.lines.row(key) == before.lines.row(key)
      or (stage_at(before, key) is some(:counted(_) | :rejected(_, _))
        and stage_at(after, key)
          is some(:in_review | :counted(_) | :rejected(:duplicate(_) | :ineligible(_, _), _))
        and (stage_at(after, key) == :in_review
          or stage_at(after, key)?.voter() == stage_at(before, key)?.voter())
        and after.lines.row(key)?.entry == before.lines.row(key)?.entry
        and after.lines.row(key)?.received_on == before.lines.row(key)?.received_on
        and every id: VoterId {
          if rests_on_naming(after, key, id) { rests_on_naming(before, key, id) }
        })
  }
}

pub spec fn spares_other_petitions(before: State, after: State, petition_id: Str) -> Bool {
  every key: LineKey {
    key.0 == petition_id or after.lines.row(key) == before.lines.row(key)
  }
}

pub spec fn spares_certified_lines(before: State, after: State) -> Bool {
  every key: LineKey {
    after.certificates.row(key.0) is none or after.lines.row(key) == before.lines.row(key)
  }
}
