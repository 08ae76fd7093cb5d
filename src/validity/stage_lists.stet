// A petition's lines as a list, for the claims about totals and certificates.
part of validity

spec fn lines_of(state: State, petition_id: Str) -> [(LineKey, Line)] {
  state.lines.entries().filter(((key, _)) => key.0 == petition_id)
}

pub spec fn stages_of(state: State, petition_id: Str) -> [Stage] {
  lines_of(state, petition_id).map(((_, line)) => line.stage)
}

pub spec fn lists_stages(state: State, keys: [LineKey], stages: [Stage]) -> Bool {
  keys.size == stages.size and every at, key in keys { stage_at(state, key) == stages[at] }
}

// A walk that has met each of the petition's keys once, in order, has found its stages.
pub proof fn walk_finds_every_line(
  state: State,
  petition_id: Str,
  keys: [LineKey],
  stages: [Stage],
) {
  require lists_stages(state, keys, stages), keys.strictly_sorted((a, b) => a < b)
  require every key: LineKey {
    keys.has(key) == (key.0 == petition_id and state.lines.row(key) is not none)
  }

  claim stages == stages_of(state, petition_id)

  wanted = lines_of(state, petition_id).map(((key, _)) => key)
  prove every key in wanted { keys.has(key) }
  prove wanted.strictly_sorted((a, b) => a < b)
  same_members_sorted(keys, wanted, (a, b) => a < b)
}
