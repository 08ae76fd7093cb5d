// The stored data, and the rules that every change to it follows.
import time { Date }
import server/saved_state { Tx }
import server/store
import ./access
import ./certificate { Certificate }
import ./correction { Correction }
import ./line { Line }
import ./matching { Identity, Roll }
import ./petition { Petition }
import ./roll { VoterId }
import ./validity

pub type SheetNumber = Int where 1 <= it <= 999_999_999

// A petition's id, the number on the sheet, and the line's number on that sheet, counting from 1.
pub type LineKey = (Text, Int, Int)

// A petition's id, and how many corrections it had before this one.
pub type CorrectionKey = (Text, Int)

// The first two are by petition and voter. `signer` finds a voter's lines on every petition, and
// `on_word` the lines for which a person named the voter or found none, by what's written on them.
pub data LineIndexes {
  counted: store.Index<(Text, Int)>,
  duplicates: store.Index<(Text, Int)>,
  signer: store.Index<Int>,
  on_word: store.Index<Identity>,
}

pub LineIndexes is store.Indexes<LineKey, Line> {
  fn add_keys(edit self, key: LineKey, line: Line) {
    // The store refuses any change that would count a voter twice.
    if line.stage is :counted(voter) { @counted.add_unique((key.0, voter)) }
    if line.stage is :rejected(:duplicate(voter), _) { @duplicates.add((key.0, voter)) }
    if line.stage.voter() is some(voter) { @signer.add(voter) }
    if line.is_on_word()
        and line.entry is some(entry)
        and entry.written.identity() is some(identity) {
      @on_word.add(identity)
    }
  }
}

pub type State {
  pub voters: Roll = store.Table(),
  pub petitions: store.Table<Text, Petition> = store.Table(),
  pub lines: store.Table<LineKey, Line, store.InMemory, LineIndexes> = store.Table(),
  pub certificates: store.Table<Text, Certificate> = store.Table(),  // by petition
  pub corrections: store.Table<CorrectionKey, Correction> = store.Table(),
}

pub State is store.Tables

// The day on which to show a petition's lines. Time stands still for one that's certified.
pub fn State.day_for(self, petition_id: Str, today: Date) -> Date {
  @certificates.get(petition_id)?.day else today
}

pub fn State.is_counted(self, petition_id: Str, voter: VoterId) -> Bool {
  claim result == validity.counts(self, petition_id, voter)

  @lines.count_by(it => it.counted, (petition_id, voter)) > 0
}

pub fn State.next_correction_key(self, petition_id: Str) -> CorrectionKey {
  (petition_id, @corrections.count_under(petition_id))
}

// The correction that a change adds to this petition's record, if it adds one.
fn new_correction(before: State, after: State, petition_id: Str) -> Correction? {
  key = before.next_correction_key(petition_id)
  if before.corrections.has(key) { none } else { after.corrections.get(key) }
}

// Whether a change records that it has reopened this line.
fn is_reopened(before: State, after: State, key: LineKey) -> Bool {
  new_correction(before, after, key.0) is some(record)
    and before.lines.get(key) is some(earlier)
    and after.lines.get(key) is some(later)
    and record.reopens(key.1, key.2, earlier, later)
}

// Whether a change records that this line's sheet came on the day that the line now has.
fn is_redated(before: State, after: State, key: LineKey) -> Bool {
  new_correction(before, after, key.0) is some(record)
    and after.lines.get(key) is some(later)
    and record.dates(key.1, later.received_on)
}

// Whether a change records that it has added this line, and how many its sheet had before.
fn is_added(before: State, after: State, key: LineKey) -> Bool {
  new_correction(before, after, key.0) is some(record)
    and record.adds(key.1, key.2, before.lines.count_under((key.0, key.1)))
}

// Whether the line's voter has a duplicate on this petition, and no line that counts.
fn State.has_vacancy(self, petition_id: Str, line: Line?) -> Bool {
  claim if validity.has_no_vacancy(self) { not result }

  voter = line?.stage.voter() else return false
  @lines.count_by(it => it.duplicates, (petition_id, voter)) > 0
    and not @is_counted(petition_id, voter)
}

fn State.agrees_with_roll(self, line: Line) -> Bool {
  id = line.stage.voter() else return true
  @voters.get(id) is some(voter) and line.stage.agrees_with(voter, line.received_on)
}

// The next three guard a change, by reading only the rows that it edits. Their claims say that they
// never refuse one that leaves the lines valid.
fn leaves_no_vacancy(before: State, after: State) -> Bool {
  claim if validity.has_no_vacancy(after) { result }

  after.lines.all_changes(before.lines, (key, earlier, later) => {
    not after.has_vacancy(key.0, earlier) and not after.has_vacancy(key.0, later)
  })
}

fn changed_lines_agree_with_roll(before: State, after: State) -> Bool {
  claim if validity.follows_roll(after) and validity.spares_certified_lines(before, after) {
    result
  }

  after.lines.all_changes(before.lines, (_, _, later) => {
    if later is some(line) { after.agrees_with_roll(line) } else { true }
  })
}

fn changed_voters_agree_with_lines(before: State, after: State) -> Bool {
  claim if validity.follows_roll(after) { result }

  after.voters.all_changes(before.voters, (id, _, _) => {
    signed = after.lines.all_with_key(it => it.signer, id).to_list()
    signed.all(((key, line)) => after.certificates.has(key.0) or after.agrees_with_roll(line))
  })
}

pub const database = saved_state.Database<State>.new()

pub State is saved_state.Stored {
  keeps_members = true

  // If a change breaks one of these, nothing is saved. state.tests breaks each on purpose. For a
  // `keeps_rule`, it's also proved that no route can.
  fn rules(before: State, after: State, edit tx: Tx) {
    // A new table won't compile until it's listed here.
    State { voters, petitions, lines, certificates, corrections } = after

    by_officer = voters.all_changes(before.voters, (_, _, _) => tx.role == access.officer_role)
    tx.guard_rule("only the returning officer changes the roll", by_officer)

    opened_by_officer =
      petitions.all_changes(before.petitions, (_, _, _) => tx.role == access.officer_role)
    tx.guard_rule("only the returning officer changes a petition", opened_by_officer)

    // The rules below let through just what a change's new correction describes.
    only_grows = corrections.all_changes(before.corrections, (_, earlier, later) => {
      earlier is none
        and tx.role == access.officer_role
        and later?.by == tx.user_id
        and later?.at == tx.now
    })

    record_is_true =
      tx.keeps_rule("a correction names its officer, and is never changed or lost", only_grows)
    proved require record_is_true

    keeps_date = lines.all_changes(before.lines, (key, earlier, later) => {
      earlier is none
        or later is none
        or earlier?.received_on == later?.received_on
        or is_redated(before, after, key)
    })

    date_is_fixed =
      tx.keeps_rule("the day that a line was received only changes by a correction", keeps_date)
    proved require date_is_fixed

    only_while_open = lines.all_changes(before.lines, (key, earlier, later) => {
      (earlier is none) == (later is none)
        or before.petitions.get(key.0)?.takes_sheets() == true
        or (earlier is none and is_added(before, after, key))
    })

    closing_holds = tx.keeps_rule(
      "a closed petition loses no lines, and gains only a correction's",
      only_while_open,
    )
    proved require closing_holds

    by_second_clerk = lines.all_changes(before.lines, (key, earlier, later) => {
      not (earlier is some(line) and line.stage is :in_review and line.entry?.by == tx.user_id)
        or is_reopened(before, after, key)
        or (later?.stage is some(:in_review | :late) and is_redated(before, after, key))
    })

    has_second_clerk =
      tx.keeps_rule("a clerk can't decide their own doubtful line", by_second_clerk)
    proved require has_second_clerk

    // The rule above goes by this record.
    keeps_entry = lines.all_changes(before.lines, (key, earlier, later) => {
      is_unentered = earlier is none
        or earlier?.stage == :not_entered
        or (earlier?.stage == :late and earlier?.entry is none)
      (later is not none and later?.entry == earlier?.entry)
        or (is_unentered and (later?.entry is none or later?.entry?.by == tx.user_id))
        or is_reopened(before, after, key)
    })

    entry_is_true =
      tx.keeps_rule("an entry names its clerk, and only changes by a correction", keeps_entry)
    proved require entry_is_true

    no_vacancy = leaves_no_vacancy(before, after)
    tx.guard_rule("a voter who has a valid line is counted", no_vacancy)

    // This takes two rules, since it can be broken by a change to a line or to its voter.
    lines_agree = changed_lines_agree_with_roll(before, after)
    tx.guard_rule("a line is judged by the roll on the day that it was received", lines_agree)

    voters_agree = changed_voters_agree_with_lines(before, after)
    tx.guard_rule("a voter's lines follow a change to their record", voters_agree)

    stays_struck = lines.all_changes(before.lines, (key, earlier, later) => {
      earlier?.stage != :struck
        or is_reopened(before, after, key)
        or (is_redated(before, after, key) and later?.stage == :struck)
    })

    strike_holds =
      tx.keeps_rule("a line that's struck out stays so until it's reopened", stays_struck)
    proved require strike_holds

    is_final = certificates.all_old_rows(before.certificates, _ => false)
      and petitions.all_changes(
        before.petitions,
        (id, earlier, _) => earlier is none or not before.certificates.has(id),
      )
      and lines.all_changes(before.lines, (key, _, _) => not certificates.has(key.0))
      and corrections.all_changes(before.corrections, (key, _, _) => not certificates.has(key.0))

    certificate_holds = tx.keeps_rule("a certified petition never changes", is_final)
    proved require certificate_holds

    keeps_terms = petitions.all_changes(before.petitions, (_, earlier, later) => {
      if earlier is some(petition) {
        later == Petition { ..petition, phase: :closed }
      } else {
        true
      }
    })

    terms_are_fixed = tx.keeps_rule("a petition only changes by being closed", keeps_terms)
    proved require terms_are_fixed

    // Rules 1 to 3 rest on rows that a change doesn't read. So it's proved that each change keeps
    // them true of every row, and that their guards above never refuse a request.
    if not tx.skips_proof {
      proved require if validity.is_valid(before) { validity.is_valid(after) }
      proved require if validity.is_valid(before) { no_vacancy and lines_agree and voters_agree }

      // So the day that rule 2 goes by is the sheet's, as corrected, and is in time.
      proved require if validity.follows_sheets(before) { validity.follows_sheets(after) }

      // This is rule 5.
      proved require validity.waits_for_review(before, after, tx.user_id, tx.role)

      // These are about what the roll said before the change, which isn't kept.
      proved require validity.overlooks_no_signer(before, after)
      proved require validity.keeps_no_stale_naming(before, after)

      // A certificate stays true, since neither it nor its lines can change.
      proved require validity.certifies_truly(before, after, tx.now)
    }
  }
}
