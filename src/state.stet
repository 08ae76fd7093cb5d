// The stored data, and the rules that every change to it follows.
import server/saved_state { Tx }
import server/store
import ./access
import ./line { Line }
import ./matching { Roll }
import ./petition { Petition }

pub type SheetNumber = Int where 1 <= it <= 999_999_999

// A petition's id, the number on the sheet, and the line's number on that sheet, counting from 1.
pub type LineKey = (Text, Int, Int)

pub type State {
  pub voters: Roll = store.Table(),
  pub petitions: store.Table<Text, Petition> = store.Table(),
  pub lines: store.Table<LineKey, Line> = store.Table(),
}

pub State is store.Tables

pub const database = saved_state.Database<State>.new()

pub State is saved_state.Stored {
  keeps_members = true

  // If a change breaks one of these, nothing is saved. state.tests breaks each on purpose.
  fn rules(before: State, after: State, edit tx: Tx) {
    State { voters, petitions, lines } = after  // A new table won't compile until it's listed here.

    by_officer = voters.all_changes(before.voters, (_, _, _) => tx.role == access.officer_role)
    tx.guard_rule("only the returning officer changes the roll", by_officer)

    opened_by_officer =
      petitions.all_changes(before.petitions, (_, _, _) => tx.role == access.officer_role)
    tx.guard_rule("only the returning officer changes a petition", opened_by_officer)

    keeps_date = lines.all_changes(before.lines, (_, earlier, later) => {
      earlier is none or later is none or earlier?.received_on == later?.received_on
    })

    tx.guard_rule("the day that a line was received never changes", keeps_date)
  }
}
