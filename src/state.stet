// The stored data, and the rules that every change has to pass. Each table is private to its own
// module, which decides who may read it.
import server/saved_state { Tx }
import server/store
import ./notes { Notes }
import ./places { Places }

pub type State { pub places: Places = Places(), pub notes: Notes = Notes() }
pub State is store.Tables

pub const database = saved_state.Database<State>.new()

pub State is saved_state.Stored {
  keeps_members = true

  fn rules(before: State, after: State, edit tx: Tx) {
    // A new table won't compile until it's listed here.
    State { places, notes } = after

    tx.guard_rule(
      "places are only added, and only by a dispatcher",
      places.is_allowed_change(before.places, tx),
    )

    tx.guard_rule("only a dispatcher changes a note", notes.is_allowed_change(before.notes, tx))
  }
}
