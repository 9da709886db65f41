// The stored data, and the rules that every change has to pass. Each table is private to its own
// module, which decides who may read it.
import server/saved_state { Tx }
import server/store
import ./notes { Notes }
import ./places { Places }
import ./tips { Tips, max_tips_per_driver }

pub type State {
  pub places: Places = Places(),
  pub notes: Notes = Notes(),
  pub tips: Tips = Tips(),
}

pub State is store.Tables

pub const database = saved_state.Database<State>.new()

pub State is saved_state.Stored {
  keeps_members = true

  fn rules(before: State, after: State, edit tx: Tx) {
    // A new table won't compile until it's listed here.
    State { places, notes, tips } = after

    tx.guard_rule(
      "places are only added, and only by a dispatcher",
      places.is_allowed_change(before.places, tx),
    )

    tx.guard_rule("only a dispatcher changes a note", notes.is_allowed_change(before.notes, tx))

    tx.guard_rule("nobody tips in another driver's name", tips.is_allowed_change(before.tips, tx))

    // A request may break this rule. It has a message, so the client gets 409 and not 500.
    tx.guard_rule(
      "a driver has at most 20,000 tips",
      tips.count_from(tx.user_id) <= max_tips_per_driver,
      message: "You have too many tips.",
    )
  }
}
