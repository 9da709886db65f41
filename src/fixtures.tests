// Helpers for tests that use the tables directly, with no server. Scenes have theirs in
// src/scenes.tests.
import server/saved_state { Tx }
import ./access { Dispatcher, Role }
import ./advice { Advice, Entrance }
import ./notes { Note }

pub const rear = Advice.entrance(Entrance { use: "rear" })

// Names that begin with one another, or have bytes that a key's encoding might treat specially.
pub const awkward_names: List<Text> = ["1", "1\u{0}", "1\u{1}", "1 a", "10", "é", "\u{10ffff}"]

// A change that's made for a member with that name and role.
pub fn tx_of(name: Str, role: Role, now: Moment = Moment.epoch()) -> Tx {
  saved_state.fake_tx(name, now, role.rank)
}

// The dispatcher in these tests.
pub fn dee() -> Dispatcher { access.dispatcher_in(tx_of("dee", :dispatcher)) }

pub fn note_of(advice: Advice, published_at: Moment = Moment.epoch()) -> Note {
  Note { advice, published_by: "dee", published_at }
}
