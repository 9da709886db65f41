// Stores the standing notes, beside the temporary ones. src/notes/picking.stet decides which note
// applies at a place.
part notes/picking

import time { Date }
import server/saved_state { Tx }
import server/store
import ./access { Dispatcher }
import ./advice { Advice, Topic }
import ./paths { Level, Path }
import ./temporary_notes { TemporaryNote, TemporaryNotes }

pub data Note { advice: Advice, published_by: Text, published_at: Moment }

// `rows` has the standing notes, by place and the name of a topic.
pub type Notes {
  rows: store.Table<(Path, Text), Note> = store.Table(),
  pub temporary: TemporaryNotes = TemporaryNotes(),
}

pub Notes is store.Tables

pub fn Notes.new() -> Notes { Notes {} }

// A note, and the place that it was published at. Only a temporary note has a last day.
pub data PlacedNote { place: Path, note: Note, last_day: Date? = none }

pub spec fn Notes.own_standing(self, place: Path, topic: Topic) -> Note? {
  @rows.row((place, topic.name))
}

pub spec fn Notes.differs_only_at(self, was: Notes, place: Path, topic: Topic) -> Bool {
  @rows.differs_only_at(was.rows, (place, topic.name)) and identical(@temporary, was.temporary)
}

// Whether each note is stored under the topic that it's about. `State.rules` keeps this true.
pub spec fn Notes.is_filed_by_topic(self) -> Bool {
  @temporary.is_filed_by_topic() and every key: (Path, Text) {
    if @rows.row(key) is some(note) { key.1 == note.advice.topic().name }
  }
}

// The standing notes further inside a place, which win there over whatever it says.
pub fn Notes.standing_exceptions(
  self,
  _by: Dispatcher,
  place: Path,
  topic: Topic,
) -> List<PlacedNote> {
  var found = List<PlacedNote>()
  for row in @rows.all().after(place) {
    (inner, inner_topic) = row.key()
    if not place.covers(inner) { break }
    if inner_topic == topic.name { found.push(PlacedNote { place: inner, note: row.value() }) }
  }

  found
}

// Notes further inside are kept, even those that now say the same, since they'll be exceptions
// again if this one changes.
pub fn Notes.publish(edit self, by: Dispatcher, place: Path, advice: Advice, now: Moment) {
  claim @own_standing(place, advice.topic())?.advice == some(advice)
  claim @rows.differs_only_at(old @rows, (place, advice.topic().name))

  @rows.put((place, advice.topic().name), Note { advice, published_by: by.id, published_at: now })
}

// Returns the note, or none if the place had none of its own.
pub fn Notes.withdraw(edit self, _by: Dispatcher, place: Path, topic: Topic) -> Note? {
  claim @rows.differs_only_at(old @rows, (place, topic.name))

  note = try @rows.get((place, topic.name))
  @rows.remove((place, topic.name))
  note
}

pub fn Notes.is_allowed_change(self, before: Notes, tx: Tx) -> Bool {
  @rows.all_changes(before.rows, (_, _, _) => access.is_dispatcher(tx.role))
}
