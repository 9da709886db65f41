// Published notes, and which of them applies at a place.
//
// A name with `standing` in it goes by standing notes alone. One that ends in `_on` or `_today`
// goes by temporary notes too, and so gives what a driver is told on that date.
import json { Json }
import time { Date }
import server/saved_state { Tx }
import server/store
import ./access { Dispatcher }
import ./advice { Advice, Topic }
import ./paths { Level, Path }
import ./rounds { Round }
import ./temporary_notes { TemporaryNote, TemporaryNotes }

pub data Note { advice: Advice, published_by: Text, published_at: Moment }

// `rows` has the standing notes, by place and the name of a topic.
pub type Notes {
  rows: store.Table<(Path, Text), Note> = store.Table(),
  pub temporary: TemporaryNotes = TemporaryNotes(),
}

pub Notes is store.Tables

pub fn Notes.new() -> Notes { Notes {} }

// A note, and the place that it was published at. Only a temporary note has a last day.
pub data PlacedNote { place: Path, note: Note, last_day: Date? = none }

pub spec fn Notes.own_standing(self, place: Path, topic: Topic) -> Note? {
  @rows.row((place, topic.name))
}

pub spec fn Notes.differs_only_at(self, was: Notes, place: Path, topic: Topic) -> Bool {
  @rows.differs_only_at(was.rows, (place, topic.name)) and identical(@temporary, was.temporary)
}

// Whether each note is stored under the topic that it's about. `State.rules` keeps this true.
pub spec fn Notes.is_filed_by_topic(self) -> Bool {
  @temporary.is_filed_by_topic() and every key: (Path, Text) {
    if @rows.row(key) is some(note) { key.1 == note.advice.topic().name }
  }
}

// Whether `found` is the nearest standing note at or around the place, or is none because there's
// no such note.
pub spec fn Notes.is_nearest_standing(self, found: PlacedNote?, place: Path, topic: Topic) -> Bool {
  if found is some(it)
      and not (it.place.covers(place)
        and @own_standing(it.place, topic) == some(it.note)
        and it.last_day is none) {
    return false
  }

  every other: Path {
    if other.covers(place) and @own_standing(other, topic) is not none {
      found is some(it) and other.covers(it.place)
    }
  }
}

fn Notes.nearest_standing(self, place: Path, topic: Topic) -> PlacedNote? {
  // A door's own exception beats anything that it would inherit.
  claim if @own_standing(place, topic) is some(own) { result is some(found) and found.note == own }

  // The result was published at the place or around it, and never next door.
  claim if result is some(found) {
    found.place.covers(place)
      and @own_standing(found.place, topic) == some(found.note)
      and found.last_day is none
  }

  // No note around the place is missed, or is nearer than the result.
  claim every other: Path {
    if other.covers(place) and @own_standing(other, topic) is not none {
      result is some(found) and other.covers(found.place)
    }
  }

  decreases Int(place.level())

  if @rows.get((place, topic.name)) is some(note) { return PlacedNote { place, note } }
  @nearest_standing(try place.parent(), topic)
}

// The standing note that applies at a place, even if it's private.
pub fn Notes.standing_note(self, _by: Dispatcher, place: Path, topic: Topic) -> PlacedNote? {
  claim @is_nearest_standing(result, place, topic)

  @nearest_standing(place, topic)
}

// A place's own note for a date, which is its temporary one if it has both.
pub spec fn Notes.own_on(self, place: Path, topic: Topic, date: Date, today: Date) -> PlacedNote? {
  if @temporary.own(place, topic, date, today) is some(it) {
    return PlacedNote { place, note: it.note, last_day: it.period.last_day }
  }

  PlacedNote { place, note: try @own_standing(place, topic) }
}

// Whether `found` is the nearest note for that date at or around the place, or is none because
// there's no such note.
pub spec fn Notes.is_nearest_on(
  self,
  found: PlacedNote?,
  place: Path,
  topic: Topic,
  date: Date,
  today: Date,
) -> Bool {
  if found is some(it)
      and not (it.place.covers(place) and @own_on(it.place, topic, date, today) == found) {
    return false
  }

  every other: Path {
    if other.covers(place) and @own_on(other, topic, date, today) is not none {
      found is some(it) and other.covers(it.place)
    }
  }
}

fn Notes.nearest_on(self, place: Path, topic: Topic, date: Date, today: Date) -> PlacedNote? {
  // A door's own exception, standing or temporary, beats anything that it would inherit.
  claim if @own_on(place, topic, date, today) is some(own) { result == some(own) }
  claim @is_nearest_on(result, place, topic, date, today)

  // Temporary advice is never given for a day outside its dates, or once it has ended.
  claim if result is some(found) {
    match found.last_day {
      none => @own_standing(found.place, topic) == some(found.note)
      some(last_day) => @temporary.stored((found.place, topic.name, last_day)) is some(it)
        and it.note == found.note
        and it.period.first_day <= date <= last_day
        and today <= last_day
    }
  }

  decreases Int(place.level())

  if @temporary.own(place, topic, date, today) is some(found) {
    return PlacedNote { place, note: found.note, last_day: found.period.last_day }
  }

  if @rows.get((place, topic.name)) is some(note) { return PlacedNote { place, note } }
  @nearest_on(try place.parent(), topic, date, today)
}

// The note that applies at a place today, even if it's private.
pub fn Notes.note_today(
  self,
  _by: Dispatcher,
  place: Path,
  topic: Topic,
  today: Date,
) -> PlacedNote? {
  claim @is_nearest_on(result, place, topic, today, today)

  @nearest_on(place, topic, today, today)
}

// Whether this temporary note is the one that applies at a place today.
pub spec fn Notes.is_temporary_note_today(
  self,
  it: TemporaryNote,
  place: Path,
  topic: Topic,
  today: Date,
) -> Bool {
  @nearest_on(place, topic, today, today) is some(found)
    and found.last_day is some(last_day)
    and @temporary.stored((found.place, topic.name, last_day)) == some(it)
}

pub fn Notes.temporary_note_today(
  self,
  _by: Dispatcher,
  place: Path,
  topic: Topic,
  today: Date,
) -> TemporaryNote? {
  claim every it: TemporaryNote {
    (result == some(it)) == @is_temporary_note_today(it, place, topic, today)
  }

  found = try @nearest_on(place, topic, today, today)
  @temporary.own(found.place, topic, today, today)
}

// The note that applies at a place today, if every driver may read it.
pub fn Notes.public_note_today(self, place: Path, topic: Topic, today: Date) -> PlacedNote? {
  claim if result is some(found) { found.note.advice is not :entry(_) }
  claim if @is_filed_by_topic() {
    if topic == :entry {
      result is none
    } else {
      @is_nearest_on(result, place, topic, today, today)
    }
  }

  found = try @nearest_on(place, topic, today, today)
  if found.note.advice.is_private() { none } else { found }
}

// Whether a tip would only repeat today's temporary advice at its place. That may be private, so a
// driver mustn't learn the answer.
pub fn Notes.is_echo(self, advice: Advice, place: Path, today: Date) -> Bool {
  claim result
    == (@nearest_on(place, advice.topic(), today, today) is some(found)
      and found.last_day is not none
      and found.note.advice == advice
      and @standing_advice(place, advice.topic()) != some(advice))

  current = @nearest_on(place, advice.topic(), today, today) else return false
  current.last_day is not none
    and current.note.advice == advice
    and @nearest_standing(place, advice.topic())?.note.advice != some(advice)
}

// How a tip compares with the standing note that applies at its place.
pub type NoteSays = same | different
pub NoteSays is Json

// Is none if there's nothing to tell. The answer would confirm a guessed code, so for entry
// instructions it's only given to a dispatcher, or where today's sheet has the standing note.
pub fn Notes.says(self, by: Dispatcher?, round: Round, advice: Advice, place: Path) -> NoteSays? {
  if advice.is_private() and by is none {
    if not (round.is_today() and round.stops.has(place)) { return none }
    if @nearest_on(place, :entry, round.today, round.today)?.last_day is not none { return none }
  }

  standing = try @nearest_standing(place, advice.topic())
  if standing.note.advice == advice { :same } else { :different }
}

pub spec fn Notes.standing_advice(self, place: Path, topic: Topic) -> Advice? {
  @nearest_standing(place, topic)?.note.advice
}

// All that today's sheet tells of a stop's entry notes: the instructions that apply, and their last
// day if they're temporary.
pub spec fn Notes.entry_on_sheet(self, stop: Path, today: Date) -> (Advice, Date?)? {
  found = try @nearest_on(stop, :entry, today, today)
  (found.note.advice, found.last_day)
}

pub spec fn Notes.advice_today(self, place: Path, topic: Topic, today: Date) -> Advice? {
  @nearest_on(place, topic, today, today)?.note.advice
}

pub spec fn Notes.applies_on(self, advice: Advice, place: Path, date: Date, today: Date) -> Bool {
  any topic in Topic.all {
    @nearest_on(place, topic, date, today) is some(found) and found.note.advice == advice
  }
}

// Whether the note that applies at a place on that date is a temporary one with this last day.
pub spec fn Notes.applies_until(
  self,
  last_day: Date,
  place: Path,
  topic: Topic,
  date: Date,
  today: Date,
) -> Bool {
  @nearest_on(place, topic, date, today) is some(found) and found.last_day == some(last_day)
}

// Whether the driver should be given this advice for the stop at that position.
pub spec fn Notes.is_due(self, round: Round, at: Int, advice: Advice) -> Bool {
  0 <= at < round.stops.size
    and @applies_on(advice, round.stops[at], round.date, round.today)
    and (round.is_today() or advice is not :entry(_))
}

pub fn Notes.for_stop(self, round: Round, at: Int) -> List<Advice> {
  require 0 <= at < round.stops.size
  claim every advice: Advice { result.has(advice) == @is_due(round, at, advice) }

  Topic.all
    .filter_map(topic => @nearest_on(round.stops[at], topic, round.date, round.today)?.note.advice)
    .filter(advice => round.is_today() or not advice.is_private())
}

// Warns a driver that a stop's advice on a topic is temporary.
pub data Warning { topic: Topic, last_day: Date }
pub Warning is Json

pub fn Notes.warnings(self, round: Round, at: Int) -> List<Warning> {
  require 0 <= at < round.stops.size
  claim every it: Warning {
    result.has(it)
      == (@applies_until(it.last_day, round.stops[at], it.topic, round.date, round.today)
        and (round.is_today() or it.topic != :entry))
  }

  Topic.all.filter_map(topic => @warning(round, round.stops[at], topic))
}

fn Notes.warning(self, round: Round, stop: Path, topic: Topic) -> Warning? {
  if topic == :entry and not round.is_today() { return none }
  found = try @nearest_on(stop, topic, round.date, round.today)
  Warning { topic, last_day: try found.last_day }
}

// What a stop gets depends only on the notes for the round's date at it and around it. Of entry
// notes, it depends only on the one that applies, and only if the round is today's.
pub proof fn stop_ignores_other_notes(one: Notes, other: Notes, round: Round, at: Int) {
  require 0 <= at < round.stops.size, one.is_filed_by_topic(), other.is_filed_by_topic()
  require every place: Path {
    every topic: Topic {
      if place.covers(round.stops[at]) and topic != :entry {
        one.own_on(place, topic, round.date, round.today)
          == other.own_on(place, topic, round.date, round.today)
      }
    }
  }

  require if round.is_today() {
    one.entry_on_sheet(round.stops[at], round.today)
      == other.entry_on_sheet(round.stops[at], round.today)
  }

  claim one.for_stop(round, at) == other.for_stop(round, at)
  claim one.warnings(round, at) == other.warnings(round, at)

  prove every topic: Topic {
    if topic != :entry {
      one.nearest_on(round.stops[at], topic, round.date, round.today)
        == other.nearest_on(round.stops[at], topic, round.date, round.today)
    }
  }

  // Without this, the claim about warnings takes a long search.
  prove every topic: Topic {
    one.warning(round, round.stops[at], topic) == other.warning(round, round.stops[at], topic)
  }
}

// The narrowest level that a place's note reaches on the way in to a door, before another note
// takes over.
pub fn Notes.standing_reach(self, by: Dispatcher, place: Path, door: Path, topic: Topic) -> Level {
  claim Int(result) <= Int(door.level())
  claim if place.covers(door) {
    every at: Path {
      if place.covers(at) and at.covers(door) {
        (Int(at.level()) <= Int(result)) == not @has_standing_override(place, at, topic)
      }
    }
  }

  decreases Int(door.level())

  if door == place { return door.level() }
  parent = door.parent() else return door.level()
  so_far = @standing_reach(by, place, parent, topic)
  if so_far == parent.level() and not @rows.has((door, topic.name)) { door.level() } else { so_far }
}

// Whether a note further inside the place wins at `at`.
pub spec fn Notes.has_standing_override(self, place: Path, at: Path, topic: Topic) -> Bool {
  any inner: Path {
    inner != place
      and place.covers(inner)
      and inner.covers(at)
      and @own_standing(inner, topic) is not none
  }
}

// The notes further inside a place, which win there over whatever it says.
pub fn Notes.standing_exceptions(
  self,
  _by: Dispatcher,
  place: Path,
  topic: Topic,
) -> List<PlacedNote> {
  var found = List<PlacedNote>()
  for row in @rows.all().after(place) {
    (inner, inner_topic) = row.key()
    if not place.covers(inner) { break }
    if inner_topic == topic.name { found.push(PlacedNote { place: inner, note: row.value() }) }
  }

  found
}

// Notes further inside are kept, even those that now say the same, since they'll be exceptions
// again if this one changes.
pub fn Notes.publish(edit self, by: Dispatcher, place: Path, advice: Advice, now: Moment) {
  claim @own_standing(place, advice.topic())?.advice == some(advice)
  claim @rows.differs_only_at(old @rows, (place, advice.topic().name))

  @rows.put((place, advice.topic().name), Note { advice, published_by: by.id, published_at: now })
}

// Returns the note, or none if the place had none of its own.
pub fn Notes.withdraw(edit self, _by: Dispatcher, place: Path, topic: Topic) -> Note? {
  claim @rows.differs_only_at(old @rows, (place, topic.name))

  note = try @rows.get((place, topic.name))
  @rows.remove((place, topic.name))
  note
}

pub fn Notes.is_allowed_change(self, before: Notes, tx: Tx) -> Bool {
  @rows.all_changes(before.rows, (_, _, _) => access.is_dispatcher(tx.role))
}
