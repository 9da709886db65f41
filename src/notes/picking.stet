// Picks the note that applies at a place.
//
// A name with `standing` in it goes by standing notes alone. One that ends in `_on` or `_today`
// goes by temporary notes too, and so gives what a driver is told on that date. The wrong one can
// give away a standing code that a temporary one hides.
part of notes

// Whether `found` is the nearest standing note at or around the place, or is none because there's
// no such note.
pub spec fn Notes.is_nearest_standing(self, found: PlacedNote?, place: Path, topic: Topic) -> Bool {
  if found is some(it)
      and not (it.place.covers(place)
        and @own_standing(it.place, topic) == some(it.note)
        and it.last_day is none) {
    return false
  }

  every other: Path {
    if other.covers(place) and @own_standing(other, topic) is not none {
      found is some(it) and other.covers(it.place)
    }
  }
}

// This may be private, so package.stet says who may call it.
pub fn Notes.nearest_standing(self, place: Path, topic: Topic) -> PlacedNote? {
  // A door's own exception beats anything that it would inherit.
  claim if @own_standing(place, topic) is some(own) { result is some(found) and found.note == own }

  // The result was published at the place or around it, and never next door.
  claim if result is some(found) {
    found.place.covers(place)
      and @own_standing(found.place, topic) == some(found.note)
      and found.last_day is none
  }

  // No note around the place is missed, or is nearer than the result.
  claim every other: Path {
    if other.covers(place) and @own_standing(other, topic) is not none {
      result is some(found) and other.covers(found.place)
    }
  }

  decreases Int(place.level())

  if @rows.get((place, topic.name)) is some(note) { return PlacedNote { place, note } }
  @nearest_standing(try place.parent(), topic)
}

// The standing note that applies at a place, even if it's private.
pub fn Notes.standing_note(self, _by: Dispatcher, place: Path, topic: Topic) -> PlacedNote? {
  claim @is_nearest_standing(result, place, topic)

  @nearest_standing(place, topic)
}

pub spec fn Notes.standing_advice(self, place: Path, topic: Topic) -> Advice? {
  @nearest_standing(place, topic)?.note.advice
}

// The narrowest level that a place's standing note reaches on the way in to a door, before another
// note takes over.
pub fn Notes.standing_reach(self, by: Dispatcher, place: Path, door: Path, topic: Topic) -> Level {
  claim Int(result) <= Int(door.level())
  claim if place.covers(door) {
    every at: Path {
      if place.covers(at) and at.covers(door) {
        (Int(at.level()) <= Int(result)) == not @has_standing_override(place, at, topic)
      }
    }
  }

  decreases Int(door.level())

  if door == place { return door.level() }
  parent = door.parent() else return door.level()
  so_far = @standing_reach(by, place, parent, topic)
  if so_far == parent.level() and not @rows.has((door, topic.name)) { door.level() } else { so_far }
}

// Whether a standing note further inside the place wins at `at`.
pub spec fn Notes.has_standing_override(self, place: Path, at: Path, topic: Topic) -> Bool {
  any inner: Path {
    inner != place
      and place.covers(inner)
      and inner.covers(at)
      and @own_standing(inner, topic) is not none
  }
}

// A place's own note for a date, which is its temporary one if it has both.
pub spec fn Notes.own_on(self, place: Path, topic: Topic, date: Date, today: Date) -> PlacedNote? {
  if @temporary.own(place, topic, date, today) is some(it) {
    return PlacedNote { place, note: it.note, last_day: it.period.last_day }
  }

  PlacedNote { place, note: try @own_standing(place, topic) }
}

// Whether `found` is the nearest note for that date at or around the place, or is none because
// there's no such note.
pub spec fn Notes.is_nearest_on(
  self,
  found: PlacedNote?,
  place: Path,
  topic: Topic,
  date: Date,
  today: Date,
) -> Bool {
  if found is some(it)
      and not (it.place.covers(place) and @own_on(it.place, topic, date, today) == found) {
    return false
  }

  every other: Path {
    if other.covers(place) and @own_on(other, topic, date, today) is not none {
      found is some(it) and other.covers(it.place)
    }
  }
}

// This may be private, so package.stet says who may call it.
pub fn Notes.nearest_on(self, place: Path, topic: Topic, date: Date, today: Date) -> PlacedNote? {
  // A door's own exception, standing or temporary, beats anything that it would inherit.
  claim if @own_on(place, topic, date, today) is some(own) { result == some(own) }
  claim @is_nearest_on(result, place, topic, date, today)

  // Temporary advice is never given for a day outside its dates, or once it has ended.
  claim if result is some(found) {
    match found.last_day {
      none => @own_standing(found.place, topic) == some(found.note)
      some(last_day) => @temporary.stored((found.place, topic.name, last_day)) is some(it)
        and it.note == found.note
        and it.period.first_day <= date <= last_day
        and today <= last_day
    }
  }

  decreases Int(place.level())

  if @temporary.own(place, topic, date, today) is some(found) {
    return PlacedNote { place, note: found.note, last_day: found.period.last_day }
  }

  if @rows.get((place, topic.name)) is some(note) { return PlacedNote { place, note } }
  @nearest_on(try place.parent(), topic, date, today)
}

// The note that applies at a place today, even if it's private.
pub fn Notes.note_today(
  self,
  _by: Dispatcher,
  place: Path,
  topic: Topic,
  today: Date,
) -> PlacedNote? {
  claim @is_nearest_on(result, place, topic, today, today)

  @nearest_on(place, topic, today, today)
}

pub spec fn Notes.advice_today(self, place: Path, topic: Topic, today: Date) -> Advice? {
  @nearest_on(place, topic, today, today)?.note.advice
}

pub spec fn Notes.applies_on(self, advice: Advice, place: Path, date: Date, today: Date) -> Bool {
  any topic in Topic.all {
    @nearest_on(place, topic, date, today) is some(found) and found.note.advice == advice
  }
}

// All that today's sheet tells of a stop's entry notes: the instructions that apply, and their last
// day if they're temporary.
pub spec fn Notes.entry_today(self, stop: Path, today: Date) -> (Advice, Date?)? {
  found = try @nearest_on(stop, :entry, today, today)
  (found.note.advice, found.last_day)
}

// Whether this temporary note is the one that applies at a place today.
pub spec fn Notes.is_temporary_note_today(
  self,
  it: TemporaryNote,
  place: Path,
  topic: Topic,
  today: Date,
) -> Bool {
  @nearest_on(place, topic, today, today) is some(found)
    and found.last_day is some(last_day)
    and @temporary.stored((found.place, topic.name, last_day)) == some(it)
}

pub fn Notes.temporary_note_today(
  self,
  _by: Dispatcher,
  place: Path,
  topic: Topic,
  today: Date,
) -> TemporaryNote? {
  claim every it: TemporaryNote {
    (result == some(it)) == @is_temporary_note_today(it, place, topic, today)
  }

  found = try @nearest_on(place, topic, today, today)
  @temporary.own(found.place, topic, today, today)
}

// The note that applies at a place today, if every driver may read it.
pub fn Notes.public_note_today(self, place: Path, topic: Topic, today: Date) -> PlacedNote? {
  claim if result is some(found) { found.note.advice is not :entry(_) }
  claim if @is_filed_by_topic() {
    if topic == :entry {
      result is none
    } else {
      @is_nearest_on(result, place, topic, today, today)
    }
  }

  found = try @nearest_on(place, topic, today, today)
  if found.note.advice.is_private() { none } else { found }
}

// Whether a tip would only repeat today's temporary advice at its place. That may be private, so a
// driver mustn't learn the answer.
pub fn Notes.is_echo(self, advice: Advice, place: Path, today: Date) -> Bool {
  claim result
    == (@nearest_on(place, advice.topic(), today, today) is some(found)
      and found.last_day is not none
      and found.note.advice == advice
      and @standing_advice(place, advice.topic()) != some(advice))

  current = @nearest_on(place, advice.topic(), today, today) else return false
  current.last_day is not none
    and current.note.advice == advice
    and @nearest_standing(place, advice.topic())?.note.advice != some(advice)
}
