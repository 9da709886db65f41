// Notes for certain days. src/notes/picking.stet decides whether one applies at a place.
import error
import time { Date }
import server/saved_state { Tx }
import server/store
import ./access { Dispatcher }
import ./advice { Advice, Topic }
import ./depot
import ./notes { Note }
import ./paging { Page, Wanted }
import ./paths { Path }
import ./walks

const max_days_ahead = 365

// Both days are included.
pub data Period { first_day: Date, last_day: Date }

pub spec fn Period.includes(self, date: Date) -> Bool { @first_day <= date <= @last_day }

fn Period.overlaps(self, other: Period) -> Bool {
  @first_day <= other.last_day and other.first_day <= @last_day
}

fn Period.may_be_published(self, today: Date) -> Bool {
  today <= @first_day <= @last_day and @last_day.day_number() - today.day_number() <= max_days_ahead
}

fn has_ended(last_day: Date, today: Date) -> Bool { last_day < today }

pub data TemporaryNote { id: Text, place: Path, period: Period, note: Note }

// A place, the name of a topic, and a last day. Notes there never overlap, so the only one that can
// be for some day is the first that doesn't end before it.
pub type TemporaryKey = (Path, Text, Date)

data Row { id: Text, first_day: Date, note: Note }

fn Row.with_key(self, key: TemporaryKey) -> TemporaryNote {
  period = Period { first_day: @first_day, last_day: key.2 }
  TemporaryNote { id: @id, place: key.0, period, note: @note }
}

data TemporaryIndexes {
  id: store.Index<Text>,
  start: store.Index<(Date, Text)>,
  end: store.Index<Int>,
}

TemporaryIndexes is store.Indexes<TemporaryKey, Row> {
  fn add_keys(edit self, key: TemporaryKey, row: Row) {
    @id.add_unique(row.id)
    @start.add((row.first_day, row.id))  // Ids sort in the order that they were made.
    @end.add(key.2.day_number())
  }
}

pub type TemporaryNotes {
  rows: store.Table<TemporaryKey, Row, store.InMemory, TemporaryIndexes> = store.Table(),
}

pub TemporaryNotes is store.Tables

pub fn TemporaryNotes.new() -> TemporaryNotes { TemporaryNotes {} }

pub spec fn TemporaryNotes.is_filed_by_topic(self) -> Bool {
  every key: TemporaryKey {
    if @rows.row(key) is some(row) { key.1 == row.note.advice.topic().name }
  }
}

pub spec fn TemporaryNotes.stored(self, key: TemporaryKey) -> TemporaryNote? {
  (try @rows.row(key)).with_key(key)
}

// Whether each note has a day, and no two at one place and topic share one.
pub spec fn TemporaryNotes.has_no_overlaps(self) -> Bool {
  every key: TemporaryKey {
    if @rows.row(key) is some(row) {
      row.first_day <= key.2 and every earlier: Date {
        if earlier < key.2 and @rows.row((key.0, key.1, earlier)) is not none {
          earlier < row.first_day
        }
      }
    }
  }
}

// The proofs' assumption about the store (src/walks.stet), for every walk through these notes.
pub spec fn walks_start_right() -> Bool {
  every start: TemporaryKey {
    prefix: store.Prefix<TemporaryKey> = start
    walks.starts_right(prefix, key => key < start)
  }
}

// The first of a place's own notes on a topic that shares a day with the period.
fn TemporaryNotes.during(self, place: Path, topic: Topic, period: Period) -> TemporaryNote? {
  claim if result is some(found) {
    @stored((place, topic.name, found.period.last_day)) == result and found.period.overlaps(period)
  }

  claim if walks_start_right() and @has_no_overlaps() {
    every last_day: Date {
      if @stored((place, topic.name, last_day)) is some(it) and it.period.overlaps(period) {
        result is some(found) and found.period.last_day <= last_day
      }
    }
  }

  row = try @rows.all().from((place, topic.name, period.first_day)).next()
  key = row.key()
  if key.0 != place or key.1 != topic.name { return none }
  found = row.value().with_key(key)
  if found.period.overlaps(period) { found } else { none }
}

// A place's own note for a date, even if it's private. One that has ended is for no date, even
// before it's deleted.
pub fn TemporaryNotes.own(
  self,
  place: Path,
  topic: Topic,
  date: Date,
  today: Date,
) -> TemporaryNote? {
  claim if result is some(found) {
    @stored((place, topic.name, found.period.last_day)) == result
      and found.period.includes(date)
      and today <= found.period.last_day
  }

  // No note for that date is missed.
  claim if walks_start_right() and @has_no_overlaps() {
    every last_day: Date {
      if @stored((place, topic.name, last_day)) is some(it)
          and it.period.includes(date)
          and today <= last_day {
        result == some(it)
      }
    }
  }

  found = try @during(place, topic, Period { first_day: date, last_day: date })
  if has_ended(found.period.last_day, today) { none } else { found }
}

// Fails with 400 `bad_period` or 409 `overlap`.
pub fn TemporaryNotes.publish(edit self, _by: Dispatcher, new: TemporaryNote, today: Date) {
  spec key = (new.place, new.note.advice.topic().name, new.period.last_day)
  claim if succeeds { @stored(key) == some(new) and (old self).stored(key) is none }
  claim @rows.differs_only_at(old @rows, key)
  claim if fails { identical(self, old self) }

  // It's refused just when its days are out of range, or another note there has one of them.
  claim if walks_start_right() and (old self).has_no_overlaps() {
    Period { first_day, last_day } = new.period
    is_in_range =
      today <= first_day <= last_day and last_day.day_number() <= today.day_number() + 365
    @has_no_overlaps()
      and succeeds
        == (is_in_range and every other_last: Date {
          if (old self).stored((key.0, key.1, other_last)) is some(other) {
            other_last < first_day or last_day < other.period.first_day
          }
        })
  }

  error.check(
    new.period.may_be_published(today),
    "the days must be in order, from today on, and within 365 days of today",
    code: "bad_period",
  )

  topic = new.note.advice.topic()
  if @during(new.place, topic, new.period) is not none { fail error.conflict(code: "overlap") }
  row = Row { id: new.id, first_day: new.period.first_day, note: new.note }
  @rows.insert((new.place, topic.name, new.period.last_day), row)
}

// Returns false if there's no such note, or it has ended.
pub fn TemporaryNotes.cancel(edit self, _by: Dispatcher, id: Str, today: Date) -> Bool {
  claim every key: TemporaryKey {
    is_meant = (old @rows).row(key) is some(row) and row.id == id and today <= key.2
    @rows.row(key) == if is_meant { none } else { (old @rows).row(key) }
  }

  (key, _) = @rows.find(it => it.id, id) else return false
  if has_ended(key.2, today) { return false }
  @rows.remove(key)
  true
}

// Those that haven't ended, by first day and then in the order that they were published.
pub fn TemporaryNotes.list(
  self,
  _by: Dispatcher,
  today: Date,
  wanted: Wanted,
) -> Page<TemporaryNote> {
  rows = @rows.all_by(it => it.start)
  paging.reply(rows.page<TemporaryNote>(wanted.from, wanted.limit, (key, row) => {
    if has_ended(key.2, today) { none } else { row.with_key(key) }
  }))
}

// Those on a topic, at a place or inside it, that haven't ended. They're in the order of `list`.
pub fn TemporaryNotes.within(
  self,
  _by: Dispatcher,
  place: Path,
  topic: Topic,
  today: Date,
) -> List<TemporaryNote> {
  var found = List<TemporaryNote>()
  for row in @rows.all().from(place) {
    key = row.key()
    if not place.covers(key.0) { break }
    if key.1 == topic.name and not has_ended(key.2, today) { found.push(row.value().with_key(key)) }
  }

  found.sorted_by(it => (it.period.first_day, it.id[..]))
}

pub fn TemporaryNotes.ended(self, today: Date) -> List<TemporaryKey> {
  claim every key: TemporaryKey {
    result.has(key) == (@rows.row(key) is not none and key.2 < today)
  }

  @rows.all_by(it => it.end).before(today.day_number()).keys()
}

pub fn TemporaryNotes.remove_if_ended(edit self, key: TemporaryKey, today: Date) {
  claim @rows.row(key) == if key.2 < today { none } else { (old @rows).row(key) }
  claim @rows.differs_only_at(old @rows, key)

  if has_ended(key.2, today) { @rows.remove(key) }
}

pub fn TemporaryNotes.is_allowed_change(self, before: TemporaryNotes, tx: Tx) -> Bool {
  @rows.all_changes(before.rows, (key, _, now) => {
    access.is_dispatcher(tx.role) or (now is none and has_ended(key.2, depot.date_at(tx.now)))
  })
}
