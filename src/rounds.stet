// The stops that are assigned to each driver on each day.
import time { Date }
import server/http { SignedIn }
import server/saved_state { Tx }
import server/store
import ./access { Dispatcher }
import ./depot { Today }
import ./paths { Path }

const days_kept = 90

pub fn is_too_old(date: Date, today: Date) -> Bool {
  claim result == (date.day_number() + 90 <= today.day_number())

  today.day_number() - date.day_number() >= days_kept
}

// A driver and a date.
pub type RoundKey = (Text, Date)

data RoundIndexes { day: store.Index<Int> }

RoundIndexes is store.Indexes<RoundKey, List<Path>> {
  fn add_keys(edit self, key: RoundKey, _stops: List<Path>) { @day.add(key.1.day_number()) }
}

// The stops are in the order that they're driven.
pub type Rounds {
  rows: store.Table<RoundKey, List<Path>, store.InMemory, RoundIndexes> = store.Table(),
}

pub Rounds is store.Tables

pub fn Rounds.new() -> Rounds { Rounds {} }

pub spec fn Rounds.assigned(self, driver: Str, date: Date) -> List<Path> {
  @rows.row((driver, date)) else []
}

// A round that's too old has no stops, even before it's deleted.
pub spec fn Rounds.shown(self, driver: Str, date: Date, today: Today) -> List<Path> {
  if is_too_old(date, today.date) { [] } else { @assigned(driver, date) }
}

// Replaces the driver's whole round for that day.
pub fn Rounds.assign(edit self, _by: Dispatcher, driver: Str, date: Date, stops: [Path]) {
  claim @assigned(driver, date) == stops
  claim @rows.differs_only_at(old @rows, (driver, date))

  if stops.is_empty() { @rows.remove((driver, date)) } else { @rows.put((driver, date), stops) }
}

pub fn Rounds.stops(self, _by: Dispatcher, driver: Str, date: Date, today: Today) -> List<Path> {
  claim result == @shown(driver, date, today)

  @read(driver, date, today)
}

fn Rounds.read(self, driver: Str, date: Date, today: Today) -> List<Path> {
  if is_too_old(date, today.date) { return [] }
  @rows.get((driver, date)) else []
}

// A caller's own stops on one day. Only `Rounds.own` makes one, and nothing else gets a driver any
// entry instructions.
pub check Round {
  pub readonly stops: List<Path>,
  pub readonly date: Date,
  pub readonly today: Date,
}

pub fn Round.is_today(self) -> Bool { @date == @today }

pub fn Rounds.own(self, caller: SignedIn<Text>, date: Date, today: Today) -> Round {
  claim result.stops == @shown(caller.id, date, today)
  claim result.date == date and result.today == today.date

  Round { stops: @read(caller.id, date, today), date, today: today.date }
}

pub fn Rounds.too_old(self, today: Date) -> List<RoundKey> {
  claim every key: RoundKey {
    result.has(key) == (@rows.row(key) is not none and is_too_old(key.1, today))
  }

  @rows.all_by(it => it.day).through(today.day_number() - days_kept).keys()
}

pub fn Rounds.remove_if_too_old(edit self, key: RoundKey, today: Date) {
  claim @rows.row(key) == if is_too_old(key.1, today) { none } else { (old @rows).row(key) }
  claim @rows.differs_only_at(old @rows, key)

  if is_too_old(key.1, today) { @rows.remove(key) }
}

pub fn Rounds.is_allowed_change(self, before: Rounds, tx: Tx) -> Bool {
  @rows.all_changes(before.rows, (key, _, now) => {
    access.is_dispatcher(tx.role) or (now is none and is_too_old(key.1, depot.date_at(tx.now)))
  })
}
