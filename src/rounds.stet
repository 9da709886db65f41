// The stops that are assigned to each driver on each day.
import time { Date }
import server/saved_state { Tx }
import server/store
import ./access { Dispatcher }
import ./paths { Path }

// By driver and date. The stops are in the order that they're driven.
pub type Rounds { rows: store.Table<(Text, Date), List<Path>> = store.Table() }
pub Rounds is store.Tables

pub fn Rounds.new() -> Rounds { Rounds {} }

// Replaces the driver's whole round for that day.
pub fn Rounds.assign(edit self, _by: Dispatcher, driver: Str, date: Date, stops: [Path]) {
  if stops.is_empty() { @rows.remove((driver, date)) } else { @rows.put((driver, date), stops) }
}

pub fn Rounds.stops(self, _by: Dispatcher, driver: Str, date: Date) -> List<Path> {
  @rows.get((driver, date)) else []
}

pub fn Rounds.is_allowed_change(self, before: Rounds, tx: Tx) -> Bool {
  @rows.all_changes(before.rows, (_, _, _) => access.is_dispatcher(tx.role))
}
