// Deletes rows that have grown too old by the depot's date. This only frees their space, since
// whatever reads them checks their age.
//
// `jobs.when_due` won't do here, since an index can't know the depot's zone. And `jobs.every` makes
// just one change, which years of rows wouldn't fit in.
import time { Date }
import server/rules
import ./depot
import ./state { database, State }

// Sweeps at once, and then every minute until the server stops. Both functions are given today's
// date. A row may change after it's found, so `remove_if_old` has to check its age again.
pub fn every_minute<K: Copy + Owned>(
  find_old: fn(State, Date) -> List<K>,
  remove_if_old: pure fn(edit State, K, Date),
) {
  loop {
    keys = find_old(database.state(), depot.today().date)
    for batch in keys.chunks(100) {
      database.change(rules.no_caller(), (state, tx) => {
        tx.allow_when_full()
        for key in batch { remove_if_old(edit state, key, depot.date_at(tx.now)) }
      })
    }

    if Timer.sleep(1m) is not :woke { break }
  }
}
