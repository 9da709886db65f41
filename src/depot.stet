// Which day it is at the depot.
import settings
import time { Date }
import zone { Zone }

// Only `today` makes one, so a date that a driver sends can't be passed off as today's.
pub check Today { pub readonly date: Date }

pub fn today() -> Today {
  claim any settings.Given<Zone>.get() returned depot_zone {
    any Clock.now() returned now { result.date == depot_zone.to_local(now).date }
  }

  Today { date: date_at(Clock.now()) }
}

// Inside a change, pass `tx.now`.
pub fn date_at(now: Moment) -> Date { settings.Given<Zone>.get().to_local(now).date }
