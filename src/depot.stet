// Which day it is at the depot.
import settings
import time { Date }
import zone { Zone }

// Only `today` makes one, so a date that a driver sends can't be passed off as today's.
pub check Today { pub readonly date: Date }

pub fn today() -> Today {
  claim any settings.Given<Zone>.get() returned depot_zone {
    any Clock.now() returned now { result.date == depot_zone.to_local(now).date }
  }

  Today { date: date_at(Clock.now()) }
}

// Inside a change, pass `tx.now`.
pub fn date_at(now: Moment) -> Date { calendar().date_at(now) }

// Gives the depot's date at any time. Pass one down to code that dates many tips, since the proofs
// about those don't go through if the setting is read afresh for each.
pub data Calendar { zone: Frozen<Zone> }

pub fn calendar() -> Calendar { Calendar { zone: settings.Given<Zone>.get() } }

pub fn Calendar.date_at(self, time: Moment) -> Date {
  claim result == @zone.to_local(time).date

  @zone.to_local(time).date
}
