// The advice for a driver's round, with each piece given once.
import ./advice { Advice }
import ./notes { Notes }
import ./rounds { Round }

// Each piece of advice, in the order that it's first needed, and the positions in the round of the
// stops that it applies to.
pub type Sheet = Map<Advice, Set<Int>>

pub fn of(notes: Notes, round: Round) -> Sheet {
  // A stop gets all of its own advice, and none of another's.
  claim every at in 0..round.stops.size {
    every advice: Advice {
      is_listed(result, advice, at) == notes.is_due(round, at, advice)
    }
  }

  // Entry instructions are only ever there for today, and for one of the driver's own stops.
  claim every advice, _ in result {
    if advice is :entry(_) {
      round.is_today() and any at in 0..round.stops.size {
        notes.applies_on(advice, round.stops[at], round.today, round.today)
      }
    }
  }

  without_repeats(List.filled_by(round.stops.size, at => notes.for_stop(round, at)))
}

pub spec fn is_listed(sheet: Sheet, advice: Advice, at: Int) -> Bool {
  sheet.get(advice) is some(stops) and stops.has(at)
}

fn without_repeats(by_stop: [List<Advice>]) -> Sheet {
  claim every at in 0..by_stop.size {
    every advice: Advice { is_listed(result, advice, at) == by_stop[at].has(advice) }
  }

  claim every advice, _ in result {
    any at in 0..by_stop.size { by_stop[at].has(advice) }
  }

  var sheet = Sheet()
  for at, all in by_stop {
    invariant every stop: Int {
      every advice: Advice {
        is_listed(sheet, advice, stop) == (0 <= stop < at and by_stop[stop].has(advice))
      }
    }

    add_stop(edit sheet, at, all)
  }

  sheet
}

fn add_stop(edit sheet: Sheet, at: Int, all: [Advice]) {
  claim every stop: Int {
    every advice: Advice {
      is_listed(sheet, advice, stop)
        == (is_listed(old sheet, advice, stop) or (stop == at and all.has(advice)))
    }
  }

  claim every advice: Advice {
    sheet.has(advice) == ((old sheet).has(advice) or all.has(advice))
  }

  for advice in all { _ = sheet.get_or_insert(advice, Set()).add(at) }
}
