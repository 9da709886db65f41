// The advice for a driver's round, with each piece given once.
part proofs/sheet

import json { Json }
import time { Date }
import ./advice { Advice, Topic }
import ./notes { Notes }
import ./paths { Path }
import ./rounds { Round }

// Each piece of advice, in the order that it's first needed, and the positions in the round of the
// stops that it applies to.
pub type Sheet = Map<Advice, Set<Int>>

pub fn of(notes: Notes, round: Round) -> Sheet {
  // A stop gets all of its own advice, and none of another's.
  claim every at in 0..round.stops.size {
    every advice: Advice {
      is_listed(result, advice, at) == is_due(notes, round, at, advice)
    }
  }

  // Entry instructions are only ever there for today, and for one of the driver's own stops.
  claim every advice, _ in result {
    if advice is :entry(_) {
      round.is_today() and any at in 0..round.stops.size {
        notes.applies_on(advice, round.stops[at], round.today, round.today)
      }
    }
  }

  without_repeats(List.filled_by(round.stops.size, at => advice_at_stop(notes, round, at)))
}

pub spec fn is_listed(sheet: Sheet, advice: Advice, at: Int) -> Bool {
  sheet.get(advice) is some(stops) and stops.has(at)
}

// Whether the driver should be given this advice for the stop at that position.
pub spec fn is_due(notes: Notes, round: Round, at: Int, advice: Advice) -> Bool {
  0 <= at < round.stops.size
    and notes.applies_on(advice, round.stops[at], round.date, round.today)
    and (round.is_today() or advice is not :entry(_))
}

pub fn advice_at_stop(notes: Notes, round: Round, at: Int) -> List<Advice> {
  require 0 <= at < round.stops.size
  claim every advice: Advice { result.has(advice) == is_due(notes, round, at, advice) }

  Topic.all
    .filter_map(
      topic => notes.nearest_on(round.stops[at], topic, round.date, round.today)?.note.advice
    )
    .filter(advice => round.is_today() or not advice.is_private())
}

fn without_repeats(by_stop: [List<Advice>]) -> Sheet {
  claim every at in 0..by_stop.size {
    every advice: Advice { is_listed(result, advice, at) == by_stop[at].has(advice) }
  }

  claim every advice, _ in result {
    any at in 0..by_stop.size { by_stop[at].has(advice) }
  }

  var sheet = Sheet()
  for at, all in by_stop {
    invariant every stop: Int {
      every advice: Advice {
        is_listed(sheet, advice, stop) == (0 <= stop < at and by_stop[stop].has(advice))
      }
    }

    add_stop(edit sheet, at, all)
  }

  sheet
}

fn add_stop(edit sheet: Sheet, at: Int, all: [Advice]) {
  claim every stop: Int {
    every advice: Advice {
      is_listed(sheet, advice, stop)
        == (is_listed(old sheet, advice, stop) or (stop == at and all.has(advice)))
    }
  }

  claim every advice: Advice {
    sheet.has(advice) == ((old sheet).has(advice) or all.has(advice))
  }

  for advice in all { _ = sheet.get_or_insert(advice, Set()).add(at) }
}

// An item in a stop's `temporary`. It tells the driver that the advice on this topic won't last.
pub data TemporaryTopic { topic: Topic, last_day: Date }
pub TemporaryTopic is Json

// Whether the stop's note on that topic and date is a temporary one with that last day.
pub spec fn TemporaryTopic.is_true_at(
  self,
  stop: Path,
  notes: Notes,
  date: Date,
  today: Date,
) -> Bool {
  notes.nearest_on(stop, @topic, date, today) is some(found) and found.last_day == some(@last_day)
}

pub fn temporary_at_stop(notes: Notes, round: Round, at: Int) -> List<TemporaryTopic> {
  require 0 <= at < round.stops.size
  claim every it: TemporaryTopic {
    result.has(it)
      == (it.is_true_at(round.stops[at], notes, round.date, round.today)
        and (round.is_today() or it.topic != :entry))
  }

  Topic.all.filter_map(topic => if_temporary(notes, round, round.stops[at], topic))
}

fn if_temporary(notes: Notes, round: Round, stop: Path, topic: Topic) -> TemporaryTopic? {
  if topic == :entry and not round.is_today() { return none }
  found = try notes.nearest_on(stop, topic, round.date, round.today)
  TemporaryTopic { topic, last_day: try found.last_day }
}
