// The lemma that src/privacy.stet needs about one stop.
part of sheet

// What a stop gets depends only on the notes for the round's date at it and around it. Of entry
// notes, it depends only on the one that applies, and only if the round is today's.
pub proof fn stop_ignores_other_notes(one: Notes, other: Notes, round: Round, at: Int) {
  require 0 <= at < round.stops.size, one.is_filed_by_topic(), other.is_filed_by_topic()
  require every place: Path {
    every topic: Topic {
      if place.covers(round.stops[at]) and topic != :entry {
        one.own_on(place, topic, round.date, round.today)
          == other.own_on(place, topic, round.date, round.today)
      }
    }
  }

  require if round.is_today() {
    one.entry_today(round.stops[at], round.today) == other.entry_today(round.stops[at], round.today)
  }

  claim advice_at_stop(one, round, at) == advice_at_stop(other, round, at)
  claim temporary_at_stop(one, round, at) == temporary_at_stop(other, round, at)

  prove every topic: Topic {
    if topic != :entry {
      one.nearest_on(round.stops[at], topic, round.date, round.today)
        == other.nearest_on(round.stops[at], topic, round.date, round.today)
    }
  }

  // Without this, the claim about `temporary_at_stop` takes a long search.
  prove every topic: Topic {
    if_temporary(one, round, round.stops[at], topic)
      == if_temporary(other, round, round.stops[at], topic)
  }
}
