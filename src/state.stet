// The stored data, and the rules that every change has to pass. Each table is private to its own
// module, which decides who may read it.
import time { Date }
import server/saved_state { Tx }
import server/store
import ./access { Dispatcher }
import ./advice { Advice, Topic }
import ./notes { Notes }
import ./paths { Level, Path }
import ./places { Places }
import ./rounds { Rounds }
import ./temporary_notes { TemporaryNote, walks_start_right }
import ./tips { TipKey, Tips, max_tips_per_driver, walk_starts_right }

pub type State {
  pub places: Places = Places(),
  pub notes: Notes = Notes(),
  pub tips: Tips = Tips(),
  pub rounds: Rounds = Rounds(),
}

pub State is store.Tables

// An echo of a temporary note is saved as dismissed, so that a detour isn't proposed for good.
pub fn State.submit_tip(edit self, tx: Tx, place: Path, advice: Advice, today: Date) {
  // The tip is saved, and counts at its place and further out unless it's an echo.
  spec key = (place, advice.topic().name, tx.user_id)
  claim @tips.advice_in(key) == some(advice)
  claim every level: Level {
    if Int(level) <= Int(place.level()) {
      @tips.counts(key, level) == not @notes.is_echo(advice, place, today)
    }
  }

  is_echo = @notes.is_echo(advice, place, today)
  @tips.submit(tx, place, advice, if is_echo { place.level() } else { none })
}

// Whether a door's tip counts for it just as before, if drivers are told the same there as before.
spec fn State.spares(self, before: State, key: TipKey, topic: Topic) -> Bool {
  if @notes.standing_advice(key.0, topic) == before.notes.standing_advice(key.0, topic) {
    @tips.counts(key, key.0.level()) == before.tips.counts(key, key.0.level())
  }
}

// Whether a tip is for advice that applied at `at` before, and no longer does.
spec fn State.outdates(self, before: State, key: TipKey, at: Path, topic: Topic) -> Bool {
  was = before.notes.standing_advice(at, topic)
  before.tips.advice_in(key) == was and @notes.standing_advice(at, topic) != was
}

// Publishing settles the topic at that place, so the tips that disagree are dismissed there.
pub fn State.publish(edit self, by: Dispatcher, place: Path, advice: Advice, now: Moment) {
  // The note is saved, and no other is touched, so a building's note never erases a door's.
  claim @notes.own_standing(place, advice.topic())?.advice == some(advice)
  claim @notes.differs_only_at(old @notes, place, advice.topic())

  // No tip about another place is lost unless the advice there has changed.
  claim if walk_starts_right(place) {
    every key: TipKey { key.0 == place or @spares(old self, key, advice.topic()) }
  }

  // At the place and inside it, just the outdated and the disagreeing tips stop counting.
  claim if walk_starts_right(place) {
    every key: TipKey {
      every at: Path {
        if place.covers(at) and at.covers(key.0) and at.building == key.0.building {
          is_outdated = @outdates(old self, key, at, advice.topic())
          disagrees = at == place
            and (old @tips).advice_in(key) is some(told)
            and told.topic() == advice.topic()
            and told != advice
          @tips.counts(key, at.level())
            == ((old @tips).counts(key, at.level()) and not is_outdated and not disagrees)
        }
      }
    }
  }

  replaced = @notes.standing_note(by, place, advice.topic())
  @notes.publish(by, place, advice, now)
  if replaced is some(found) { @retire(by, place, advice.topic(), found.note.advice) }
  @tips.dismiss(by, place, told => told.topic() == advice.topic() and told != advice)
}

// Returns false if the place has no such note.
pub fn State.withdraw(edit self, by: Dispatcher, place: Path, topic: Topic) -> Bool {
  claim result == ((old @notes).own_standing(place, topic) is not none)
  claim @notes.own_standing(place, topic) is none
  claim @notes.differs_only_at(old @notes, place, topic)

  // No tip is lost unless the advice at its place has changed.
  claim if walk_starts_right(place) {
    every key: TipKey { @spares(old self, key, topic) }
  }

  // At the place and inside it, just the outdated tips stop counting.
  claim if walk_starts_right(place) {
    every key: TipKey {
      every at: Path {
        if place.covers(at) and at.covers(key.0) {
          @tips.counts(key, at.level())
            == ((old @tips).counts(key, at.level()) and not @outdates(old self, key, at, topic))
        }
      }
    }
  }

  note = @notes.withdraw(by, place, topic) else return false
  @retire(by, place, topic, note.advice)
  true
}

// Dismisses the advice that used to apply at a place, wherever it no longer does. Otherwise an old
// door code would come back as a proposed exception at every door that had reported it.
fn State.retire(edit self, by: Dispatcher, place: Path, topic: Topic, advice: Advice) {
  if @notes.standing_note(by, place, topic)?.note.advice == some(advice) { return }
  @tips.dismiss_by_door(
    by,
    place,
    told => told == advice,
    door => { some(@notes.standing_reach(by, place, door, topic)) },
  )
}

// Fails if the note's days are refused. Otherwise it dismisses the tips that it makes echoes.
pub fn State.publish_temporary(edit self, by: Dispatcher, new: TemporaryNote, today: Date) {
  // No standing note is touched.
  claim every place: Path {
    every topic: Topic {
      @notes.own_standing(place, topic) == (old @notes).own_standing(place, topic)
    }
  }

  // If it starts today, just the tips for its advice that it makes echoes stop counting. Otherwise
  // none does, and either way none starts to.
  claim if walk_starts_right(new.place) {
    every key: TipKey {
      every at: Path {
        if at.covers(key.0) {
          is_made_echo = succeeds
            and new.period.first_day == today
            and new.place.covers(key.0)
            and (old @tips).advice_in(key) == some(new.note.advice)
            and @notes.is_echo(new.note.advice, key.0, today)
            and not (old @notes).is_echo(new.note.advice, key.0, today)
          @tips.counts(key, at.level())
            == ((old @tips).counts(key, at.level()) and not is_made_echo)
        }
      }
    }
  }

  // No tip is lost unless today's advice at its place has changed.
  claim if walk_starts_right(new.place) {
    topic = new.note.advice.topic()
    every key: TipKey {
      if @notes.advice_today(key.0, topic, today)
          == (old @notes).advice_today(key.0, topic, today) {
        @tips.counts(key, key.0.level()) == (old @tips).counts(key, key.0.level())
      }
    }
  }

  before = copy @notes
  @notes.temporary.publish(by, new, today)
  if new.period.first_day != today { return }
  advice = new.note.advice
  @tips.dismiss_by_door(
    by,
    new.place,
    told => told == advice,
    door => {
      is_made_echo = @notes.is_echo(advice, door, today) and not before.is_echo(advice, door, today)
      if is_made_echo { some(door.level()) } else { none }
    },
  )
}

pub proof fn new_notes_are_filed_by_topic() { claim State {}.notes.is_filed_by_topic() }

pub proof fn new_notes_have_no_overlaps() { claim State {}.notes.temporary.has_no_overlaps() }

pub const database = saved_state.Database<State>.new()

pub State is saved_state.Stored {
  keeps_members = true

  fn rules(before: State, after: State, edit tx: Tx) {
    // A new table won't compile until it's listed here.
    State { places, notes, tips, rounds } = after

    places_only_grow = tx.keeps_rule(
      "places are only added, and only by a dispatcher",
      places.is_allowed_change(before.places, tx),
    )
    proved require places_only_grow

    notes_are_approved =
      tx.keeps_rule("only a dispatcher changes a note", notes.is_allowed_change(before.notes, tx))
    proved require notes_are_approved

    temporary_notes_are_approved = tx.keeps_rule(
      "only a dispatcher publishes a temporary note, or removes one that hasn't ended",
      notes.temporary.is_allowed_change(before.notes.temporary, tx),
    )
    proved require temporary_notes_are_approved

    stops_are_assigned = tx.keeps_rule(
      "only a dispatcher assigns a stop, or removes a round under 90 days old",
      rounds.is_allowed_change(before.rounds, tx),
    )
    proved require stops_are_assigned

    tips_are_genuine =
      tx.keeps_rule("nobody tips in another driver's name", tips.is_allowed_change(before.tips, tx))
    proved require tips_are_genuine

    // A request may break this rule. It has a message, so the client gets 409 and not 500.
    tx.guard_rule(
      "a driver has at most 20,000 tips",
      tips.count_from(tx.user_id) <= max_tips_per_driver,
      message: "You have too many tips.",
    )

    // A note under the wrong topic would hide that topic's real one, and so could a temporary note
    // that overlaps another. These are proved, and never run.
    if not tx.skips_proof {
      proved require if before.notes.is_filed_by_topic() { notes.is_filed_by_topic() }
      proved require if walks_start_right() and before.notes.temporary.has_no_overlaps() {
        notes.temporary.has_no_overlaps()
      }
    }
  }
}
