// Proves that a driver learns nothing about entry instructions that aren't theirs to read. Nothing
// calls this code.
import error
import time { Date }
import server/http { MaybeStaff, SignedIn }
import ./advice { Advice, Topic }
import ./depot { Today }
import ./note_routes { NotesView }
import ./note_says
import ./paths { Path }
import ./sheet
import ./sheet_routes
import ./state { State }

// Whether two states differ only in their tips and their entry notes, and today's sheet would tell
// the same of those for these stops. Any other entry note may say something else in one state, or
// not be there at all, even if it's hidden at one of the stops by a nearer or a temporary one.
spec fn differ_only_in_secrets(one: State, other: State, stops: [Path], today: Date) -> Bool {
  identical(one.places, other.places)
    and identical(one.rounds, other.rounds)
    and stops.all(
      stop => one.notes.entry_today(stop, today) == other.notes.entry_today(stop, today)
    )
    and every place: Path {
      every topic: Topic {
        every date: Date {
          if topic != :entry {
            one.notes.own_on(place, topic, date, today)
              == other.notes.own_on(place, topic, date, today)
          }
        }
      }
    }
}

// A driver's sheet, for any date, is the same whatever the tips say, and whatever the entry notes
// say that aren't on that driver's sheet for today.
pub proof fn sheet_keeps_secrets(
  one: State,
  other: State,
  caller: SignedIn<Text>,
  date: Date,
  today: Today,
) {
  require one.notes.is_filed_by_topic(), other.notes.is_filed_by_topic()
  require differ_only_in_secrets(one, other, one.rounds.assigned(caller.id, today.date), today.date)

  claim if sheet_routes.view(one, caller, date, today) returns first
      and sheet_routes.view(other, caller, date, today) returns second {
    first == second
  }

  round = one.rounds.own(caller, date, today)
  prove every at in 0..round.stops.size {
    sheet.advice_at_stop(one.notes, round, at) == sheet.advice_at_stop(other.notes, round, at)
      and sheet.temporary_at_stop(one.notes, round, at)
        == sheet.temporary_at_stop(other.notes, round, at)
  } by {
    sheet.stop_ignores_other_notes(one.notes, other.notes, round, at)
  }
}

type Outcome = replied(NotesView) | refused(error.Error)

fn looked_up(state: State, caller: MaybeStaff<Text>, id: Str, today: Today) -> Outcome {
  :replied(note_routes.look_up(state, caller, id, today) catch refusal { return :refused(refusal) })
}

// Looking up a place gives a driver the same reply, or the same refusal, whatever any tip or any
// entry note says.
pub proof fn lookup_keeps_secrets(
  one: State,
  other: State,
  caller: MaybeStaff<Text>,
  id: Str,
  today: Today,
) {
  require one.notes.is_filed_by_topic(), other.notes.is_filed_by_topic()
  require caller.staff is none, differ_only_in_secrets(one, other, [], today.date)

  claim if looked_up(one, caller, id, today) returns first
      and looked_up(other, caller, id, today) returns second {
    identical(first, second)
  }

  prove every place: Path {
    every topic: Topic {
      one.notes.public_note_today(place, topic, today.date)
        == other.notes.public_note_today(place, topic, today.date)
    }
  }
}

// Whatever a driver guesses, and about whichever place, their tip's `note_says` is the same in any
// two states whose standing notes differ only about entry, if today's sheet tells the same of that.
pub proof fn note_says_keeps_secrets(
  one: State,
  other: State,
  caller: SignedIn<Text>,
  guess: Advice,
  about: Path,
  today: Today,
) {
  require one.notes.is_filed_by_topic(), other.notes.is_filed_by_topic()
  require every place: Path {
    every topic: Topic {
      if topic != :entry {
        one.notes.own_standing(place, topic) == other.notes.own_standing(place, topic)
      }
    }
  }

  require every stop in one.rounds.assigned(caller.id, today.date) {
    one.notes.entry_today(stop, today.date) == other.notes.entry_today(stop, today.date)
  }

  claim if one.rounds.own(caller, today.date, today) returns round {
    note_says.of(one.notes, none, round, guess, about)
      == note_says.of(other.notes, none, round, guess, about)
  }
}
