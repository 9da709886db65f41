import json { Json }
import time { Date }
import server/http { Request, SignedIn }
import server/verbs { Verbs }
import ./advice { Advice }
import ./depot { Today }
import ./places { PlaceView }
import ./sheet { Sheet, TemporaryTopic }
import ./state { database, State }

pub fn add_routes(edit router: http.Router<Text>) {
  router.read("GET /sheets/today", for_today)
  router.read("GET /sheets/:date", for_date)
}

// Stops are numbered from 1.
pub data StopView is Json { number: Int, place: PlaceView, temporary: List<TemporaryTopic> }
pub data AdviceView is Json { advice: Advice, stops: List<Int> }
pub data SheetView is Json { date: Date, stops: List<StopView>, notes: List<AdviceView> }

fn for_today(caller: SignedIn<Text>, request: Request) -> SheetView {
  claim before view(_, driver, day, at_depot) { driver.id == caller.id and day == at_depot.date }

  today = depot.today()
  database.read(request, state => view(state, caller, today.date, today))
}

fn for_date(caller: SignedIn<Text>, request: Request, date: Date) -> SheetView {
  claim before view(_, driver, day, _) { driver.id == caller.id and day == date }

  today = depot.today()
  database.read(request, state => view(state, caller, date, today))
}

pub fn view(state: State, caller: SignedIn<Text>, date: Date, today: Today) -> SheetView {
  // The stops are the caller's for that date, in order.
  claim result.date == date and result.stops.size == state.rounds.shown(caller.id, date, today).size
  claim every at, stop in state.rounds.shown(caller.id, date, today) {
    result.stops[at].number == at + 1 and result.stops[at].place == state.places.view(stop)
  }

  // Any entry instructions are today's, for a stop that's assigned to the caller today.
  claim every listed in result.notes {
    if listed.advice is :entry(_) {
      any stop in state.rounds.assigned(caller.id, today.date) {
        state.notes.applies_on(listed.advice, stop, today.date, today.date)
      }
    }
  }

  // Each stop's number is listed with just the advice that applies there on that date.
  claim every at, stop in state.rounds.shown(caller.id, date, today) {
    every advice: Advice {
      is_listed(result.notes, advice, at + 1)
        == (state.notes.applies_on(advice, stop, date, today.date)
          and (date == today.date or advice is not :entry(_)))
    }
  }

  // Each stop's `temporary` has just the temporary notes among those.
  claim every at, stop in state.rounds.shown(caller.id, date, today) {
    every it: TemporaryTopic {
      result.stops[at].temporary.has(it)
        == (it.is_true_at(stop, state.notes, date, today.date)
          and (date == today.date or it.topic != :entry))
    }
  }

  // Nothing is said twice.
  claim result.notes.all_distinct(listed => listed.advice)

  round = state.rounds.own(caller, date, today)
  SheetView {
    date,
    stops: List.filled_by(round.stops.size, at => StopView {
      number: at + 1,
      place: state.places.view(round.stops[at]),
      temporary: sheet.temporary_at_stop(state.notes, round, at),
    }),
    notes: numbered(sheet.of(state.notes, round)),
  }
}

spec fn is_listed(notes: [AdviceView], advice: Advice, number: Int) -> Bool {
  any listed in notes { listed.advice == advice and listed.stops.has(number) }
}

fn numbered(by_advice: Sheet) -> List<AdviceView> {
  claim every at: Int {
    every advice: Advice {
      is_listed(result, advice, at + 1) == sheet.is_listed(by_advice, advice, at)
    }
  }

  by_advice.map((advice, stops) => AdviceView { advice, stops: stops.map(at => at + 1) })
}
