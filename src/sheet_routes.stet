import json { Json }
import settings
import time { Date }
import zone { Zone }
import server/http { Request, SignedIn }
import server/verbs { Verbs }
import ./advice { Advice }
import ./places { PlaceView }
import ./sheet
import ./state { database }

pub fn add_routes(edit router: http.Router<Text>) {
  router.read("GET /sheets/today", for_today)
  router.read("GET /sheets/:date", for_date)
}

// Stops are numbered from 1.
data StopView is Json { number: Int, place: PlaceView }
data AdviceView is Json { advice: Advice, stops: List<Int> }
data SheetView is Json { date: Date, stops: List<StopView>, notes: List<AdviceView> }

fn for_today(caller: SignedIn<Text>, request: Request) -> SheetView {
  today = today_at_depot()
  view(caller, request, today, today)
}

fn for_date(caller: SignedIn<Text>, request: Request, date: Date) -> SheetView {
  view(caller, request, date, today_at_depot())
}

fn today_at_depot() -> Date { settings.Given<Zone>.get().to_local(Clock.now()).date }

fn view(caller: SignedIn<Text>, request: Request, date: Date, today: Date) -> SheetView {
  database.read(request, state => {
    round = state.rounds.own(caller, date, today)
    SheetView {
      date,
      stops: List.filled_by(round.stops.size, at => StopView {
        number: at + 1,
        place: state.places.view(round.stops[at]),
      }),
      notes: sheet.of(state.notes, round)
        .map((advice, stops) => AdviceView { advice, stops: stops.map(at => at + 1) }),
    }
  })
}
