import error
import json { Json }
import time { Date }
import server/http { Request, Response, Staff }
import server/verbs { Verbs }
import ./access
import ./depot
import ./paths { Path }
import ./places { Places, PlaceView }
import ./rounds
import ./state { database }
import ./sweeping

pub fn add_routes(edit router: http.Router<Text>) {
  router.read("GET /members/:id/rounds/:date", show)
  router.write("PUT /members/:id/rounds/:date", assign)
  router.background(
    () => sweeping.every_minute(
      (state, today) => state.rounds.too_old(today),
      (state, key, today) => state.rounds.remove_if_too_old(key, today),
    )
  )
}

data RoundView is Json { date: Date, stops: List<PlaceView> }

fn view(places: Places, date: Date, stops: [Path]) -> RoundView {
  RoundView { date, stops: stops.map(stop => places.view(stop)) }
}

fn show(caller: Staff<Text>, request: Request, id: Str, date: Date) -> RoundView {
  _ = error.found(database.members().get(id))
  today = depot.today()
  database.read(
    request,
    state => view(
      state.places,
      date,
      state.rounds.stops(access.dispatcher(caller), id, date, today),
    ),
  )
}

type StopIds = List<Text> where it.size <= 1000, "may have at most 1000 stops"
data NewRound is Json { stops: StopIds }

fn assign(caller: Staff<Text>, request: Request, id: Str, date: Date, new: NewRound) -> Response {
  database.write(request, caller, (state, tx) => {
    _ = error.found(tx.members.get(id))
    stops = new.stops.map(place => stop_at(state.places, place))
    dispatcher = access.dispatcher_in(tx)
    if rounds.is_too_old(date, depot.date_at(tx.now)) {
      fail error.bad_request("rounds are only kept for 90 days", code: "round_too_old")
    }

    state.rounds.assign(dispatcher, id, date, stops)
    http.json_of(200, view(state.places, date, stops))
  })
}

fn stop_at(places: Places, id: Str) -> Path {
  place = places.path_of(id) catch error.Error { status: 404, .. } {
    fail error.bad_request("one of the stops isn't a known place", code: "unknown_stop")
  }

  error.check(place.level() != :street, "a whole street can't be a stop", code: "street_as_stop")
  place
}
