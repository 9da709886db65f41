import error
import json { Json }
import time { Date }
import server/http { Request, Response, Staff }
import server/verbs { Verbs }
import ./access
import ./paths { Path }
import ./places { Places, PlaceView }
import ./state { database }

pub fn add_routes(edit router: http.Router<Text>) {
  router.read("GET /members/:id/rounds/:date", show)
  router.write("PUT /members/:id/rounds/:date", assign)
}

data RoundView is Json { date: Date, stops: List<PlaceView> }

fn view(places: Places, date: Date, stops: [Path]) -> RoundView {
  RoundView { date, stops: stops.map(stop => places.view(stop)) }
}

fn show(caller: Staff<Text>, request: Request, id: Str, date: Date) -> RoundView {
  _ = error.found(database.members().get(id))
  database.read(
    request,
    state => view(state.places, date, state.rounds.stops(access.dispatcher(caller), id, date)),
  )
}

type StopIds = List<Text> where it.size <= 1000, "may have at most 1000 stops"
data NewRound is Json { stops: StopIds }

fn assign(caller: Staff<Text>, request: Request, id: Str, date: Date, new: NewRound) -> Response {
  database.write(request, caller, (state, tx) => {
    _ = error.found(tx.members.get(id))
    stops = new.stops.map(place => stop_at(state.places, place))
    state.rounds.assign(access.dispatcher_in(tx), id, date, stops)
    http.json_of(200, view(state.places, date, stops))
  })
}

fn stop_at(places: Places, id: Str) -> Path {
  place = places.path_of(id) catch error.Error { status: 404, .. } {
    fail error.bad_request("one of the stops isn't a known place", code: "unknown_stop")
  }

  error.check(place.level() != :street, "a whole street can't be a stop", code: "street_as_stop")
  place
}
