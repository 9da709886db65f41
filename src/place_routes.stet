import server/http { Request, Response, SignedIn, Staff }
import server/verbs { Verbs }
import ./access
import ./paging { Page, Wanted }
import ./paths { Address }
import ./places { PlaceView }
import ./state { database }

pub fn add_routes(edit router: http.Router<Text>) {
  router.write("POST /places", add)
  router.read("GET /streets", streets)
  router.read("GET /places/:id/places", places_inside)
}

fn add(caller: Staff<Text>, request: Request, address: Address) -> Response {
  database.write(request, caller, (state, tx) => {
    (path, is_new) = state.places.add(access.dispatcher_in(tx), edit tx, address)
    http.json_of(if is_new { 201 } else { 200 }, state.places.view(path))
  })
}

fn streets(_: SignedIn<Text>, request: Request, wanted: Wanted) -> Page<PlaceView> {
  database.read(request, state => state.places.streets(wanted))
}

fn places_inside(_: SignedIn<Text>, request: Request, id: Str, wanted: Wanted) -> Page<PlaceView> {
  database.read(request, state => state.places.directly_inside(state.places.path_of(id), wanted))
}
