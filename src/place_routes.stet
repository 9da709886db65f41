import server/http { Request, Response, Staff }
import server/verbs { Verbs }
import ./access
import ./paths { Address }
import ./state { database }

pub fn add_routes(edit router: http.Router<Text>) { router.write("POST /places", add) }

fn add(caller: Staff<Text>, request: Request, address: Address) -> Response {
  database.write(request, caller, (state, tx) => {
    is_new = state.places.add(access.dispatcher_in(tx), edit tx, address)
    http.json_of(if is_new { 201 } else { 200 }, state.places.view(address.path()))
  })
}
