// Tests of the whole server, which find each route by themselves. If one of them can't make a
// request work, send that route one in `set_up_depot`.
import server/access_test { Customer }
import server/request_search
import server/scenarios
import ./scenes { add_place, entrance, hire, logged_in, publish, with_server }

with scenarios

const dispatchers_only: List<Text> = [
  "/members/*",
  "POST /places",
  "POST DELETE /places/:id/notes/*",
]

fn set_up_depot(name: Str) -> Customer {
  admin = logged_in("admin")
  dispatcher = hire(admin, "{name}-dispatcher", "dispatcher").client
  (driver, spare) = (hire(dispatcher, name), hire(dispatcher, "{name}-spare"))
  door = add_place(dispatcher, "Elm/12/A/1")
  publish(dispatcher, door, entrance("rear"))

  idle = hire(dispatcher, "{name}-idle").id
  _ = dispatcher.put("/members/{idle}/password", `{"password":"another password"}`)
  _ = dispatcher.put("/members/{idle}/disabled", `{"disabled":true}`)

  disable_spare = dispatcher.new_request("PUT", "/members/{spare.id}/disabled", `{"disabled":true}`)
  Customer {
    people: [driver.client],
    staff: [dispatcher],
    staff_only: dispatchers_only,
    leavers: [(spare.client, disable_spare)],
  }
}

test "drivers are kept apart, and out of the dispatchers' routes" {
  set_time_limit(5m)
  access_test.run(with_server, set_up_depot, [
    :shared("GET /streets"),
    :shared("GET /places/:id/places"),
    :shared("GET /places/:id/notes"),
  ])
}

test "no sequence of requests breaks a rule, panics or gets a 500" (seed: request_search.Seed) {
  set_time_limit(5m)
  request_search.run(with_server, seed, set_up_depot)
}
