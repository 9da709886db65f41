// Tests of the whole server, which find each route by themselves. If one of them can't make a
// request work, send that route one in `set_up_depot`.
import server/access_test { Customer }
import server/request_search
import server/scenarios { anonymous }
import server/two_worlds
import ./scenes { add_place, assign_stops, entrance, hire, logged_in, publish, tip, with_server }

with scenarios

const dispatchers_only: List<Text> = [
  "/members/*",
  "POST /places",
  "GET /review",
  "POST /places/:id/dismissals",
  "GET /places/:id/tips",
  "POST DELETE /places/:id/notes/*",
]

fn set_up_depot(name: Str) -> Customer {
  admin = logged_in("admin")
  dispatcher = hire(admin, "{name}-dispatcher", "dispatcher").client
  (driver, spare) = (hire(dispatcher, name), hire(dispatcher, "{name}-spare"))
  door = add_place(dispatcher, "Elm/12/A/1")
  publish(dispatcher, door, entrance("rear"))
  tip(driver.client, door, entrance("{name}'s way"))
  for person in [driver, spare] { _ = assign_stops(dispatcher, person.id, [door]) }

  idle = hire(dispatcher, "{name}-idle").id
  _ = dispatcher.put("/members/{idle}/password", `{"password":"another password"}`)
  _ = dispatcher.put("/members/{idle}/disabled", `{"disabled":true}`)

  disable_spare = dispatcher.new_request("PUT", "/members/{spare.id}/disabled", `{"disabled":true}`)
  Customer {
    people: [driver.client],
    staff: [dispatcher],
    staff_only: dispatchers_only,
    leavers: [(spare.client, disable_spare)],
  }
}

test "drivers are kept apart, and out of the dispatchers' routes" {
  set_time_limit(5m)
  access_test.run(with_server, set_up_depot, [
    :shared("GET /streets"),
    :shared("GET /places/:id/places"),
    :shared("GET /places/:id/notes"),
  ])
}

test "no sequence of requests breaks a rule, panics or gets a 500" (seed: request_search.Seed) {
  set_time_limit(5m)
  request_search.run(with_server, seed, set_up_depot)
}

// This runs in two worlds, and Ann sends her tip in only one. Then Bo and a guest try every route,
// and the test fails if they're sent anything different.
test "no other driver can tell that Ann has sent a tip" {
  set_time_limit(5m)
  two_worlds.run(with_server, worlds => {
    admin = logged_in("admin")
    (ann, bo) = (hire(admin, "ann").client, hire(admin, "bo").client)
    door = add_place(admin, "Elm/12//1")
    tip(bo, door, entrance("rear"))
    _ = worlds.secretly(
      owner: ann,
      outsiders: [bo, anonymous()],
      () => ann.post("/places/{door}/tips", entrance("rear")),
    )
  })
}
