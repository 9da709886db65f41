// Tests of the whole server, which find each route by themselves. If one of them can't make a
// request work, send that route one in `set_up_driver`.
import tasks
import server/access_test { Customer }
import server/request_search
import server/scenarios { anonymous }
import server/two_worlds
import ./scenes {
  add_place, assign_stops, entrance, entry, hire, logged_in, publish, tip, with_server,
}

with scenarios

const dispatchers_only: List<Text> = [
  "/members/*",
  "POST /places",
  "GET /review",
  "POST /places/:id/dismissals",
  "GET /places/:id/tips",
  "POST DELETE /places/:id/notes/*",
]

fn set_up_driver(name: Str) -> Customer {
  admin = logged_in("admin")
  dispatcher = hire(admin, "{name}-dispatcher", "dispatcher").client
  (driver, spare) = (hire(dispatcher, name), hire(dispatcher, "{name}-spare"))

  // A leak is recognized by `name`, so that's in all that's private here and in nothing else.
  door = add_place(dispatcher, "Elm/12/A/{name.first_bytes(1)}")
  parking = `{"topic":"parking","spot":"garage"}`
  desk = `{"topic":"front_desk","hours":[{"day":"mon","from":"08:00","to":"17:00"}]}`
  for advice in [entrance("rear"), parking, desk, entry("{name}'s code")] {
    publish(dispatcher, door, advice)
  }

  for advice in [entrance("{name}'s way"), parking, desk, entry("{name}'s knock")] {
    for person in [driver, spare] { tip(person.client, door, advice) }
  }

  for person in [driver, spare] { _ = assign_stops(dispatcher, person.id, [door]) }

  idle = hire(dispatcher, "{name}-idle").id
  _ = dispatcher.put("/members/{idle}/password", `{"password":"another password"}`)
  _ = dispatcher.put("/members/{idle}/disabled", `{"disabled":true}`)

  disable_spare = dispatcher.new_request("PUT", "/members/{spare.id}/disabled", `{"disabled":true}`)
  Customer {
    people: [driver.client],
    staff: [dispatcher],
    staff_only: dispatchers_only,
    leavers: [(spare.client, disable_spare)],
  }
}

test "drivers are kept apart, and out of the dispatchers' routes" {
  set_time_limit(5m)
  access_test.run(with_server, set_up_driver, [
    :shared("GET /streets"),
    :shared("GET /places/:id/places"),
    // Any driver may look up, or tip about, any place.
    :shared_input("GET /places/:id/notes", "id"),
    :shared_input("POST /places/:id/tips", "id"),
    :shared_input("DELETE /places/:id/tips/:topic", "id"),
  ])
}

test "no sequence of requests breaks a rule, panics or gets a 500" (seed: request_search.Seed) {
  set_time_limit(5m)
  request_search.run(with_server, seed, set_up_driver)
}

// This runs in two worlds, and Ann sends her tip in only one. Then Bo and a guest try every route,
// and the test fails if they're sent anything different.
test "no other driver can tell that Ann has sent a tip" {
  set_time_limit(5m)
  two_worlds.run(with_server, worlds => {
    admin = logged_in("admin")
    (ann, bo) = (hire(admin, "ann").client, hire(admin, "bo").client)
    door = add_place(admin, "Elm/12//1")
    tip(bo, door, entrance("rear"))
    _ = worlds.secretly(
      owner: ann,
      outsiders: [bo, anonymous()],
      () => ann.post("/places/{door}/tips", entrance("rear")),
    )
  })
}

test "tips that arrive together count each driver once" {
  with_server(() => {
    admin = logged_in("admin")
    drivers = ["ann", "bo"].map(name => hire(admin, name).client)
    house = add_place(admin, "Oak/1")
    _ = simulate(
      only: [],
      () => tasks.map_index(4, n => tip(drivers[n % 2], house, entrance("rear"))),
    )
    expect admin.get("/review").json_at("items.0.proposals.0.proposed.drivers") == `["ann","bo"]`
    expect admin.get("/places/{house}/tips").int_at("items.size") == 2
  })
}

test "two dispatchers who add an address together get one place" {
  with_server(() => {
    admin = logged_in("admin")
    both = [admin, hire(admin, "dee", "dispatcher").client]
    ids = simulate(only: [], () => tasks.map_index(2, n => add_place(both[n], "Elm/12/A/1")))
    expect ids[0] == ids[1] and admin.get("/streets").int_at("items.size") == 1
  })
}

test "a driver who loses a stop as its code changes never sees the new code" {
  with_server(() => {
    admin = logged_in("admin")
    ann = hire(admin, "ann")
    house = add_place(admin, "Oak/1")
    _ = assign_stops(admin, ann.id, [house])
    _ = simulate(
      only: [],
      () => tasks.all(
        () => {
          _ = assign_stops(admin, ann.id, [])
          publish(admin, house, entry("the new code"))
        },
        () => for _ in 0..3 {
          expect not ann.client.get("/sheets/today").contains("the new code")
        },
      ),
    )
  })
}

// Each run has a different fault: a crash, a power loss, a full disk or a failed sync.
test "whatever fails, what was acknowledged is kept, and publishing is all or nothing" {
  set_time_limit(5m)
  with_server(() => {
    admin = logged_in("admin")
    ann = hire(admin, "ann")
    (house, flat) = (add_place(admin, "Oak/1"), add_place(admin, "Elm/12//1"))
    tip(ann.client, house, entrance("front"))
    (tipped, published, assigned) = simulate(
      () => tasks.all(
        () => ann.client.post("/places/{flat}/tips", entrance("garden")),
        () => admin.post("/places/{house}/notes", entrance("rear")),
        () => assign_stops(admin, ann.id, [house]),
      )
    )

    has_note = admin.get("/places/{house}/notes").int_at("notes.size") == 1
    expect admin.get("/places/{house}/tips").json_at("items.0.is_dismissed") == "{has_note}"
    if published.end is :status(200) { expect has_note }
    if tipped.end is :status(204) { expect ann.client.get("/tips").contains("garden") }
    if assigned.end is :status(200) { expect ann.client.get("/sheets/today").contains(house) }
  })
}
