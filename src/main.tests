// Tests of the whole server, which find each route by themselves. If one of them can't make a
// request work, send that route one in `set_up_driver`.
import tasks
import server/access_test { Customer }
import server/request_search
import server/scenarios { TestClient, anonymous }
import server/two_worlds
import ./scenes {
  add_place, assign_stops, entrance, entry, hire, logged_in, parking, publish, publish_for, tip,
  with_server,
}

with scenarios

const dispatchers_only: List<Text> = [
  "/members/*",
  "POST /places",
  "GET /review",
  "POST /places/:id/dismissals",
  "GET /places/:id/tips",
  "POST DELETE /places/:id/notes/*",
  "POST /places/:id/temporary-notes",
  "/temporary-notes/*",
]

fn set_up_driver(name: Str) -> Customer {
  admin = logged_in("admin")
  dispatcher = hire(admin, "{name}-dispatcher", "dispatcher").client
  (driver, spare) = (hire(dispatcher, name), hire(dispatcher, "{name}-spare"))

  // A leak is recognized by `name`, so that's in all that's private here and in nothing else.
  door = add_place(dispatcher, "Elm/12/A/{name.first_bytes(1)}")
  desk = `{"topic":"front_desk","hours":[{"day":"mon","from":"08:00","to":"17:00"}]}`
  for advice in [entrance("rear"), parking("garage"), desk, entry("{name}'s code")] {
    publish(dispatcher, door, advice)

    // The first is cancelled, so that it doesn't overlap when it's sent again.
    id = publish_for(dispatcher, door, advice, "2027-03-03", "2027-03-04").text_at("id")
    expect dispatcher.delete("/temporary-notes/{id}").status() == 204
    expect publish_for(dispatcher, door, advice, "2027-03-01", "2027-03-02").status() == 201
  }

  for advice in [entrance("{name}'s way"), parking("garage"), desk, entry("{name}'s knock")] {
    for person in [driver, spare] { tip(person.client, door, advice) }
  }

  for person in [driver, spare] { _ = assign_stops(dispatcher, person.id, [door]) }

  idle = hire(dispatcher, "{name}-idle").id
  _ = dispatcher.put("/members/{idle}/password", `{"password":"another password"}`)
  _ = dispatcher.put("/members/{idle}/disabled", `{"disabled":true}`)

  disable_spare = dispatcher.new_request("PUT", "/members/{spare.id}/disabled", `{"disabled":true}`)
  Customer {
    people: [driver.client],
    staff: [dispatcher],
    staff_only: dispatchers_only,
    leavers: [(spare.client, disable_spare)],
  }
}

test "drivers are kept apart, and out of the dispatchers' routes" {
  set_time_limit(5m)
  access_test.run(with_server, set_up_driver, [
    :shared("GET /streets"),
    :shared("GET /places/:id/places"),
    // Any driver may look up, or tip about, any place.
    :shared_input("GET /places/:id/notes", "id"),
    :shared_input("POST /places/:id/tips", "id"),
    :shared_input("DELETE /places/:id/tips/:topic", "id"),
  ])
}

test "no sequence of requests breaks a rule, panics or gets a 500" (seed: request_search.Seed) {
  set_time_limit(5m)
  request_search.run(with_server, seed, set_up_driver)
}

// This runs in two worlds, and Ann sends her tip in only one. Then Bo and a guest try every route,
// and the test fails if they're sent anything different.
test "no other driver can tell that Ann has sent a tip" {
  set_time_limit(5m)
  two_worlds.run(with_server, worlds => {
    admin = logged_in("admin")
    (ann, bo) = (hire(admin, "ann").client, hire(admin, "bo").client)
    door = add_place(admin, "Elm/12//1")
    tip(bo, door, entrance("rear"))
    _ = worlds.secretly(
      owner: ann,
      outsiders: [bo, anonymous()],
      () => ann.post("/places/{door}/tips", entrance("rear")),
    )
  })
}

data Street { admin: TestClient, ann: TestClient, bo: TestClient, door: Text, stairs: Text }

// Bo delivers to 12 Elm today, at the building itself and at two of its doors. `door` is between
// those, and he had it yesterday and has it tomorrow. Today it's Ann's, and so is a door behind
// `stairs`. Bo has guessed that the code is 1111.
fn set_up_street() -> Street {
  admin = logged_in("admin")
  (ann, bo) = (hire(admin, "ann"), hire(admin, "bo"))
  [building, left, door, right, stairs, upstairs] = [
    "Elm/12", "Elm/12/A/1", "Elm/12/A/2", "Elm/12/A/3", "Elm/12/B", "Elm/12/B/1",
  ].map(it => add_place(admin, it)) else panic("six places")

  publish(admin, building, entry("ring the bell"))
  publish(admin, door, entrance("rear"))
  expect assign_stops(admin, ann.id, [door, upstairs]).status() == 200
  expect assign_stops(admin, bo.id, [building, left, right]).status() == 200
  for date in ["2027-02-28", "2027-03-02"] {
    expect assign_stops(admin, bo.id, [door, upstairs], date).status() == 200
  }

  for place in [door, stairs] { tip(bo.client, place, entry("1111")) }
  Street { admin, ann: ann.client, bo: bo.client, door, stairs }
}

const sheets_and_pages: List<Text> = [
  "/sheets/2027-02-28", "/sheets/2027-03-01", "/sheets/2027-03-02", "/tips?limit=1",
]

// In the second world, Bo's guess is wrong, and so publishing dismisses his tip.
test "a driver can't tell what the entry note says at a place that isn't their stop today" {
  set_time_limit(5m)
  two_worlds.run(with_server, worlds => {
    Street { admin, ann, bo, door, .. } = set_up_street()
    _ = worlds.secretly_either(
      owner: ann,
      outsiders: [bo, anonymous()],
      () => admin.post("/places/{door}/notes", entry("1111")),
      () => admin.post("/places/{door}/notes", entry("the secret knock")),
    )
    worlds.also_get(sheets_and_pages)
  })
}

test "a driver can't tell that there's an entry note around a place that isn't their stop today" {
  set_time_limit(5m)
  two_worlds.run(with_server, worlds => {
    Street { admin, ann, bo, stairs, .. } = set_up_street()
    _ = worlds.secretly(
      owner: ann,
      outsiders: [bo, anonymous()],
      () => admin.post("/places/{stairs}/notes", entry("the secret knock")),
    )
    worlds.also_get(sheets_and_pages)
  })
}

// Bo has `building` today and `door` tomorrow, and has guessed the door's temporary code.
test "a driver can't tell that there's a temporary code for another day or another's stop" {
  set_time_limit(5m)
  two_worlds.run(with_server, worlds => {
    Street { admin, ann, bo, door, .. } = set_up_street()
    building = add_place(admin, "Elm/12")
    _ = worlds.secretly(owner: ann, outsiders: [bo, anonymous()], () => {
      expect publish_for(admin, building, entry("2222"), "2027-03-02", "2027-03-02").status() == 201
      publish_for(admin, door, entry("1111"), "2027-03-01", "2027-03-02")
    })

    worlds.also_get(sheets_and_pages)
  })
}

// In the first world, Bo's tip is an echo.
test "a driver can't tell that they've guessed a temporary code" {
  set_time_limit(5m)
  two_worlds.run(with_server, worlds => {
    Street { admin, ann, bo, door, .. } = set_up_street()
    _ = worlds.secretly_either(
      owner: ann,
      outsiders: [bo, anonymous()],
      () => publish_for(admin, door, entry("2222"), "2027-03-01", "2027-03-01"),
      () => publish_for(admin, door, entry("the secret knock"), "2027-03-01", "2027-03-01"),
    )
    tip(bo, door, entry("2222"))
    worlds.also_get(sheets_and_pages)
  })
}

// Ann's sheet has the temporary code in both worlds, and in the first her guess is the standing
// one.
test "a driver can't tell what a standing code is while their sheet has a temporary one" {
  set_time_limit(5m)
  two_worlds.run(with_server, worlds => {
    Street { admin, ann, door, .. } = set_up_street()
    expect publish_for(admin, door, entry("2222"), "2027-03-01", "2027-03-01").status() == 201
    tip(ann, door, entry("1111"))
    _ = worlds.secretly_either(
      owner: admin,
      outsiders: [ann],
      () => admin.post("/places/{door}/notes", entry("1111")),
      () => admin.post("/places/{door}/notes", entry("the secret knock")),
    )
    worlds.also_get(sheets_and_pages)
  })
}

// The tip agrees with Bo's guess, so in one world there's a proposal.
test "a driver can't tell that another has sent an entry tip" {
  set_time_limit(5m)
  two_worlds.run(with_server, worlds => {
    Street { ann, bo, door, .. } = set_up_street()
    _ = worlds.secretly(
      owner: ann,
      outsiders: [bo, anonymous()],
      () => ann.post("/places/{door}/tips", entry("1111")),
    )
    worlds.also_get(sheets_and_pages)
  })
}

// Neither tip agrees with the note there. If one did, Ann would be told, and her sheet has that
// note.
test "no driver can tell what an entry tip says, even its author, who has that stop today" {
  set_time_limit(5m)
  two_worlds.run(with_server, worlds => {
    Street { admin, ann, bo, door, .. } = set_up_street()
    _ = worlds.secretly_either(
      owner: admin,
      outsiders: [ann, bo],
      () => ann.post("/places/{door}/tips", entry("1111")),
      () => ann.post("/places/{door}/tips", entry("the secret knock")),
    )
    worlds.also_get(sheets_and_pages)
  })
}

test "tips that arrive together count each driver once" {
  with_server(() => {
    admin = logged_in("admin")
    drivers = ["ann", "bo"].map(name => hire(admin, name).client)
    house = add_place(admin, "Oak/1")
    _ = simulate(
      only: [],
      () => tasks.map_index(4, n => tip(drivers[n % 2], house, entrance("rear"))),
    )
    expect admin.get("/review").json_at("items.0.proposals.0.proposed.drivers") == `["ann","bo"]`
    expect admin.get("/places/{house}/tips").int_at("items.size") == 2
  })
}

test "two dispatchers who add an address together get one place" {
  with_server(() => {
    admin = logged_in("admin")
    both = [admin, hire(admin, "dee", "dispatcher").client]
    ids = simulate(only: [], () => tasks.map_index(2, n => add_place(both[n], "Elm/12/A/1")))
    expect ids[0] == ids[1] and admin.get("/streets").int_at("items.size") == 1
  })
}

test "a driver who loses a stop as its code changes never sees the new code" {
  with_server(() => {
    admin = logged_in("admin")
    ann = hire(admin, "ann")
    house = add_place(admin, "Oak/1")
    _ = assign_stops(admin, ann.id, [house])
    _ = simulate(
      only: [],
      () => tasks.all(
        () => {
          _ = assign_stops(admin, ann.id, [])
          publish(admin, house, entry("the new code"))
        },
        () => for _ in 0..3 {
          expect not ann.client.get("/sheets/today").contains("the new code")
        },
      ),
    )
  })
}

test "a driver who loses a stop as its code changes never learns that they've guessed the new one" {
  with_server(() => {
    admin = logged_in("admin")
    ann = hire(admin, "ann")
    house = add_place(admin, "Oak/1")
    _ = assign_stops(admin, ann.id, [house])
    tip(ann.client, house, entry("the new code"))
    _ = simulate(
      only: [],
      () => tasks.all(
        () => {
          _ = assign_stops(admin, ann.id, [])
          publish(admin, house, entry("the new code"))
        },
        () => for _ in 0..3 {
          list = ann.client.get("/tips")
          expect list.int_at("items.size") == 1 and not list.contains("note_says")
        },
      ),
    )
  })
}

// Each run has a different fault: a crash, a power loss, a full disk or a failed sync.
test "whatever fails, what was acknowledged is kept, and publishing is all or nothing" {
  set_time_limit(5m)
  with_server(() => {
    admin = logged_in("admin")
    ann = hire(admin, "ann")
    (house, flat) = (add_place(admin, "Oak/1"), add_place(admin, "Elm/12//1"))
    tip(ann.client, house, entrance("front"))
    (tipped, published, assigned) = simulate(
      () => tasks.all(
        () => ann.client.post("/places/{flat}/tips", entrance("garden")),
        () => admin.post("/places/{house}/notes", entrance("rear")),
        () => assign_stops(admin, ann.id, [house]),
      )
    )

    has_note = admin.get("/places/{house}/notes").int_at("notes.size") == 1
    expect admin.get("/places/{house}/tips").json_at("items.0.is_dismissed") == "{has_note}"
    if published.end is :status(200) { expect has_note }
    if tipped.end is :status(204) { expect ann.client.get("/tips").contains("garden") }
    if assigned.end is :status(200) { expect ann.client.get("/sheets/today").contains(house) }
  })
}
