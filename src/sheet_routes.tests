import server/scenarios { TestClient, checkpoint, day, move_clock }
import ./scenes {
  add_place, assign_stops, entrance, entry, hire, logged_in, publish, restart_in_tokyo, tip,
  with_server,
}

with scenarios

fn lines(driver: TestClient, date: Str = "today") -> List<Text> {
  notes = json.decode<SheetView>(driver.get("/sheets/{date}").body).notes
  notes.map(note => "{json.encode(note.advice)} {note.stops}")
}

test "a sheet gives each piece of advice once, and a door's exception in place of its building's" {
  with_server(() => {
    admin = logged_in("admin")
    ann = hire(admin, "ann")
    [building, one, two, three, house] = [
      "Elm/12", "Elm/12/A/1", "Elm/12/A/2", "Elm/12/A/3", "Oak/1",
    ].map(it => add_place(admin, it)) else panic("five places")

    publish(admin, building, entrance("rear"))
    publish(admin, building, entry("4711"))
    publish(admin, two, entrance("garden"))
    publish(admin, three, entrance("rear"))
    tip(ann.client, house, entrance("unapproved"))
    expect lines(ann.client) == []

    _ = assign_stops(admin, ann.id, [one, two, house, three, one])
    expect ann.client.get("/sheets/today").text_at("stops.2.place.id") == house
    expect lines(ann.client) == [
      "{entrance("rear")} [1, 4, 5]",
      "{entry("4711")} [1, 2, 4, 5]",
      "{entrance("garden")} [2]",
    ]
  })
}

test "entry instructions are only for a driver's own stops, and only while they're assigned" {
  with_server(() => {
    admin = logged_in("admin")
    (ann, bo) = (hire(admin, "ann"), hire(admin, "bo"))
    [building, one, two] = ["Elm/12", "Elm/12//1", "Elm/12//2"].map(it => add_place(admin, it))
      else panic("three places")
    publish(admin, one, entry("under the mat"))
    _ = assign_stops(admin, ann.id, [one])
    _ = assign_stops(admin, bo.id, [building, two])
    expect lines(ann.client) == ["{entry("under the mat")} [1]"] and lines(bo.client) == []

    _ = assign_stops(admin, ann.id, [two])
    expect lines(ann.client) == []
  })
}

test "entry instructions appear and vanish at the depot's midnight" {
  with_server(() => {
    admin = logged_in("admin")
    ann = hire(admin, "ann")
    house = add_place(admin, "Oak/1")
    publish(admin, house, entrance("rear"))
    publish(admin, house, entry("4711"))
    _ = assign_stops(admin, ann.id, [house], "2027-03-02")
    without_code: List<Text> = ["{entrance("rear")} [1]"]
    with_code = without_code + ["{entry("4711")} [1]"]

    // It's just after 18:00 there.
    restart_in_tokyo()
    move_clock(5h + 55m)
    expect lines(ann.client) == [] and lines(ann.client, "2027-03-02") == without_code
    move_clock(5m)
    expect lines(ann.client) == with_code and lines(ann.client, "2027-03-02") == with_code
    move_clock(day)
    expect lines(ann.client) == [] and lines(ann.client, "2027-03-02") == without_code
  })
}

test "entry instructions stay out of the log, and out of caches" {
  with_server(() => {
    admin = logged_in("admin")
    ann = hire(admin, "ann")
    house = add_place(admin, "Oak/1")
    since = checkpoint()
    tip(ann.client, house, entry("the secret knock"))
    expect ann.client.post("/places/{house}/tips", entry("the secret knock".repeat(99))).status()
      == 400
    publish(admin, house, entry("the secret knock"))
    _ = assign_stops(admin, ann.id, [house])

    reply = ann.client.get("/sheets/today")
    expect reply.contains("the secret knock") and reply.header("cache-control").contains("no-store")
    expect since.places_reached("the secret knock") == []
  })
}
