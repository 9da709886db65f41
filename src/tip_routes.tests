import server/scenarios { becomes_true, consistently, day, move_clock }
import ./scenes { add_place, entrance, entry, hire, logged_in, tip, with_server }

with scenarios

test "a driver's new tip replaces their old one, and nobody else's" {
  with_server(() => {
    admin = logged_in("admin")
    (ann, bo) = (hire(admin, "ann").client, hire(admin, "bo").client)
    door = add_place(admin, "Elm/12//1")
    tip(ann, door, entrance("front"))
    tip(bo, door, entrance("garden"))
    tip(ann, door, entrance("Rear"))
    own = ann.get("/tips")
    expect own.int_at("items.size") == 1 and own.json_at("items.0.advice") == entrance("rear")

    expect ann.delete("/places/{door}/tips/entrance").status() == 204
    expect ann.delete("/places/{door}/tips/entrance").status() == 404
    expect bo.get("/tips").json_at("items.0.advice") == entrance("garden")
  })
}

test "a tip needs a known place and well-formed advice" {
  with_server(() => {
    admin = logged_in("admin")
    door = add_place(admin, "Elm/12")
    expect admin.post("/places/nowhere/tips", entrance("rear")).status() == 404
    backward = `{"topic":"front_desk","hours":[{"day":"mon","from":"17:00","to":"08:00"}]}`
    for bad in [
      entrance(" "),
      entry(""),
      backward,
      `{"topic":"parking","spot":"roof"}`,
      `{"topic":"dog"}`,
    ] {
      expect admin.post("/places/{door}/tips", bad).status() == 400
    }
  })
}

test "an entry tip isn't read back to its driver, and is deleted after 90 days" {
  with_server(() => {
    admin = logged_in("admin")
    ann = hire(admin, "ann").client
    tip(ann, add_place(admin, "Elm/12"), entry("the secret knock"))
    own = ann.get("/tips")
    expect own.text_at("items.0.topic") == "entry" and not own.contains("secret knock")

    move_clock(day * 89)
    later = logged_in("ann")
    expect consistently(5s, () => later.get("/tips").int_at("items.size") == 1)
    move_clock(day)
    expect becomes_true(5s, () => later.get("/tips").int_at("items.size") == 0)
  })
}
