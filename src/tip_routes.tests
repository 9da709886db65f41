import server/scenarios {
  TestClient, becomes_true, consistently, day, kill, move_clock, start, stored_rows,
}
import ./scenes {
  Flats, Person, with_two_flats, add_place, assign_stops, entrance, entry, hire, logged_in, parking,
  publish, publish_for, tip, with_server,
}

with scenarios

test "a driver's new tip replaces their old one, and nobody else's" {
  with_server(() => {
    admin = logged_in("admin")
    (ann, bo) = (hire(admin, "ann").client, hire(admin, "bo").client)
    door = add_place(admin, "Elm/12//1")
    tip(ann, door, entrance("front"))
    tip(bo, door, entrance("garden"))
    tip(ann, door, entrance("Rear"))
    own = ann.get("/tips")
    expect own.int_at("items.size") == 1 and own.json_at("items.0.advice") == entrance("rear")

    expect ann.delete("/places/{door}/tips/entrance").status() == 204
    expect ann.delete("/places/{door}/tips/entrance").status() == 404
    expect bo.get("/tips").json_at("items.0.advice") == entrance("garden")
  })
}

test "a tip needs a known place and well-formed advice" {
  with_server(() => {
    admin = logged_in("admin")
    door = add_place(admin, "Elm/12")
    expect admin.post("/places/nowhere/tips", entrance("rear")).status() == 404
    backward = `{"topic":"front_desk","hours":[{"day":"mon","from":"17:00","to":"08:00"}]}`
    for bad in [
      entrance(" "),
      entry(""),
      backward,
      `{"topic":"parking","spot":"roof"}`,
      `{"topic":"dog"}`,
    ] {
      expect admin.post("/places/{door}/tips", bad).status() == 400
    }
  })
}

test "an entry tip isn't read back to its driver, and is deleted after 90 days" {
  with_server(() => {
    admin = logged_in("admin")
    ann = hire(admin, "ann").client
    tip(ann, add_place(admin, "Elm/12"), entry("the secret knock"))
    own = ann.get("/tips")
    expect own.text_at("items.0.topic") == "entry" and not own.contains("secret knock")

    move_clock(day * 89)
    later = logged_in("ann")
    expect consistently(5s, () => later.get("/tips").int_at("items.size") == 1)
    move_clock(day)
    expect becomes_true(5s, () => later.get("/tips").int_at("items.size") == 0)
  })
}

// `one` and `two` are the building's flats.
data Oak {
  admin: TestClient,
  ann: Person,
  bo: Person,
  street: Text,
  building: Text,
  one: Text,
  two: Text,
}

// The ticket's cases begin like this. It's just after 18:00 on 2027-04-01 at the depot, in Tokyo.
fn with_oak_street(scene: fn(Oak)) {
  with_server(() => {
    kill()
    move_clock(day * 31)
    restart()
    admin = logged_in("admin")
    [street, building, one, two] = ["", "/1", "/1//1", "/1//2"].map(
      it => add_place(admin, "Oak Street{it}")
    ) else panic("four places")

    publish(admin, street, parking("front_curb"))
    scene(Oak { admin, ann: hire(admin, "ann"), bo: hire(admin, "bo"), street, building, one, two })
  })
}

fn restart() { start(["TIME_ZONE=Asia/Tokyo"]) }

// The `note_says` of a member's tip, or "nothing" if that's left out.
fn says(member: TestClient, place: Str, topic: Str) -> Text {
  list = member.get("/tips")
  at = List.filled_by(list.int_at("items.size"), n => n).first_where(n => {
    list.text_at("items.{n}.place.id") == place and list.text_at("items.{n}.topic") == topic
  }) else panic("the tip is listed")

  if not list.json_at("items.{at}").contains("note_says") { return "nothing" }
  list.text_at("items.{at}.note_says")
}

fn withdraw(dispatcher: TestClient, place: Str, topic: Str) {
  expect dispatcher.delete("/places/{place}/notes/{topic}").status() == 204
}

test "case 1: a tip is the same as the note that it inherits, or different, or has no note" {
  with_oak_street((Oak { ann, bo, building, one, .. }) => {
    tip(ann.client, one, parking("front_curb"))
    tip(ann.client, building, parking("garage"))
    tip(ann.client, one, entrance("rear"))
    expect says(ann.client, one, "parking") == "same"
    expect says(ann.client, building, "parking") == "different"
    expect says(ann.client, one, "entrance") == "nothing"
    expect bo.client.get("/tips").json_at("items") == "[]"
  })
}

test "case 2: a tip follows a note that's published, replaced and withdrawn" {
  with_oak_street((Oak { admin, ann, building, one, .. }) => {
    tip(ann.client, one, entrance("rear"))
    publish(admin, building, entrance("Rear"))
    expect says(ann.client, one, "entrance") == "same"
    publish(admin, building, entrance("side"))
    expect says(ann.client, one, "entrance") == "different"
    withdraw(admin, building, "entrance")
    expect says(ann.client, one, "entrance") == "nothing"
  })
}

test "case 3: a tip is compared with its door's own note, while it has one" {
  with_oak_street((Oak { admin, bo, one, two, .. }) => {
    publish(admin, two, parking("garage"))
    for flat in [one, two] { tip(bo.client, flat, parking("garage")) }
    expect says(bo.client, two, "parking") == "same"
    expect says(bo.client, one, "parking") == "different"
    withdraw(admin, two, "parking")
    for flat in [one, two] { expect says(bo.client, flat, "parking") == "different" }
  })
}

test "case 4: temporary notes play no part in what the note says, on other topics than entry" {
  with_oak_street((Oak { admin, ann, street, building, one, two, .. }) => {
    ids = [(street, parking("side_street")), (building, entrance("side"))].map(
      ((place, advice)) => {
        publish_for(admin, place, advice, "2027-04-01", "2027-04-09").text_at("id")
      }
    )

    tip(ann.client, one, parking("side_street"))
    tip(ann.client, two, parking("front_curb"))
    tip(ann.client, one, entrance("side"))
    expect says(ann.client, one, "parking") == "different"
    expect says(ann.client, two, "parking") == "same"
    expect says(ann.client, one, "entrance") == "nothing"

    before = ann.client.get("/tips").body
    for id in ids { expect admin.delete("/temporary-notes/{id}").status() == 204 }
    expect ann.client.get("/tips").body == before
  })
}

fn desk_on_monday(shifts: [(Str, Str)]) -> Text {
  hours = shifts.map(
    ((from, to)) => json.object().put("day", "mon").put("from", from).put("to", to).finish()
  )
  "\{\"topic\":\"front_desk\",\"hours\":[{hours.join(",")}]}"
}

test "case 5: desk hours are compared once they're sorted and merged" {
  with_oak_street((Oak { admin, ann, bo, building, one, .. }) => {
    publish(admin, building, desk_on_monday([("08:00", "17:00")]))
    tip(bo.client, one, desk_on_monday([("12:00", "17:00"), ("08:00", "12:00")]))
    tip(ann.client, one, desk_on_monday([("08:00", "16:00")]))
    expect says(bo.client, one, "front_desk") == "same"
    expect says(ann.client, one, "front_desk") == "different"
  })
}

test "case 6: a dismissed tip is compared like any other" {
  with_oak_street((Oak { admin, ann, one, .. }) => {
    tip(ann.client, one, parking("front_curb"))
    expect admin.post("/places/{one}/dismissals", parking("front_curb")).status() == 204
    expect says(ann.client, one, "parking") == "same"
    kill()
    restart()
    expect says(ann.client, one, "parking") == "same"

    tip(ann.client, one, parking("driveway"))
    expect ann.client.get("/tips").int_at("items.size") == 1
    expect says(ann.client, one, "parking") == "different"
  })
}

test "a dispatcher's own tips are compared too, and reading the list changes nothing" {
  with_oak_street((Oak { admin, ann, one, two, .. }) => {
    for member in [admin, ann.client] {
      tip(member, one, parking("front_curb"))
      tip(member, two, parking("garage"))
      before = stored_rows()
      expect says(member, one, "parking") == "same" and says(member, two, "parking") == "different"
      expect stored_rows() == before
    }
  })
}

test "a driver's entry tip is compared only at a place that's itself their stop today" {
  with_oak_street((Oak { admin, ann, bo, building, one, two, .. }) => {
    places = [building, one, two]
    publish(admin, building, entry("Code 1111"))
    for place in places { tip(ann.client, place, entry(" Code  1111")) }
    expect assign_stops(admin, bo.id, places, "2027-04-01").status() == 200
    for date in ["2027-03-31", "2027-04-02"] {
      expect assign_stops(admin, ann.id, places, date).status() == 200
    }

    for stops in [[one], [building], [two, one, two], List<Text>()] {
      expect assign_stops(admin, ann.id, stops, "2027-04-01").status() == 200
      for place in places {
        expect says(ann.client, place, "entry") == if stops.has(place) { "same" } else { "nothing" }
      }

      expect not ann.client.get("/tips").contains("Code")
    }
  })
}

test "an entry tip is compared with the standing code, from and until the depot's midnight" {
  with_oak_street((Oak { admin, ann, bo, building, one, .. }) => {
    expect assign_stops(admin, ann.id, [one], "2027-04-01").status() == 200
    expect assign_stops(admin, bo.id, [one], "2027-04-02").status() == 200
    expect publish_for(admin, one, entry("2222"), "2027-04-03", "2027-04-03").status() == 201
    tip(ann.client, one, entry("2222"))
    tip(bo.client, one, entry("1111"))
    expect says(ann.client, one, "entry") == "nothing"

    publish(admin, building, entry("1111"))
    expect says(ann.client, one, "entry") == "different"
    expect says(bo.client, one, "entry") == "nothing"

    move_clock(6h)
    expect says(ann.client, one, "entry") == "nothing"
    expect says(bo.client, one, "entry") == "same"

    // The temporary code hides it, for just its own day.
    for (date, expected) in [("2027-04-03", "nothing"), ("2027-04-04", "same")] {
      expect assign_stops(admin, bo.id, [one], date).status() == 200
      move_clock(day)
      expect says(bo.client, one, "entry") == expected
    }
  })
}

test "a dispatcher's entry tip is compared anywhere" {
  with_oak_street((Oak { admin, building, one, two, .. }) => {
    publish(admin, building, entry("Code 1111"))
    for dispatcher in [admin, hire(admin, "dee", "dispatcher").client] {
      tip(dispatcher, one, entry("Code 1111"))
      tip(dispatcher, two, entry("code 1111"))
      expect says(dispatcher, one, "entry") == "same"
      expect says(dispatcher, two, "entry") == "different"
    }
  })
}

test "a driver's entry tip isn't compared with a standing code that a temporary one hides" {
  with_two_flats((Flats { admin, ann, building, one, two, .. }) => {
    publish(admin, building, entry("0731"))
    id = publish_for(admin, building, entry("5555"), "2027-04-01", "2027-04-01").text_at("id")
    publish(admin, two, entry("0002"))
    expect assign_stops(admin, ann.id, [one, two], "2027-04-01").status() == 200
    for guess in ["0000", "5555", "0731"] {
      tip(ann.client, one, entry(guess))
      expect says(ann.client, one, "entry") == "nothing"
    }

    tip(ann.client, two, entry("0002"))
    tip(admin, one, entry("0731"))
    expect says(ann.client, two, "entry") == "same" and says(admin, one, "entry") == "same"

    expect admin.delete("/temporary-notes/{id}").status() == 204
    expect says(ann.client, one, "entry") == "same"
  })
}
