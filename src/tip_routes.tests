import server/scenarios { TestClient, becomes_true, consistently, day, move_clock, stored_rows }
import ./scenes {
  OakStreet, add_place, assign_stops, entrance, entry, hire, logged_in, parking, publish,
  publish_for, restart_in_tokyo, tip, with_oak_street, with_parking_notes, with_server, withdraw,
}

with scenarios

test "a driver's new tip replaces their old one, and nobody else's" {
  with_server(() => {
    admin = logged_in("admin")
    (ann, bo) = (hire(admin, "ann").client, hire(admin, "bo").client)
    door = add_place(admin, "Elm/12//1")
    tip(ann, door, entrance("front"))
    tip(bo, door, entrance("garden"))
    tip(ann, door, entrance("Rear"))
    own = ann.get("/tips")
    expect own.int_at("items.size") == 1 and own.json_at("items.0.advice") == entrance("rear")

    expect ann.delete("/places/{door}/tips/entrance").status() == 204
    expect ann.delete("/places/{door}/tips/entrance").status() == 404
    expect bo.get("/tips").json_at("items.0.advice") == entrance("garden")
  })
}

test "a tip needs a known place and well-formed advice" {
  with_server(() => {
    admin = logged_in("admin")
    door = add_place(admin, "Elm/12")
    expect admin.post("/places/nowhere/tips", entrance("rear")).status() == 404
    backward = `{"topic":"front_desk","hours":[{"day":"mon","from":"17:00","to":"08:00"}]}`
    for bad in [entrance(" "), entry(""), backward, parking("roof"), `{"topic":"dog"}`] {
      expect admin.post("/places/{door}/tips", bad).status() == 400
    }
  })
}

test "an entry tip isn't read back to its driver, and is deleted after 90 days" {
  with_server(() => {
    admin = logged_in("admin")
    ann = hire(admin, "ann").client
    tip(ann, add_place(admin, "Elm/12"), entry("the secret knock"))
    own = ann.get("/tips")
    expect own.text_at("items.0.topic") == "entry" and not own.contains("secret knock")

    move_clock(day * 89)
    later = logged_in("ann")
    expect consistently(5s, () => later.get("/tips").int_at("items.size") == 1)
    move_clock(day)
    expect becomes_true(5s, () => later.get("/tips").int_at("items.size") == 0)
  })
}

// The `note_says` of a member's tip, or "nothing" if that's left out.
fn says(member: TestClient, place: Str, topic: Str) -> Text {
  list = member.get("/tips")
  at = List.filled_by(list.int_at("items.size"), n => n).first_where(n => {
    list.text_at("items.{n}.place.id") == place and list.text_at("items.{n}.topic") == topic
  }) else panic("the tip is listed")

  if not list.json_at("items.{at}").contains("note_says") { return "nothing" }
  list.text_at("items.{at}.note_says")
}

test "a tip is the same as the note that it inherits, or different, or has no note" {
  with_parking_notes((OakStreet { ann, bo, building, flat_1, .. }) => {
    tip(ann.client, flat_1, parking("front_curb"))
    tip(ann.client, building, parking("garage"))
    tip(ann.client, flat_1, entrance("rear"))
    expect says(ann.client, flat_1, "parking") == "same"
    expect says(ann.client, building, "parking") == "different"
    expect says(ann.client, flat_1, "entrance") == "nothing"
    expect bo.client.get("/tips").json_at("items") == "[]"
  })
}

test "a tip follows a note that's published, replaced and withdrawn" {
  with_parking_notes((OakStreet { admin, ann, building, flat_1, .. }) => {
    tip(ann.client, flat_1, entrance("rear"))
    publish(admin, building, entrance("Rear"))
    expect says(ann.client, flat_1, "entrance") == "same"
    publish(admin, building, entrance("side"))
    expect says(ann.client, flat_1, "entrance") == "different"
    withdraw(admin, building, "entrance")
    expect says(ann.client, flat_1, "entrance") == "nothing"
  })
}

test "a tip is compared with its door's own note, while it has one" {
  with_parking_notes((OakStreet { admin, bo, flat_1, flat_2, .. }) => {
    publish(admin, flat_2, parking("garage"))
    for flat in [flat_1, flat_2] { tip(bo.client, flat, parking("garage")) }
    expect says(bo.client, flat_2, "parking") == "same"
    expect says(bo.client, flat_1, "parking") == "different"
    withdraw(admin, flat_2, "parking")
    for flat in [flat_1, flat_2] { expect says(bo.client, flat, "parking") == "different" }
  })
}

test "temporary notes play no part in what the note says, on other topics than entry" {
  with_parking_notes((OakStreet { admin, ann, street, building, flat_1, flat_2, .. }) => {
    ids = [(street, parking("side_street")), (building, entrance("side"))].map(
      ((place, advice)) => {
        publish_for(admin, place, advice, "2027-04-01", "2027-04-09").text_at("id")
      }
    )

    tip(ann.client, flat_1, parking("side_street"))
    tip(ann.client, flat_2, parking("front_curb"))
    tip(ann.client, flat_1, entrance("side"))
    expect says(ann.client, flat_1, "parking") == "different"
    expect says(ann.client, flat_2, "parking") == "same"
    expect says(ann.client, flat_1, "entrance") == "nothing"

    before = ann.client.get("/tips").body
    for id in ids { expect admin.delete("/temporary-notes/{id}").status() == 204 }
    expect ann.client.get("/tips").body == before
  })
}

fn desk_on_monday(shifts: [(Str, Str)]) -> Text {
  hours = shifts.map(
    ((from, to)) => json.object().put("day", "mon").put("from", from).put("to", to).finish()
  )
  "\{\"topic\":\"front_desk\",\"hours\":[{hours.join(",")}]}"
}

test "desk hours are compared once they're sorted and merged" {
  with_parking_notes((OakStreet { admin, ann, bo, building, flat_1, .. }) => {
    publish(admin, building, desk_on_monday([("08:00", "17:00")]))
    tip(bo.client, flat_1, desk_on_monday([("12:00", "17:00"), ("08:00", "12:00")]))
    tip(ann.client, flat_1, desk_on_monday([("08:00", "16:00")]))
    expect says(bo.client, flat_1, "front_desk") == "same"
    expect says(ann.client, flat_1, "front_desk") == "different"
  })
}

test "a dismissed tip is compared like any other" {
  with_parking_notes((OakStreet { admin, ann, flat_1, .. }) => {
    tip(ann.client, flat_1, parking("front_curb"))
    expect admin.post("/places/{flat_1}/dismissals", parking("front_curb")).status() == 204
    expect says(ann.client, flat_1, "parking") == "same"
    restart_in_tokyo()
    expect says(ann.client, flat_1, "parking") == "same"

    tip(ann.client, flat_1, parking("driveway"))
    expect ann.client.get("/tips").int_at("items.size") == 1
    expect says(ann.client, flat_1, "parking") == "different"
  })
}

test "a dispatcher's own tips are compared too, and reading the list changes nothing" {
  with_parking_notes((OakStreet { admin, ann, flat_1, flat_2, .. }) => {
    for member in [admin, ann.client] {
      tip(member, flat_1, parking("front_curb"))
      tip(member, flat_2, parking("garage"))
      before = stored_rows()
      expect says(member, flat_1, "parking") == "same"
        and says(member, flat_2, "parking") == "different"
      expect stored_rows() == before
    }
  })
}

test "a driver's entry tip is compared only at a place that's itself their stop today" {
  with_parking_notes((OakStreet { admin, ann, bo, building, flat_1, flat_2, .. }) => {
    places = [building, flat_1, flat_2]
    publish(admin, building, entry("Code 1111"))
    for place in places { tip(ann.client, place, entry(" Code  1111")) }
    expect assign_stops(admin, bo.id, places, "2027-04-01").status() == 200
    for date in ["2027-03-31", "2027-04-02"] {
      expect assign_stops(admin, ann.id, places, date).status() == 200
    }

    for stops in [[flat_1], [building], [flat_2, flat_1, flat_2], List<Text>()] {
      expect assign_stops(admin, ann.id, stops, "2027-04-01").status() == 200
      for place in places {
        expect says(ann.client, place, "entry") == if stops.has(place) { "same" } else { "nothing" }
      }

      expect not ann.client.get("/tips").contains("Code")
    }
  })
}

test "an entry tip is compared with the standing code, from and until the depot's midnight" {
  with_parking_notes((OakStreet { admin, ann, bo, building, flat_1, .. }) => {
    expect assign_stops(admin, ann.id, [flat_1], "2027-04-01").status() == 200
    expect assign_stops(admin, bo.id, [flat_1], "2027-04-02").status() == 200
    expect publish_for(admin, flat_1, entry("2222"), "2027-04-03", "2027-04-03").status() == 201
    tip(ann.client, flat_1, entry("2222"))
    tip(bo.client, flat_1, entry("1111"))
    expect says(ann.client, flat_1, "entry") == "nothing"

    publish(admin, building, entry("1111"))
    expect says(ann.client, flat_1, "entry") == "different"
    expect says(bo.client, flat_1, "entry") == "nothing"

    move_clock(6h)
    expect says(ann.client, flat_1, "entry") == "nothing"
    expect says(bo.client, flat_1, "entry") == "same"

    // The temporary code hides it, for just its own day.
    for (date, expected) in [("2027-04-03", "nothing"), ("2027-04-04", "same")] {
      expect assign_stops(admin, bo.id, [flat_1], date).status() == 200
      move_clock(day)
      expect says(bo.client, flat_1, "entry") == expected
    }
  })
}

test "a dispatcher's entry tip is compared anywhere" {
  with_parking_notes((OakStreet { admin, building, flat_1, flat_2, .. }) => {
    publish(admin, building, entry("Code 1111"))
    for dispatcher in [admin, hire(admin, "dee", "dispatcher").client] {
      tip(dispatcher, flat_1, entry("Code 1111"))
      tip(dispatcher, flat_2, entry("code 1111"))
      expect says(dispatcher, flat_1, "entry") == "same"
      expect says(dispatcher, flat_2, "entry") == "different"
    }
  })
}

test "a driver's entry tip isn't compared with a standing code that a temporary one hides" {
  with_oak_street((OakStreet { admin, ann, building, flat_1, flat_2, .. }) => {
    publish(admin, building, entry("0731"))
    id = publish_for(admin, building, entry("5555"), "2027-04-01", "2027-04-01").text_at("id")
    publish(admin, flat_2, entry("0002"))
    expect assign_stops(admin, ann.id, [flat_1, flat_2], "2027-04-01").status() == 200
    for guess in ["0000", "5555", "0731"] {
      tip(ann.client, flat_1, entry(guess))
      expect says(ann.client, flat_1, "entry") == "nothing"
    }

    tip(ann.client, flat_2, entry("0002"))
    tip(admin, flat_1, entry("0731"))
    expect says(ann.client, flat_2, "entry") == "same" and says(admin, flat_1, "entry") == "same"

    expect admin.delete("/temporary-notes/{id}").status() == 204
    expect says(ann.client, flat_1, "entry") == "same"
  })
}
