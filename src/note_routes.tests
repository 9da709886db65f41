import server/scenarios { TestClient }
import ./scenes { add_place, entrance, entry, hire, logged_in, publish, with_server }

with scenarios

fn advice_at(client: TestClient, place: Str) -> List<Text> {
  reply = json.decode<NotesView>(client.get("/places/{place}/notes").body)
  reply.notes.map(note => "{json.encode(note.advice)}")
}

test "the nearest note wins, topic by topic, whichever was published last" {
  with_server(() => {
    admin = logged_in("admin")
    ann = hire(admin, "ann").client
    [street, building, stairs, odd_door, usual_door, next_door] = [
      "Elm", "Elm/12", "Elm/12/A", "Elm/12/A/1", "Elm/12/A/2", "Elm/12a",
    ].map(it => add_place(admin, it)) else panic("six places")

    parking = `{"topic":"parking","spot":"loading_bay"}`
    publish(admin, odd_door, entrance("Garden"))
    publish(admin, street, parking)
    published = admin.post("/places/{building}/notes", entrance("rear"))
    expect published.int_at("exceptions.size") == 1
      and published.text_at("exceptions.0.from.id") == odd_door

    expect advice_at(ann, odd_door) == [entrance("garden"), parking]
    expect advice_at(ann, usual_door) == [entrance("rear"), parking]
    expect advice_at(ann, next_door) == [parking]

    publish(admin, stairs, entrance("side"))
    expect advice_at(ann, usual_door) == [entrance("side"), parking]
    expect advice_at(ann, building) == [entrance("rear"), parking]

    expect admin.delete("/places/{odd_door}/notes/entrance").status() == 204
    expect admin.delete("/places/{odd_door}/notes/entrance").status() == 404
    expect advice_at(ann, odd_door) == [entrance("side"), parking]
  })
}

test "an exception outlasts a spell in which its building says the same" {
  with_server(() => {
    admin = logged_in("admin")
    (building, door) = (add_place(admin, "Elm/12"), add_place(admin, "Elm/12//1"))
    publish(admin, door, entrance("front"))
    for use in ["front", "rear"] { publish(admin, building, entrance(use)) }
    expect advice_at(admin, door) == [entrance("front")]
  })
}

test "looking a place up shows its entry instructions only to a dispatcher" {
  with_server(() => {
    admin = logged_in("admin")
    building = add_place(admin, "Elm/12")
    publish(admin, building, entry("Code 4711"))
    expect advice_at(admin, building) == [entry("Code 4711")]
    expect advice_at(hire(admin, "ann").client, building) == []
  })
}

test "a dispatcher who looks up a door gets its own code, and otherwise the building's" {
  with_server(() => {
    admin = logged_in("admin")
    [building, odd_door, usual_door] = ["Elm/12", "Elm/12//1", "Elm/12//2"].map(
      it => add_place(admin, it)
    ) else panic("three places")
    publish(admin, odd_door, entry("1111"))
    publish(admin, building, entry("2222"))
    expect advice_at(admin, odd_door) == [entry("1111")]
    expect advice_at(admin, usual_door) == [entry("2222")]
  })
}
