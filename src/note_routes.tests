import server/scenarios { TestClient, day, move_clock }
import ./paging { Page }
import ./scenes {
  OakStreet, add_place, assign_stops, entrance, entry, hire, logged_in, parking, publish,
  publish_for, with_server, with_oak_street,
}

with scenarios

fn advice_at(client: TestClient, place: Str) -> List<Text> {
  reply = json.decode<NotesView>(client.get("/places/{place}/notes").body)
  reply.notes.map(note => "{json.encode(note.advice)}")
}

test "the nearest note wins, topic by topic, whichever was published last" {
  with_server(() => {
    admin = logged_in("admin")
    ann = hire(admin, "ann").client
    [street, building, stairs, odd_door, usual_door, next_door] = [
      "Elm", "Elm/12", "Elm/12/A", "Elm/12/A/1", "Elm/12/A/2", "Elm/12a",
    ].map(it => add_place(admin, it)) else panic("six places")

    bay = parking("loading_bay")
    publish(admin, odd_door, entrance("Garden"))
    publish(admin, street, bay)
    published = admin.post("/places/{building}/notes", entrance("rear"))
    expect published.int_at("exceptions.size") == 1
      and published.text_at("exceptions.0.from.id") == odd_door

    expect advice_at(ann, odd_door) == [entrance("garden"), bay]
    expect advice_at(ann, usual_door) == [entrance("rear"), bay]
    expect advice_at(ann, next_door) == [bay]

    publish(admin, stairs, entrance("side"))
    expect advice_at(ann, usual_door) == [entrance("side"), bay]
    expect advice_at(ann, building) == [entrance("rear"), bay]

    expect admin.delete("/places/{odd_door}/notes/entrance").status() == 204
    expect admin.delete("/places/{odd_door}/notes/entrance").status() == 404
    expect advice_at(ann, odd_door) == [entrance("side"), bay]
  })
}

test "an exception outlasts a spell in which its building says the same" {
  with_server(() => {
    admin = logged_in("admin")
    (building, door) = (add_place(admin, "Elm/12"), add_place(admin, "Elm/12//1"))
    publish(admin, door, entrance("front"))
    for use in ["front", "rear"] { publish(admin, building, entrance(use)) }
    expect advice_at(admin, door) == [entrance("front")]
  })
}

test "looking a place up shows its entry instructions only to a dispatcher" {
  with_server(() => {
    admin = logged_in("admin")
    building = add_place(admin, "Elm/12")
    publish(admin, building, entry("Code 4711"))
    expect advice_at(admin, building) == [entry("Code 4711")]
    expect advice_at(hire(admin, "ann").client, building) == []
  })
}

test "a dispatcher who looks up a door gets its own code, and otherwise the building's" {
  with_server(() => {
    admin = logged_in("admin")
    [building, odd_door, usual_door] = ["Elm/12", "Elm/12//1", "Elm/12//2"].map(
      it => add_place(admin, it)
    ) else panic("three places")
    publish(admin, odd_door, entry("1111"))
    publish(admin, building, entry("2222"))
    expect advice_at(admin, odd_door) == [entry("1111")]
    expect advice_at(admin, usual_door) == [entry("2222")]
  })
}

test "publishing lists the temporary notes that will hide the new one, and leaves them in force" {
  with_oak_street((OakStreet { admin, ann, street, building, flat_1, flat_2, .. }) => {
    _ = publish_for(admin, flat_1, entry("1111"), "2027-05-01", "2027-05-02")
    for (place, advice) in [
      (building, entry("2222")),
      (street, entry("0000")),
      (building, parking("garage")),
    ] {
      _ = publish_for(admin, place, advice, "2027-04-01", "2027-04-09")
    }

    listed = admin.get("/temporary-notes")
    reply = admin.post("/places/{building}/notes", entry("3333"))
    expect reply.json_at("exceptions") == "[]"
    expect reply.json_at("temporary_notes")
      == "[{listed.json_at("items.0")},{listed.json_at("items.3")}]"
    expect reply.text_at("temporary_notes.0.place.id") == building
    expect reply.text_at("temporary_notes.1.place.id") == flat_1

    expect assign_stops(admin, ann.id, [flat_1], "2027-04-01").status() == 200
    expect ann.client.get("/sheets/today").json_at("notes.1.advice") == entry("2222")
    expect admin.post("/places/{flat_2}/notes", entry("4444")).json_at("temporary_notes") == "[]"
  })
}

// Each of these is inside those that its address begins with.
const addresses: List<Text> = [
  "Elm/", "Elm/1/", "Elm/1/A/", "Elm/1/A/1/", "Elm/1//1/", "Elm/10/", "Oak/",
]

type Where = Int where 0 <= it < 7
type Day = Int where 1 <= it <= 4

// A temporary note for some days of March, which may be refused.
data Wish { at: Where, is_entry: Bool, is_same: Bool, first: Day, last: Day }
type Wishes = List<Wish> where it.size <= 8

test "publishing warns of just the temporary notes at or inside its place" (
  wishes: Wishes,
  today: Day,
) {
  with_server(() => {
    admin = logged_in("admin")
    ids = addresses.map(it => add_place(admin, it.trim_suffix("/")))
    for wish in wishes {
      advice = if not wish.is_entry {
        entrance("rear")
      } else if wish.is_same {
        entry("new")
      } else {
        entry("old")
      }

      _ = publish_for(admin, ids[wish.at], advice, "2027-03-0{wish.first}", "2027-03-0{wish.last}")
    }

    move_clock(day * (today - 1))
    listed = json.decode<Page<TemporaryView>>(admin.get("/temporary-notes").body).items
    for at, address in addresses {
      hiding = listed.filter(it => {
        it.advice is :entry(_)
          and addresses[ids.find(it.place.id) else panic("a place")].starts_with(address)
      })

      reply = admin.post("/places/{ids[at]}/notes", entry("new"))
      expect reply.json_at("temporary_notes") == json.encode(hiding)
    }
  })
}
