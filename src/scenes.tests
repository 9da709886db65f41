// Helpers for tests that run the real server on a simulated network, disk and clock.
import json
import server/scenarios { Reply, TestClient, anonymous, as_user, day, kill, move_clock, start }
import ./main
import ./paths { Level }

pub fn with_server(scene: fn()) {
  scenarios.run(main.main, settings: ["ADMIN_NAME=admin", "ADMIN_PASSWORD=admin password"], scene)
}

pub fn logged_in(name: Str) -> TestClient {
  as_user(name)
    .with_login(anonymous().post("/login", "name={name}&password={name}+password", :form))
}

pub data Person { id: Text, client: TestClient }

// Adds a member, and logs them in.
pub fn hire(boss: TestClient, name: Str, role: Str = "driver") -> Person {
  body = json.object().put("name", name).put("password", "{name} password").put("role", role)
  Person { id: boss.post("/members", body.finish()).text_at("id"), client: logged_in(name) }
}

// Returns the id of the place at "street/building/entrance/apartment", any of whose parts may be
// empty or left off.
pub fn add_place(dispatcher: TestClient, address: Str) -> Text {
  var body = json.object()
  for at, part in address.split('/').list() {
    if part != "" { body = body.put(Level.all[at].name, part) }
  }

  dispatcher.post("/places", body.finish()).text_at("id")
}

pub fn entrance(use: Str) -> Text {
  json.object().put("topic", "entrance").put("use", use).finish()
}

pub fn parking(spot: Str) -> Text {
  json.object().put("topic", "parking").put("spot", spot).finish()
}

pub fn entry(instructions: Str) -> Text {
  json.object().put("topic", "entry").put("instructions", instructions).finish()
}

pub fn publish(dispatcher: TestClient, place: Str, advice: Str) {
  expect dispatcher.post("/places/{place}/notes", advice).status() == 200
}

pub fn withdraw(dispatcher: TestClient, place: Str, topic: Str) {
  expect dispatcher.delete("/places/{place}/notes/{topic}").status() == 204
}

// Asks for a temporary note.
pub fn publish_for(client: TestClient, place: Str, advice: Str, first: Str, last: Str) -> Reply {
  body = "\{\"advice\":{advice},\"first_day\":\"{first}\",\"last_day\":\"{last}\"}"
  client.post("/places/{place}/temporary-notes", body)
}

pub fn tip(driver: TestClient, place: Str, advice: Str) {
  expect driver.post("/places/{place}/tips", advice).status() == 204
}

// Each of the drivers sends the same tip about each of the places.
pub fn all_report(drivers: [TestClient], places: [Text], advice: Str) {
  for place in places {
    for driver in drivers { tip(driver, place, advice) }
  }
}

// Whether each of the tips about a place shows as dismissed.
pub fn dismissed(admin: TestClient, place: Str) -> List<Bool> {
  reply = admin.get("/places/{place}/tips")
  List.filled_by(reply.int_at("items.size"), n => reply.json_at("items.{n}.is_dismissed") == "true")
}

// A scene begins on 2027-03-01, just after 09:00 UTC.
pub fn assign_stops(
  dispatcher: TestClient,
  driver: Str,
  stops: [Text],
  date: Str = "2027-03-01",
) -> Reply {
  dispatcher.put("/members/{driver}/rounds/{date}", json.object().put("stops", stops).finish())
}

// Kills the server, and after a pause starts it for a depot in Tokyo, which is 9 hours ahead of
// UTC.
pub fn restart_in_tokyo(pause: Duration = 0s) {
  kill()
  move_clock(pause)
  start(["TIME_ZONE=Asia/Tokyo"])
}

// `building` is number 1, which has the two flats, and `next_door` is number 2.
pub data OakStreet {
  admin: TestClient,
  ann: Person,
  bo: Person,
  cy: Person,
  street: Text,
  building: Text,
  flat_1: Text,
  flat_2: Text,
  next_door: Text,
}

// There are no notes yet. It's just after 18:00 on 2027-04-01 at the depot, which is in Tokyo.
pub fn with_oak_street(scene: fn(OakStreet)) {
  with_server(() => {
    restart_in_tokyo(pause: day * 31)
    admin = logged_in("admin")
    (ann, bo, cy) = (hire(admin, "ann"), hire(admin, "bo"), hire(admin, "cy"))
    [street, building, flat_1, flat_2, next_door] = ["", "/1", "/1//1", "/1//2", "/2"].map(
      it => add_place(admin, "Oak Street{it}")
    ) else panic("five places")

    scene(OakStreet { admin, ann, bo, cy, street, building, flat_1, flat_2, next_door })
  })
}

// The same, once the street has the standing parking `front_curb`, and `next_door` has `garage`.
pub fn with_parking_notes(scene: fn(OakStreet)) {
  with_oak_street(oak => {
    publish(oak.admin, oak.street, parking("front_curb"))
    publish(oak.admin, oak.next_door, parking("garage"))
    scene(oak)
  })
}
