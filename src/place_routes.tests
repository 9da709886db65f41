import json
import server/scenarios { anonymous, kill, start }
import ./paths { Level }
import ./scenes {
  OakStreet, add_place, entrance, entry, hire, logged_in, publish_for, tip, with_server,
  with_oak_street,
}

with scenarios

test "an address is one place however it's spelled, even after a crash" {
  with_server(() => {
    admin = logged_in("admin")
    first = admin.post("/places", `{"street":"Elm Street","building":"12","apartment":"4b"}`)
    expect first.status() == 201 and first.text_at("level") == "apartment"

    kill()
    start([])
    again = admin.post("/places", `{"street":" elm  STREET","building":"12","apartment":"4B"}`)
    expect again.status() == 200 and again.body == first.body

    // Its building was added along with it.
    expect admin.post("/places", `{"street":"Elm Street","building":"12"}`).status() == 200
  })
}

test "a bad address is refused, and so is a stranger" {
  with_server(() => {
    admin = logged_in("admin")
    for body in [
      `{"street":" "}`,
      `{"street":"Elm","building":""}`,
      `{"street":"Elm","apartment":"4"}`,
    ] {
      expect admin.post("/places", body).status() == 400
    }

    expect anonymous().post("/places", `{"street":"Elm"}`).status() == 401
  })
}

test "a driver browses from the streets down to the doors, a page at a time" {
  with_server(() => {
    admin = logged_in("admin")
    ann = hire(admin, "ann").client
    for address in ["Oak/1", "Elm/12/A/4", "ELM/12//5"] { _ = add_place(admin, address) }

    first = ann.get("/streets?limit=1")
    second = ann.get("/streets?limit=1&from={first.text_at("next")}")
    expect first.json_at("items.0.address") == `{"street":"Elm"}`
    expect second.json_at("items.0.address") == `{"street":"Oak"}`
      and second.json_at("next") == "null"

    building = ann.get("/places/{first.text_at("items.0.id")}/places").text_at("items.0.id")
    inside = ann.get("/places/{building}/places")
    expect inside.int_at("items.size") == 2
    expect inside.json_at("items.0.address") == `{"street":"Elm","building":"12","entrance":"A"}`
    expect inside.json_at("items.1.address") == `{"street":"Elm","building":"12","apartment":"5"}`
    expect ann.get("/places/nowhere/places").status() == 404
  })
}

test "an address is one place, whatever its i's, invisible marks and spaces beside digits" {
  with_server(() => {
    admin = logged_in("admin")
    first = admin.post("/places", `{"street":"İstiklal Caddesi","building":"12A","apartment":"B4"}`)
    expect first.status() == 201
    for spelling in [
      `{"street":"İSTİKLAL CADDESİ","building":"12 A","apartment":"b 4"}`,
      `{"street":"İstiklal Caddesi","building":"12A\u200e","apartment":"B4"}`,
    ] {
      again = admin.post("/places", spelling)
      expect again.status() == 200 and again.body == first.body
    }

    expect add_place(admin, "Işık Sokak") == add_place(admin, "IŞIK SOKAK")
    expect add_place(admin, "Oak/1//1 2") != add_place(admin, "Oak/1//12")
    expect add_place(admin, "Park Way") != add_place(admin, "Parkway")
    expect add_place(admin, "Oak/1/4") != add_place(admin, "Oak/1//4")
  })
}

test "a name or advice that can't be seen is refused just as spaces are" {
  with_oak_street((OakStreet { admin, ann, flat_1, .. }) => {
    refusals = [" ", each("\u{200b}", " \u{200e} \u{feff}", "\u{0}")].map(blank => {
      var replies = Level.all.map(level => {
        var address = json.object()
        for part in Level.all {
          address = address.put(part.name, if part == level { blank } else { "9" })
        }

        admin.post("/places", address.finish())
      })

      for advice in [entrance(blank), entry(blank)] {
        for place in [flat_1, "nowhere"] {
          replies.push(ann.client.post("/places/{place}/tips", advice))
          replies.push(admin.post("/places/{place}/notes", advice))
          replies.push(publish_for(admin, place, advice, "2027-04-01", "2027-04-01"))
        }
      }

      replies.map(reply => (reply.status(), reply.body))
    })

    expect refusals[0].all(it => it.0 == 400) and refusals[1] == refusals[0]
    expect admin.get("/streets").int_at("items.size") == 1
  })
}

test "punctuation tells places apart, and ß is ss" {
  with_oak_street((OakStreet { admin, .. }) => {
    expect add_place(admin, "Oak Street/12A") != add_place(admin, "Oak Street/12-A")
    first = admin.post("/places", `{"street":"Straße 1"}`)
    again = admin.post("/places", `{"street":"STRASSE1"}`)
    expect first.status() == 201 and again.status() == 200 and again.body == first.body
  })
}

test "an address with a blank part is refused by that part's name, and none of it is added" {
  with_oak_street((OakStreet { admin, .. }) => {
    reply = admin.post("/places", `{"street":"Pine Road","building":"3","apartment":"\u200b"}`)
    expect reply.status() == 400 and reply.text_at("field") == "apartment"
    expect reply.text_at("message") == "apartment: must be 1 to 200 bytes, and not blank"
    expect not admin.get("/streets").contains("Pine Road")
  })
}

test "advice isn't compared as places are" {
  with_oak_street((OakStreet { admin, ann, bo, flat_1, .. }) => {
    (first, second) = each([
      (entry("Code 47 11"), entry("Code 4711")),
      (entry("Code 4711"), entry("Code 4711\u{200b}")),
      (entrance("12A"), entrance("12 A")),
      (entrance("kapı"), entrance("KAPI")),
    ])

    tip(ann.client, flat_1, first)
    tip(bo.client, flat_1, second)
    expect admin.get("/review").int_at("items.0.contradictions.0.tips.size") == 2
  })
}
