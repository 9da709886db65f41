import server/scenarios { anonymous, kill, start }
import ./scenes { add_place, hire, logged_in, with_server }

with scenarios

test "an address is one place however it's spelled, even after a crash" {
  with_server(() => {
    admin = logged_in("admin")
    first = admin.post("/places", `{"street":"Elm Street","building":"12","apartment":"4b"}`)
    expect first.status() == 201 and first.text_at("level") == "apartment"

    kill()
    start([])
    again = admin.post("/places", `{"street":" elm  STREET","building":"12","apartment":"4B"}`)
    expect again.status() == 200 and again.body == first.body

    // Its building was added along with it.
    expect admin.post("/places", `{"street":"Elm Street","building":"12"}`).status() == 200
  })
}

test "a bad address is refused, and so is a stranger" {
  with_server(() => {
    admin = logged_in("admin")
    for body in [
      `{"street":" "}`,
      `{"street":"Elm","building":""}`,
      `{"street":"Elm","apartment":"4"}`,
    ] {
      expect admin.post("/places", body).status() == 400
    }

    expect anonymous().post("/places", `{"street":"Elm"}`).status() == 401
  })
}

test "a driver browses from the streets down to the doors, a page at a time" {
  with_server(() => {
    admin = logged_in("admin")
    ann = hire(admin, "ann").client
    for address in ["Oak/1", "Elm/12/A/4", "ELM/12//5"] { _ = add_place(admin, address) }

    first = ann.get("/streets?limit=1")
    second = ann.get("/streets?limit=1&from={first.text_at("next")}")
    expect first.json_at("items.0.address") == `{"street":"Elm"}`
    expect second.json_at("items.0.address") == `{"street":"Oak"}`
      and second.json_at("next") == "null"

    building = ann.get("/places/{first.text_at("items.0.id")}/places").text_at("items.0.id")
    inside = ann.get("/places/{building}/places")
    expect inside.int_at("items.size") == 2
    expect inside.json_at("items.0.address") == `{"street":"Elm","building":"12","entrance":"A"}`
    expect inside.json_at("items.1.address") == `{"street":"Elm","building":"12","apartment":"5"}`
    expect ann.get("/places/nowhere/places").status() == 404
  })
}
