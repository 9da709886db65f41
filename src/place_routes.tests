import server/scenarios { anonymous, kill, start }
import ./scenes { logged_in, with_server }

with scenarios

test "an address is one place however it's spelled, even after a crash" {
  with_server(() => {
    admin = logged_in("admin")
    first = admin.post("/places", `{"street":"Elm Street","building":"12","apartment":"4b"}`)
    expect first.status() == 201 and first.text_at("level") == "apartment"

    kill()
    start([])
    again = admin.post("/places", `{"street":" elm  STREET","building":"12","apartment":"4B"}`)
    expect again.status() == 200 and again.body == first.body

    // Its building was added along with it.
    expect admin.post("/places", `{"street":"Elm Street","building":"12"}`).status() == 200
  })
}

test "a bad address is refused, and so is a stranger" {
  with_server(() => {
    admin = logged_in("admin")
    for body in [
      `{"street":" "}`,
      `{"street":"Elm","building":""}`,
      `{"street":"Elm","apartment":"4"}`,
    ] {
      expect admin.post("/places", body).status() == 400
    }

    expect anonymous().post("/places", `{"street":"Elm"}`).status() == 401
  })
}
