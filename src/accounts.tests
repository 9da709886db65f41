import server/scenarios { anonymous }
import ./scenes { hire, logged_in, with_server }

with scenarios

test "members are added only by someone who outranks them" {
  with_server(() => {
    admin = logged_in("admin")
    dee = hire(admin, "dee", "dispatcher").client
    ann = hire(dee, "ann").client

    driver = `{"name":"bo","password":"bo password","role":"driver"}`
    expect anonymous().post("/members", driver).status() == 401
    expect ann.post("/members", driver).status() == 403
    expect dee.post("/members", driver.replace("driver", "dispatcher")).status() == 403
    expect dee.post("/members", driver.replace("bo\",", "Ann\",")).status() == 409

    listed = json.decode<Page<MemberView>>(dee.get("/members").body).items
    expect listed.map(member => "{member.name} {member.role.name}").sorted()
      == ["admin admin", "ann driver", "dee dispatcher"]
  })
}

test "a disabled driver is shut out until they're enabled" {
  with_server(() => {
    admin = logged_in("admin")
    ann = hire(admin, "ann")
    expect admin.put("/members/{ann.id}/disabled", `{"disabled":true}`).status() == 204
    expect ann.client.post("/logout", "").status() == 401
    expect anonymous().post("/login", `{"name":"ann","password":"ann password"}`).status() == 403

    expect admin.put("/members/{ann.id}/disabled", `{"disabled":false}`).status() == 204
    expect logged_in("ann").post("/logout", "").status() == 204
  })
}

test "a password is changed by its owner, or reset by someone who outranks them" {
  with_server(() => {
    admin = logged_in("admin")
    (dee, ann) = (hire(admin, "dee", "dispatcher"), hire(admin, "ann"))
    change = `{"password":"ann password","new_password":"a better one"}`
    expect ann.client.put("/password", change).status() == 200
    expect anonymous().post("/login", `{"name":"ann","password":"ann password"}`).status() == 401

    reset = `{"password":"ann password"}`
    expect dee.client.put("/members/{dee.id}/password", reset).status() == 403
    expect dee.client.put("/members/{ann.id}/password", reset).status() == 204
    expect logged_in("ann").post("/logout", "").status() == 204
  })
}
