import settings
import zone { Zone }
import server/http { Request, Response, Staff }
import server/members
import server/scenarios { start }
import server/verbs { Verbs }
import ./accounts
import ./advice { Advice }
import ./main
import ./note_routes
import ./scenes { add_place, entrance, entry, logged_in, publish, tip }
import ./state { database }

// Saved data may come from a build that told names apart by their keys alone, and took blank ones.
fn Places.add_as_before(edit self, edit tx: Tx, address: Address) {
  for path in reverse address.path().lineage() {
    name = address.name_at(path.level()) else panic("a part of the address")
    if @rows.find(it => it.path, path) is none { @rows.insert(tx.new_id(), Place { path, name }) }
  }
}

fn old_add(caller: Staff<Text>, request: Request, address: Address) -> Response {
  database.write(request, caller, (state, tx) => {
    state.places.add_as_before(edit tx, address)
    http.json_of(200, state.places.view(address.path()))
  })
}

fn old_tip(caller: Staff<Text>, request: Request, id: Str, advice: Advice) -> Response {
  database.write(request, caller, (state, tx) => {
    state.tips.submit(tx, state.places.path_of(id), advice)
    http.empty(204)
  })
}

fn add_old_routes(edit router: http.Router<Text>) {
  accounts.add_routes(edit router)
  note_routes.add_routes(edit router)
  router.write("POST /places", old_add)
  router.write("POST /places/:id/tips", old_tip)
}

fn old_main() {
  with saved_state.Store = database.open(), settings.Given = settings.give(Zone.new_utc()) {
    members.add_admin_from_env("ADMIN_NAME", "ADMIN_PASSWORD", database, role: 2)
    http.serve(
      "127.0.0.1",
      8090,
      http.Config { staff_role: 1 },
      request => members.identify_caller(request, database.members()),
      http.coded_errors,
      add_old_routes,
      store: database.upkeep(),
    )
  }
}

fn either_build() -> u8 {
  if Env.get("BUILD") != "old" { return main.main() }
  old_main() catch _ { return 1 }
  0
}

test "saved places that now match, or are blank, keep their ids, notes and tips" with scenarios {
  as_before = ["BUILD=old", "ADMIN_NAME=admin", "ADMIN_PASSWORD=admin password"]
  scenarios.run(either_build, settings: as_before, () => {
    admin = logged_in("admin")
    [street, first, second, blank, flat] = ["", "/12A", "/12 A", "/\u{200b}", "/12 A//B4"].map(
      it => add_place(admin, "Oak Street{it}")
    ) else panic("five places")

    codes = [(second, entry("2222")), (first, entry("1111")), (blank, entry("3333"))]
    for (building, code) in codes { publish(admin, building, code) }
    unseen = [entrance("\u{200b}"), entry("\u{200b}")]
    for advice in unseen { tip(admin, first, advice) }

    start(["BUILD=new"])
    listed = admin.get("/places/{street}/places")
    expect List.filled_by(listed.int_at("items.size"), n => listed.text_at("items.{n}.id"))
      == [first, second, blank]
    for (building, code) in codes {
      expect admin.get("/places/{building}/notes").json_at("notes.0.advice") == code
    }

    for (spelling, id) in [
      ("", street),
      ("/12a", first),
      ("/12 a", second),
      ("/12\u{200b}A", first),
      ("/\u{200b}", blank),
      ("/12 a//b 4", flat),
      ("/12\u{200b}A//B4", flat),
    ] {
      expect add_place(admin, "oak street{spelling}") == id
    }

    expect admin.post("/places", `{"street":"Oak Street","building":"\u200e"}`).status() == 400

    // A new flat goes in the building that its spelling finds, and gets that one's code.
    for (spelling, code) in [("12 a//1", "2222"), ("12a//1", "1111"), ("12\u{200b}A//2", "1111")] {
      added = add_place(admin, "Oak Street/{spelling}")
      expect admin.get("/places/{added}/notes").json_at("notes.0.advice") == entry(code)
    }

    // The blank tips are still there, and can be dismissed.
    for at, advice in unseen {
      expect admin.post("/places/{first}/dismissals", advice).status() == 204
      tips = admin.get("/places/{first}/tips")
      expect tips.json_at("items.{at}.advice") == advice
      expect tips.json_at("items.{at}.is_dismissed") == "true"
    }
  })
}
