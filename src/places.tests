import settings
import sim
import zone { Zone }
import server/http { Request, Response, Staff }
import server/members
import server/scenarios { start }
import server/verbs { Verbs }
import ./accounts
import ./advice { Advice }
import ./fixtures { dee, tx_of }
import ./main
import ./note_routes
import ./scenes { add_place, entrance, entry, logged_in, publish, tip }
import ./state { database }

// Saved data may come from a build that told names apart by their keys alone, and took blank ones.
fn Places.add_as_before(edit self, edit tx: Tx, address: Address) {
  for path in reverse address.path().lineage() {
    name = address.name_at(path.level()) else panic("a part of the address")
    if @rows.find(it => it.path, path) is none { @rows.insert(tx.new_id(), Place { path, name }) }
  }
}

fn old_add(caller: Staff<Text>, request: Request, address: Address) -> Response {
  database.write(request, caller, (state, tx) => {
    state.places.add_as_before(edit tx, address)
    http.json_of(200, state.places.view(address.path()))
  })
}

fn old_tip(caller: Staff<Text>, request: Request, id: Str, advice: Advice) -> Response {
  database.write(request, caller, (state, tx) => {
    state.tips.submit(tx, state.places.path_of(id), advice)
    http.empty(204)
  })
}

fn add_old_routes(edit router: http.Router<Text>) {
  accounts.add_routes(edit router)
  note_routes.add_routes(edit router)
  router.write("POST /places", old_add)
  router.write("POST /places/:id/tips", old_tip)
}

fn old_main() {
  with saved_state.Store = database.open(), settings.Given = settings.give(Zone.new_utc()) {
    members.add_admin_from_env("ADMIN_NAME", "ADMIN_PASSWORD", database, role: 2)
    http.serve(
      "127.0.0.1",
      8090,
      http.Config { staff_role: 1 },
      request => members.identify_caller(request, database.members()),
      http.coded_errors,
      add_old_routes,
      store: database.upkeep(),
    )
  }
}

fn either_build() -> u8 {
  if Env.get("BUILD") != "old" { return main.main() }
  old_main() catch _ { return 1 }
  0
}

// The scene goes on with today's build once it calls `start(["BUILD=new"])`.
fn with_old_build(scene: fn()) {
  as_before = ["BUILD=old", "ADMIN_NAME=admin", "ADMIN_PASSWORD=admin password"]
  scenarios.run(either_build, settings: as_before, scene)
}

test "saved places that now match, or are blank, keep their ids, notes and tips" with scenarios {
  with_old_build(() => {
    admin = logged_in("admin")
    [street, first, second, blank, flat] = ["", "/12A", "/12 A", "/\u{200b}", "/12 A//B4"].map(
      it => add_place(admin, "Oak Street{it}")
    ) else panic("five places")

    codes = [(second, entry("2222")), (first, entry("1111")), (blank, entry("3333"))]
    for (building, code) in codes { publish(admin, building, code) }
    blanks = [entrance("\u{200b}"), entry("\u{200b}")]
    for advice in blanks { tip(admin, first, advice) }

    start(["BUILD=new"])
    listed = admin.get("/places/{street}/places")
    expect List.filled_by(listed.int_at("items.size"), n => listed.text_at("items.{n}.id"))
      == [first, second, blank]
    for (building, code) in codes {
      expect admin.get("/places/{building}/notes").json_at("notes.0.advice") == code
    }

    for (spelling, id) in [
      ("", street),
      ("/12a", first),
      ("/12 a", second),
      ("/12\u{200b}A", first),
      ("/\u{200b}", blank),
      ("/12 a//b 4", flat),
      ("/12\u{200b}A//B4", flat),
    ] {
      expect add_place(admin, "oak street{spelling}") == id
    }

    expect admin.post("/places", `{"street":"Oak Street","building":"\u200e"}`).status() == 400

    // A new flat goes in the building that its spelling finds, and gets that one's code.
    for (spelling, code) in [("12 a//1", "2222"), ("12a//1", "1111"), ("12\u{200b}A//2", "1111")] {
      added = add_place(admin, "Oak Street/{spelling}")
      expect admin.get("/places/{added}/notes").json_at("notes.0.advice") == entry(code)
    }

    // The blank tips are still there, and can be dismissed.
    for at, advice in blanks {
      expect admin.post("/places/{first}/dismissals", advice).status() == 204
      tips = admin.get("/places/{first}/tips")
      expect tips.json_at("items.{at}.advice") == advice
      expect tips.json_at("items.{at}.is_dismissed") == "true"
    }
  })
}

test "an old spelling picks its own building, and a new one the one that has the flat"
    with scenarios {
  with_old_build(() => {
    admin = logged_in("admin")
    first = add_place(admin, "Oak Street/12A")
    old_flat = add_place(admin, "Oak Street/12 A//5")

    start(["BUILD=new"])
    [unseen_mark, joined, spaced] = ["12\u{200b}A", "12A", "12 A"].map(building => {
      address = json.object().put("street", "Oak Street").put("building", building)
      reply = admin.post("/places", address.put("apartment", "5").finish())
      (reply.status(), reply.text_at("id"))
    }) else panic("three replies")

    expect unseen_mark == (200, old_flat) and spaced == (200, old_flat)
    expect joined == (201, admin.get("/places/{first}/places").text_at("items.0.id"))
  })
}

// What a person reads in a name, and the ways of writing it, between slashes.
table Sign | is_digit: Bool | forms: Str {
  one      | true           | "1"
  three    | true           | "\u{663}"
  a        | false          | "a/A"
  e_acute  | false          | "é/É/e\u{301}/E\u{200b}\u{301}"
  i        | false          | "i/ı/I/İ/I\u{307}"
  i_acute  | false          | "í/Í/ı\u{301}/İ\u{301}"
  i_dotted | false          | "ị/Ị/İ\u{323}"
  z        | false          | "z/Z"
  z_dotted | false          | "ż/Ż"
  ki       | false          | "कि"
}

const unseen: List<Text> = ["", "\u{200b}", "\u{200e}", "\u{ad}", "\u{feff}", "\u{fe0f}", "\u{7f}"]
const spaces: List<Text> = [" ", "  ", "\u{a0}", "\t", " \u{200b} "]

data Written { sign: Sign, follows_space: Bool }
type Signs = List<Written> where 1 <= it.size <= 5

fn spell(signs: [Written]) -> Text {
  signs
    .map(it => {
      space = if it.follows_space { sim.one_of(spaces) } else { "" }
      "{space}{sim.one_of(it.sign.forms.split('/').list())}{sim.one_of(unseen)}"
    })
    .join("")
}

// A space only counts between two digits or two letters.
fn as_read(signs: [Written]) -> List<Written> {
  List.filled_by(signs.size, at => {
    is_between_alike = at > 0 and signs[at - 1].sign.is_digit == signs[at].sign.is_digit
    Written { ..signs[at], follows_space: signs[at].follows_space and is_between_alike }
  })
}

fn address_with(level: Level, name: Str) -> Address {
  parts = Level.all.map(it => Name.of(if it == level { name } else { "1" }) else panic("a name"))
  Address { street: parts[0], building: parts[1], entrance: parts[2], apartment: parts[3] }
}

test "two spellings are one place just when a person would read the same in them" (
  level: Level,
  signs: Signs,
  edited: Written,
) {
  var other = copy signs
  at = Sim.below(signs.size)
  other[at].follows_space = edited.follows_space
  if Sim.below(2) == 0 { other[at].sign = edited.sign }

  var places = Places(), tx = tx_of("dee", :dispatcher)
  _ = places.add(dee(), edit tx, address_with(level, spell(signs)))
  _ = places.add(dee(), edit tx, address_with(level, spell(other)))
  expect (places.rows.size() == Level.all.size) == (as_read(signs) == as_read(other))
}
