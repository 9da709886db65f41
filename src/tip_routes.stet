import error
import json { Json }
import server/http { MaybeStaff, Request, Response, SignedIn }
import server/jobs
import server/saved_state
import server/verbs { Verbs }
import ./access
import ./advice { Advice, Topic }
import ./depot { Today }
import ./note_says { NoteSays }
import ./paging { Page, Wanted }
import ./places { PlaceView }
import ./state { database, State }
import ./tips { TipKey }

pub fn add_routes(edit router: http.Router<Text>) {
  router.read("GET /tips", list)
  router.write("POST /places/:id/tips", submit)
  router.write("DELETE /places/:id/tips/:topic", retract)

  // This only frees the space. A tip's age is checked whenever it's weighed.
  router.background(
    () => jobs.when_due(
      database,
      state => state.tips.expiries(),
      (state, tx, key) => { state.tips.remove_if_expired(key, tx.now) },
    )
  )
}

// A tip as its own sender sees it.
pub data OwnTipView is Json {
  place: PlaceView,
  topic: Topic,
  advice: Advice?,
  reported_at: Moment,
  note_says: NoteSays?,
}

fn list(member: MaybeStaff<Text>, request: Request, wanted: Wanted) -> Page<OwnTipView> {
  claim before view(_, asker, _, _) { identical(asker, member) }

  // Reading the list changes nothing.
  claim never uses saved_state.Store except [saved_state.Database.read]

  today = depot.today()
  database.read(request, state => view(state, member, wanted, today))
}

pub fn view(
  state: State,
  member: MaybeStaff<Text>,
  wanted: Wanted,
  today: Today,
) -> Page<OwnTipView> {
  // Each item is one of the member's own tips. It has `note_says` just when there's standing advice
  // at its place that they may know of, and then by whether the two agree.
  spec stops = state.rounds.assigned(member.caller.id, today.date)
  claim if succeeds {
    every item in result.items {
      any key: TipKey {
        key.2 == member.caller.id
          and state.tips.advice_in(key) is some(told)
          and item.place == state.places.view(key.0)
          and item.topic == told.topic()
          and item.advice == (if told is :entry(_) { none } else { some(told) })
          and item.note_says == expected_note_says(
            told,
            state.notes.standing_advice(key.0, item.topic),
            member.staff is not none
              or (stops.has(key.0)
                and state.notes.entry_today(key.0, today.date) is not some((_, some(_)))),
          )
      }
    }
  }

  claim fails == (member.staff is some(staff) and staff.role < 1)

  dispatcher = member.staff.map(staff => access.dispatcher(staff))
  round = state.rounds.own(member.caller, today.date, today)
  page = state.tips.own(member.caller, wanted, (advice, place) => {
    note_says.of(state.notes, dispatcher, round, advice, place)
  })

  items = page.items.map(tip => OwnTipView {
    place: state.places.view(tip.place),
    topic: tip.topic,
    advice: tip.advice,
    reported_at: tip.reported_at,
    note_says: tip.note_says,
  })

  Page { items, next: page.next }
}

spec fn expected_note_says(told: Advice, standing: Advice?, may_know_entry: Bool) -> NoteSays? {
  if standing is none or (told is :entry(_) and not may_know_entry) { return none }
  if standing == some(told) { :same } else { :different }
}

// The reply is the same whether or not the tip agrees with others or echoes a note, so it can't
// confirm a guessed code.
fn submit(caller: SignedIn<Text>, request: Request, id: Str, advice: Advice) -> Response {
  advice.check_new()
  database.write(request, caller, (state, tx) => {
    state.submit_tip(tx, state.places.path_of(id), advice.normalized(), depot.date_at(tx.now))
    http.empty(204)
  })
}

fn retract(caller: SignedIn<Text>, request: Request, id: Str, topic: Topic) -> Response {
  database.write(request, caller, (state, tx) => {
    if not state.tips.retract(tx, state.places.path_of(id), topic) { fail error.not_found() }
    http.empty(204)
  })
}
