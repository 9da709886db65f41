import error
import json { Json }
import time { Date }
import server/http { MaybeStaff, Request, Response, Staff }
import server/verbs { Verbs }
import ./access
import ./advice { Advice, Topic }
import ./depot { Today }
import ./note_views { NoteView, TemporaryView }
import ./notes { Notes, PlacedNote }
import ./paths { Path }
import ./places { PlaceView }
import ./room
import ./state { database, State }

pub fn add_routes(edit router: http.Router<Text>) {
  router.read("GET /places/:id/notes", list)
  router.with(room.options, group => {
    group.write("POST /places/:id/notes", publish_note)
    group.write("DELETE /places/:id/notes/:topic", withdraw_note)
  })
}

pub data NotesView is Json { place: PlaceView, notes: List<NoteView> }

fn list(caller: MaybeStaff<Text>, request: Request, id: Str) -> NotesView {
  claim before look_up(_, asker, asked, _) { identical(asker, caller) and asked == id }
  claim before look_up(_, _, _, day) {
    any depot.today() returned read_now { day == read_now }
  }

  today = depot.today()
  database.read(request, state => look_up(state, caller, id, today))
}

pub fn look_up(state: State, caller: MaybeStaff<Text>, id: Str, today: Today) -> NotesView {
  place = state.places.path_of(id)
  found = readable(state.notes, caller, place, today.date)
  NotesView {
    place: state.places.view(place),
    notes: found.map(it => note_views.of(state.places, it)),
  }
}

// A driver gets no entry instructions here, even for today's stops. Those are on the day's sheet.
fn readable(notes: Notes, caller: MaybeStaff<Text>, place: Path, today: Date) -> List<PlacedNote> {
  // The result has the nearest note for today on each topic that the caller may read, and no other.
  claim if succeeds and notes.is_filed_by_topic() {
    every found: PlacedNote {
      result.has(found)
        == (notes.is_nearest_on(found, place, found.note.advice.topic(), today, today)
          and (caller.staff is not none or found.note.advice is not :entry(_)))
    }
  }

  claim fails == (caller.staff is some(staff) and staff.role < 1)

  dispatcher = caller.staff.map(staff => access.dispatcher(staff))
  Topic.all.filter_map(topic => match dispatcher {
    some(by) => notes.note_today(by, place, topic, today)
    none => notes.public_note_today(place, topic, today)
  })
}

// The lists show the dispatcher where and when the new note won't apply.
data Published is Json {
  advice: Advice,
  exceptions: List<NoteView>,
  temporary_notes: List<TemporaryView>,
}

// The body is the advice itself and not a proposal's id, so a dispatcher publishes just what they
// saw.
fn publish_note(caller: Staff<Text>, request: Request, id: Str, sent: Advice) -> Response {
  sent.check_new()
  database.write(request, caller, (state, tx) => {
    (dispatcher, place, advice) =
      (access.dispatcher_in(tx), state.places.path_of(id), sent.normalized())
    state.publish(dispatcher, place, advice, tx.now)
    exceptions = state.notes.standing_exceptions(dispatcher, place, advice.topic())
    temporary =
      state.notes.temporary.within(dispatcher, place, advice.topic(), depot.date_at(tx.now))
    http.json_of(200, Published {
      advice,
      exceptions: exceptions.map(it => note_views.of(state.places, it)),
      temporary_notes: temporary.map(it => note_views.of_temporary(state.places, it)),
    })
  })
}

fn withdraw_note(caller: Staff<Text>, request: Request, id: Str, topic: Topic) -> Response {
  database.write(request, caller, (state, tx) => {
    if not state.withdraw(access.dispatcher_in(tx), state.places.path_of(id), topic) {
      fail error.not_found()
    }

    http.empty(204)
  })
}
