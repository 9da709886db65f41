import error
import format { Flat }
import json { Json }
import time { Date }
import server/http { Request, Response, Staff }
import server/verbs { Verbs }
import ./access
import ./advice { Advice }
import ./depot
import ./note_views { NoteView, TemporaryView }
import ./notes { Note }
import ./paging { Page, Wanted }
import ./room
import ./state { database }
import ./sweeping
import ./temporary_notes { Period, TemporaryNote }

pub fn add_routes(edit router: http.Router<Text>) {
  router.read("GET /temporary-notes", list)
  router.with(room.options, group => group.write("POST /places/:id/temporary-notes", publish_note))
  router.write("DELETE /temporary-notes/:id", cancel)
  router.background(
    () => sweeping.every_minute(
      (state, today) => state.notes.temporary.ended(today),
      (state, key, today) => state.notes.temporary.remove_if_ended(key, today),
    )
  )
}

fn list(caller: Staff<Text>, request: Request, wanted: Wanted) -> Page<TemporaryView> {
  (dispatcher, today) = (access.dispatcher(caller), depot.today())
  database.read(request, state => {
    page = state.notes.temporary.list(dispatcher, today.date, wanted)
    Page { items: page.items.map(it => note_views.of_temporary(state.places, it)), next: page.next }
  })
}

data NewNote is Json { advice: Advice, first_day: Date, last_day: Date }

// `exceptions` has the standing notes further inside, which win over the new one.
data Published is Json { note: Flat<TemporaryView>, exceptions: List<NoteView> }

fn publish_note(caller: Staff<Text>, request: Request, id: Str, sent: NewNote) -> Response {
  sent.advice.check_new(within: "advice.")
  database.write(request, caller, (state, tx) => {
    (dispatcher, place, advice) =
      (access.dispatcher_in(tx), state.places.path_of(id), sent.advice.normalized())
    new = TemporaryNote {
      id: tx.new_id(),
      place,
      period: Period { first_day: sent.first_day, last_day: sent.last_day },
      note: Note { advice, published_by: dispatcher.id, published_at: tx.now },
    }

    state.publish_temporary(dispatcher, new, depot.date_at(tx.now))
    exceptions = state.notes.standing_exceptions(dispatcher, place, advice.topic())
    http.json_of(201, Published {
      note: Flat(note_views.of_temporary(state.places, new)),
      exceptions: exceptions.map(it => note_views.of(state.places, it)),
    })
  })
}

fn cancel(caller: Staff<Text>, request: Request, id: Str) -> Response {
  database.write(request, caller, (state, tx) => {
    if not state.notes.temporary.cancel(access.dispatcher_in(tx), id, depot.date_at(tx.now)) {
      fail error.not_found()
    }

    http.empty(204)
  })
}
