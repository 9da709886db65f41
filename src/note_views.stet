// How notes are shown in replies.
import json { Json }
import time { Date }
import ./advice { Advice }
import ./notes { PlacedNote }
import ./places { Places, PlaceView }
import ./temporary_notes { TemporaryNote }

// `last_day` is left out of a standing note.
pub data NoteView is Json { advice: Advice, from: PlaceView, published_at: Moment, last_day: Date? }

pub fn of(places: Places, found: PlacedNote) -> NoteView {
  NoteView {
    advice: found.note.advice,
    from: places.view(found.place),
    published_at: found.note.published_at,
    last_day: found.last_day,
  }
}

pub data TemporaryView is Json {
  id: Text,
  place: PlaceView,
  advice: Advice,
  first_day: Date,
  last_day: Date,
}

pub fn of_temporary(places: Places, found: TemporaryNote) -> TemporaryView {
  TemporaryView {
    id: found.id,
    place: places.view(found.place),
    advice: found.note.advice,
    first_day: found.period.first_day,
    last_day: found.period.last_day,
  }
}
