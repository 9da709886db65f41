import ./advice { Advice, Entry }
import ./fixtures { awkward_names, dee, note_of, rear }

const knock = Advice.entry(Entry { instructions: "knock" })

// The days run over the end of a year.
fn date(days: Int) -> Date {
  Date { year: 2027, month: 12, day: 28 }.plus_days(days) else panic("a date")
}

fn new_note(id: Int, place: Path, advice: Advice, first: Int, last: Int) -> TemporaryNote {
  TemporaryNote {
    id: "{id}",
    place,
    period: Period { first_day: date(first), last_day: date(last) },
    note: note_of(advice),
  }
}

// The proofs take this as a condition, in `walks_start_right`.
test "a walk skips just the keys before its start, whether or not that's stored" {
  places = awkward_names.flat_map(street => {
    [Path { street }] + awkward_names.flat_map(building => [
      Path { street, building },
      Path { street, building, entrance: "1" },
      Path { street, building, apartment: "1" },
    ])
  })

  var notes = TemporaryNotes(), keys = List<TemporaryKey>()
  for place in places {
    for advice in [rear, knock] {
      for last in [1, 4, 300] {
        notes.publish(dee(), new_note(keys.size, place, advice, last, last), date(0))
        keys.push((place, advice.topic().name, date(last)))
      }
    }
  }

  keys.sort()
  expect notes.rows.all().keys() == keys
  for place in places {
    for topic in Topic.all {
      for days in [-700_000, 0, 1, 3, 4, 5, 300, 2_000_000] {
        start: TemporaryKey = (place, topic.name, date(days))
        expect notes.rows.all().from(start).count()
          == keys.size - keys.partition_point(key => key < start)
      }
    }
  }
}

type Day = Int where 0 <= it <= 7
data Wish { is_next_door: Bool, is_entry: Bool, first: Day, last: Day }

test "publishing and finding agree with a plain calendar" (wishes: List<Wish>, today: Day) {
  places = [Path { street: "elm", building: "1" }, Path { street: "elm", building: "2" }]
  var notes = TemporaryNotes(), calendar = Map<(Path, Topic, Int), (Text, Int)>()
  for id, wish in wishes {
    place = places[if wish.is_next_door { 1 } else { 0 }]
    advice = if wish.is_entry { knock } else { rear }
    new = new_note(id, place, advice, wish.first, wish.last)
    days = List.filled_by(8, n => n).filter(n => wish.first <= n <= wish.last)
    if days.is_empty() {
      expect notes.publish(dee(), new, date(0)) fails error.Error { status: 400, .. }
    } else if days.any(n => calendar.has((place, advice.topic(), n))) {
      expect notes.publish(dee(), new, date(0)) fails error.Error { status: 409, .. }
    } else {
      notes.publish(dee(), new, date(0))
      for n in days { calendar[(place, advice.topic(), n)] = (new.id, wish.last) }
    }
  }

  for place in places {
    for topic in Topic.all {
      for n in -1..=8 {
        found = notes.own(place, topic, date(n), date(today))
        if calendar.get((place, topic, n)) is some((id, last)) and today <= last {
          expect found?.id == id
        } else {
          expect found is none
        }
      }
    }
  }
}
