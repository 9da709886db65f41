// These tests break each rule in `State.rules` on purpose. The routes never do, so nothing else
// would notice if a rule were weakened.
import settings
import time { Date }
import tzdata
import ./advice { Entrance }
import ./fixtures { dee, note_of, rear, tx_of }
import ./paths { Address }
import ./temporary_notes { Period, TemporaryNote }

with settings.Given = settings.give(tzdata.load("Asia/Tokyo") else panic("a zone"))

const building = Address { street: "Elm Street", building: "12" }

fn allows(take tx: Tx, before: State, after: State) -> Bool {
  saved_state.run_rules(before, after, edit tx)
  tx.broken_rule is none
}

test "places are only added, and only by a dispatcher" {
  var after = State {}, tx = tx_of("dee", :dispatcher)
  _ = after.places.add(dee(), edit tx, building)
  expect allows(tx_of("dee", :dispatcher), State {}, after)
  expect not allows(tx_of("ann", :driver), State {}, after)
  expect not allows(tx_of("dee", :dispatcher), after, State {})
}

test "only a dispatcher changes a note" {
  var after = State {}
  after.notes.publish(dee(), building.path(), rear, Moment.epoch())
  expect allows(tx_of("dee", :dispatcher), State {}, after)
  expect not allows(tx_of("ann", :driver), State {}, after)
  expect not allows(tx_of("ann", :driver), after, State {})
}

// The note's only day is 2027-04-01.
fn with_temporary_note() -> State {
  var state = State {}
  date = Date { year: 2027, month: 4, day: 1 }
  new = TemporaryNote {
    id: "1",
    place: building.path(),
    period: Period { first_day: date, last_day: date },
    note: note_of(rear),
  }

  state.notes.temporary.publish(dee(), new, date)
  state
}

test "only a dispatcher changes a temporary note" {
  stored = with_temporary_note()
  expect allows(tx_of("dee", :dispatcher), State {}, stored)
  expect not allows(tx_of("ann", :driver), State {}, stored)
  expect not allows(tx_of("ann", :driver), stored, State {})
}

test "only a dispatcher removes a temporary note before it has ended at the depot" {
  stored = with_temporary_note()
  midnight = time.parse("2027-04-02T00:00:00+09:00") else panic("a time")
  expect not allows(saved_state.fake_tx("", midnight - 1ms), stored, State {})
  expect allows(saved_state.fake_tx("", midnight), stored, State {})
  expect not allows(saved_state.fake_tx("", midnight), State {}, stored)
}

test "nobody tips in another driver's name, or removes their tip before it expires" {
  var after = State {}
  after.tips.submit(tx_of("ann", :driver), building.path(), rear)
  expect allows(tx_of("ann", :driver), State {}, after)
  expect not allows(tx_of("dee", :dispatcher), State {}, after)
  expect not allows(tx_of("bo", :driver), after, State {})
  expect allows(saved_state.fake_tx("", Moment.epoch() + 24h * 90), after, State {})
}

test "a driver has at most 20,000 tips" {
  var after = State {}
  ann = tx_of("ann", :driver)
  for number in 0..20_000 { after.tips.submit(ann, Path { street: "{number}" }, rear) }
  expect allows(tx_of("ann", :driver), State {}, after)
  after.tips.submit(ann, building.path(), rear)
  expect not allows(tx_of("ann", :driver), State {}, after)
}

test "only a dispatcher dismisses another driver's tip, and nobody rewords it" {
  var before = State {}
  before.tips.submit(tx_of("ann", :driver), building.path(), rear)
  var dismissed = copy before, reworded = copy before
  dismissed.tips.dismiss(dee(), building.path(), _ => true)
  reworded.tips.submit(tx_of("ann", :driver), building.path(), :entrance(Entrance { use: "front" }))
  expect allows(tx_of("dee", :dispatcher), before, dismissed)
  expect not allows(tx_of("bo", :driver), before, dismissed)
  expect not allows(tx_of("dee", :dispatcher), before, reworded)
}

test "only a dispatcher assigns a stop" {
  var after = State {}
  after.rounds.assign(dee(), "ann", time.date(Moment.epoch()), [building.path()])
  expect allows(tx_of("dee", :dispatcher), State {}, after)
  expect not allows(tx_of("ann", :driver), State {}, after)
}

test "only a dispatcher removes a round before it's 90 days old at the depot" {
  var stored = State {}
  stored.rounds.assign(dee(), "ann", Date { year: 2027, month: 1, day: 2 }, [building.path()])
  midnight = time.parse("2027-04-02T00:00:00+09:00") else panic("a time")
  expect not allows(saved_state.fake_tx("", midnight - 1ms), stored, State {})
  expect allows(saved_state.fake_tx("", midnight), stored, State {})
  expect not allows(saved_state.fake_tx("", midnight), State {}, stored)
}
