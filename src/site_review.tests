// Runs generated histories on the stored data and on a plain model of NOTES.md, which shares no
// code with it. The proofs say that what's proposed is justified, and this also says that nothing
// is missed.
import time { Date }
import zone { Zone }
import ./advice { Advice, Entrance, Entry, Instructions }
import ./fixtures { dee, note_of, tx_of }
import ./paths { Address, Level }
import ./names
import ./temporary_notes { Period, TemporaryNote }

// Number 12 has two entrances and a door on the street, and number 14 has one entrance. Each place
// comes after the one that it's in.
table Spot | level: Level | label: Str | inside: Str {
  elm      | :street      | "Elm"      | ""
  n12      | :building    | "12"       | "elm"
  n12_a    | :entrance    | "A"        | "n12"
  n12_a1   | :apartment   | "1"        | "n12_a"
  n12_a2   | :apartment   | "2"        | "n12_a"
  n12_a3   | :apartment   | "3"        | "n12_a"
  n12_b    | :entrance    | "B"        | "n12"
  n12_b1   | :apartment   | "1"        | "n12_b"
  n12_1    | :apartment   | "1"        | "n12"
  n14      | :building    | "14"       | "elm"
  n14_a    | :entrance    | "A"        | "n14"
  n14_a1   | :apartment   | "1"        | "n14_a"
  n14_a2   | :apartment   | "2"        | "n14_a"
  n14_a3   | :apartment   | "3"        | "n14_a"
}

// This place and those around it, nearest first.
fn Spot.outward(self) -> List<Spot> {
  outer = Spot.from_name(@inside) else return [self]
  [self] + outer.outward()
}

fn Spot.part(self, level: Level) -> Text? {
  "{(try @outward().first_where(it => it.level == level)).label}"
}

fn Spot.address(self) -> Address {
  Address {
    street: "Elm",
    building: @part(:building).map(it => names.Name.of(it) else panic("a name")),
    entrance: @part(:entrance).map(it => names.Name.of(it) else panic("a name")),
    apartment: @part(:apartment).map(it => names.Name.of(it) else panic("a name")),
  }
}

fn Spot.path(self) -> Path { @address().path() }

// The places whose tips may be lifted to this one.
fn Spot.doors(self) -> List<Spot> {
  Spot.all.filter(it => @level != :street and it != self and it.outward().has(self))
}

table Said | topic: Topic {
  front    | :entrance
  rear     | :entrance
  side     | :entrance
  knock    | :entry
}

fn Said.advice(self) -> Advice {
  if @topic == :entry {
    :entry(Entry { instructions: "knock" })
  } else {
    :entrance(Entrance { use: @name })
  }
}

type Driver = ann | bo | cy

table Pause    | days: Int {
  day          | 1
  almost_month | 29
  month        | 30
}

// A temporary note's days, counted from the day that it's published.
table Span   | first: Int | last: Int {
  today      | 0          | 0
  from_today | 0          | 30
  ahead      | 1          | 30
}

type Step =
  | tip(Driver, Spot, Said)
  | tip_every_door(Driver, Spot, Said)
  | retract(Driver, Spot, Said)
  | publish(Spot, Said)
  | withdraw(Spot, Said)
  | dismiss(Spot, Said)
  | publish_for(Spot, Said, Span)
  | cancel_oldest
  | wait(Pause)

// `sent_under` has the ids of the temporary notes, anywhere, whose day it was when the tip was
// sent.
data ModelTip {
  driver: Driver,
  at: Spot,
  said: Said,
  sent_under: List<Int>,
  age: Int = 0,
  dismissed_at: List<Spot> = [],
}

// Its days are counted from today.
data ModelTemporary { id: Int, at: Spot, said: Said, first: Int, last: Int }

data Model {
  tips: List<ModelTip> = [],
  notes: Map<(Spot, Topic), Said> = Map(),
  temporary: List<ModelTemporary> = [],
  published: Int = 0,
}

// The temporary note that applies at a place today, if one does.
fn Model.detour(self, at: Spot, topic: Topic) -> ModelTemporary? {
  for spot in at.outward() {
    for it in @temporary {
      if it.at == spot and it.said.topic == topic and it.first <= 0 { return it }
    }

    if @notes.has((spot, topic)) { break }
  }

  none
}

fn Model.is_echo(self, at: Spot, said: Said) -> Bool {
  @detour(at, said.topic)?.said == said and nearest(@notes, at, said.topic) != said
}

fn Model.publish_for(edit self, at: Spot, said: Said, span: Span) {
  id = @published
  @published += 1
  rivals = @temporary.filter(it => it.at == at and it.said.topic == said.topic)
  if rivals.any(it => max(it.first, span.first) <= min(it.last, span.last)) { return }
  others = @tips.filter(tip => not @is_echo(tip.at, tip.said))
  @temporary.push(ModelTemporary { id, at, said, first: span.first, last: span.last })
  made_echoes = others.filter(tip => @is_echo(tip.at, tip.said))
  for edit tip in @tips {
    if made_echoes.has(tip) { tip.dismissed_at += tip.at.outward() }
  }
}

fn Model.retract(edit self, driver: Driver, at: Spot, topic: Topic) {
  @tips.retain(tip => (tip.driver, tip.at, tip.said.topic) != (driver, at, topic))
}

fn Model.dismiss(edit self, at: Spot, said: Said) {
  for edit tip in @tips {
    if tip.said == said and (tip.at == at or at.doors().has(tip.at)) {
      tip.dismissed_at += at.outward()
    }
  }
}

// Sets a place's own note, or withdraws it if there's no new one.
fn Model.set_note(edit self, at: Spot, topic: Topic, new: Said?) {
  before = copy @notes
  if new is some(said) { @notes[(at, topic)] = said } else { _ = @notes.swap_remove((at, topic)) }

  for spot in Spot.all {
    if nearest(before, spot, topic) is some(was) and nearest(@notes, spot, topic) != was {
      @dismiss(spot, was)
    }
  }
}

fn Model.apply(edit self, step: Step) {
  match step {
    :tip(driver, at, said) => {
      @retract(driver, at, said.topic)
      dismissed_at: List<Spot> = if @is_echo(at, said) { at.outward() } else { [] }
      sent_under = @temporary.filter(it => it.first <= 0).map(it => it.id)
      @tips.push(ModelTip { driver, at, said, sent_under, dismissed_at })
    }
    :tip_every_door(driver, at, said) => for door in at.doors() { @apply(:tip(driver, door, said)) }
    :retract(driver, at, said) => @retract(driver, at, said.topic)
    :publish(at, said) => {
      @set_note(at, said.topic, said)
      for rival in Said.all.filter(it => it.topic == said.topic and it != said) {
        @dismiss(at, rival)
      }
    }
    :withdraw(at, said) => @set_note(at, said.topic, none)
    :dismiss(at, said) => @dismiss(at, said)
    :publish_for(at, said, span) => @publish_for(at, said, span)
    :cancel_oldest => if not @temporary.is_empty() { _ = @temporary.remove(0) }
    :wait(pause) => {
      for edit it in @temporary {
        it.first -= pause.days
        it.last -= pause.days
      }

      @temporary.retain(it => it.last >= 0)
      for edit tip in @tips { tip.age += pause.days }
      @tips.retain(tip => tip.age < 90)
    }
  }
}

fn Model.tips_at(self, at: Spot, topic: Topic) -> List<ModelTip> {
  @tips.filter(tip => tip.at == at and tip.said.topic == topic and not tip.dismissed_at.has(at))
}

fn drivers_of(tips: [ModelTip]) -> List<Driver> {
  Driver.all.filter(driver => tips.any(tip => tip.driver == driver))
}

fn weight_of(tips: [ModelTip]) -> Int {
  Driver.all.sum(
    driver => tips.filter(tip => tip.driver == driver).map(tip => 3 - tip.age / 30).max() else 0
  )
}

// The tips that agree and outweigh the others two to one, if there are any.
fn winners(tips: [ModelTip]) -> List<ModelTip> {
  tips.filter(tip => {
    weight_of(tips.filter(it => it.said == tip.said))
      >= 2 * weight_of(tips.filter(it => it.said != tip.said))
  })
}

// The doors that count for or against lifting to a place.
fn Model.voters(self, at: Spot, topic: Topic) -> List<Spot> {
  with_tips = at.doors().filter(door => not @tips_at(door, topic).is_empty())
  note = nearest(@notes, at, topic) else return with_tips
  with_tips.filter(door => nearest(@notes, door, topic) == note)
}

// The tips that lift advice to a place, if there are any.
fn Model.lifters(self, at: Spot, topic: Topic) -> List<ModelTip> {
  doors = @voters(at, topic)
  votes = doors
    .flat_map(door => winners(@tips_at(door, topic)))
    .filter(tip => not tip.dismissed_at.has(at))
  for said in Said.all {
    backing = votes.filter(tip => tip.said == said)
    agreeing = doors.count(door => backing.any(tip => tip.at == door))
    if agreeing < 3 or 3 * agreeing < 2 * doors.size or drivers_of(backing).size < 2 { continue }
    is_one_entrance = [Spot.n12_a, :n12_b].any(it => backing.all(tip => tip.at.outward().has(it)))
    if at != :n12 or not is_one_entrance { return backing }
  }

  []
}

fn nearest(notes: Map<(Spot, Topic), Said>, at: Spot, topic: Topic) -> Said? {
  at.outward().filter_map(it => notes.get((it, topic))).first()
}

data Proposed {
  place: Path,
  advice: Advice,
  drivers: List<Text>,
  weight: Int,
  doors: List<Path>,
  dissenting_doors: List<Path>,
}

// One driver's tip in a dispute.
data Objection { place: Path, note_id: Text, driver: Text, advice: Advice, weight: Int }

data Findings {
  proposed: List<Proposed> = [],
  contradicted: List<Path> = [],
  objections: List<Objection> = [],
}

fn Model.objections(self, at: Spot, topic: Topic) -> List<Objection> {
  note = @detour(at, topic) else return []
  @tips_at(at, topic)
    .filter(tip => tip.said != note.said and tip.sent_under.has(note.id))
    .map(tip => Objection {
      place: at.path(),
      note_id: "{note.id}",
      driver: tip.driver.name,
      advice: tip.said.advice(),
      weight: weight_of([tip]),
    })
}

fn Model.findings(self, topic: Topic) -> Findings {
  var found = Findings {}, if_published = copy @notes
  for at in Spot.all {
    (own, lifters, note) = (@tips_at(at, topic), @lifters(at, topic), nearest(@notes, at, topic))
    sides = Said.all.count(said => note == said or (own + lifters).any(tip => tip.said == said))
    if sides > 1 { found.contradicted.push(at.path()) }
    found.objections += @objections(at, topic)

    is_lifted = drivers_of(winners(own)).size < 2
    backing = if is_lifted { lifters } else { winners(own) }
    said = backing.first()?.said else continue
    if note == said or nearest(if_published, at, topic) == said { continue }
    if_published[(at, topic)] = said
    drivers = drivers_of(backing).map(driver => "{driver.name}")
    voters: List<Spot> = if is_lifted { @voters(at, topic) } else { [] }
    agreeing = voters.filter(door => backing.any(tip => tip.at == door))
    found.proposed.push(Proposed {
      place: at.path(),
      advice: said.advice(),
      drivers,
      weight: weight_of(backing),
      doors: agreeing.map(door => door.path()).sorted(),
      dissenting_doors: voters
        .filter(door => not agreeing.has(door))
        .map(door => door.path())
        .sorted(),
    })
  }

  found.sorted()
}

fn Findings.sorted(self) -> Findings {
  Findings {
    proposed: @proposed.sorted_by(it => it.place),
    contradicted: @contradicted.sorted(),
    objections: @objections.sorted_by(it => (it.place, it.driver[..])),
  }
}

// Expired tips and temporary notes are never removed here, so the code has to pass over them by
// itself. `published` counts the temporary notes that were asked for, and gives them their ids.
type Depot { state: State = State {}, now: Moment = Moment.epoch(), published: Int = 0 }

fn Depot.date_in(self, days: Int) -> Date { time.date(@now + 24h * days) }

fn Depot.new() -> Depot {
  var depot = Depot {}, tx = tx_of("dee", :dispatcher)
  for spot in Spot.all { _ = depot.state.places.add(dee(), edit tx, spot.address()) }

  depot
}

fn Depot.apply(edit self, step: Step) {
  @now += 1ms
  today = @date_in(0)
  match step {
    :tip(driver, at, said) =>
      @state.submit_tip(tx_of(driver.name, :driver, @now), at.path(), said.advice(), today)
    :tip_every_door(driver, at, said) => for door in at.doors() { @apply(:tip(driver, door, said)) }
    :retract(driver, at, said) =>
      _ = @state.tips.retract(tx_of(driver.name, :driver, @now), at.path(), said.topic)
    :publish(at, said) => @state.publish(dee(), at.path(), said.advice(), @now)
    :withdraw(at, said) => _ = @state.withdraw(dee(), at.path(), said.topic)
    :dismiss(at, said) => @state.tips.dismiss(dee(), at.path(), told => told == said.advice())
    :publish_for(at, said, span) => {
      new = TemporaryNote {
        id: "{@published}",
        place: at.path(),
        period: Period { first_day: @date_in(span.first), last_day: @date_in(span.last) },
        note: note_of(said.advice(), @now),
      }

      @published += 1
      @state.publish_temporary(dee(), new, today) catch refusal { expect refusal.status == 409 }
    }
    :cancel_oldest => for id in 0..@published {
      if @state.notes.temporary.cancel(dee(), "{id}", today) { break }
    }
    :wait(pause) => @now += 24h * pause.days
  }
}

fn Depot.review(self, site: Spot) -> Outcome {
  of(@state, dee(), site.path(), @now, Calendar { zone: Frozen.of(Zone.new_utc()) })
}

fn Depot.findings(self, topic: Topic) -> Findings {
  var found = Findings {}
  for site in [Spot.elm, :n12, :n14] {
    :reviewed(listed) = @review(site) else panic("a small site")
    for proposal in listed.standing.proposals {
      support = proposal.grounds.support()
      if support.advice.topic() != topic { continue }
      drivers = support.sources.keys().sorted()
      lifted = if proposal.grounds is :doors(shared) { some(shared) } else { none }
      found.proposed.push(Proposed {
        place: proposal.place,
        advice: support.advice,
        drivers,
        weight: support.weight(),
        doors: lifted?.doors.keys().sorted() else [],
        dissenting_doors: lifted?.dissenting_doors.sorted() else [],
      })
    }

    for evidence in listed.standing.contradictions {
      said = evidence.own.first()?.advice else evidence.shared?.support.advice
      if said?.topic() == topic { found.contradicted.push(evidence.place) }
    }

    for dispute in listed.disputes.filter(it => it.note.note.advice.topic() == topic) {
      found.objections += dispute.reports.map(report => Objection {
        place: dispute.place,
        note_id: dispute.note.id,
        driver: report.driver,
        advice: report.advice,
        weight: report.weight,
      })
    }
  }

  found.sorted()
}

fn expect_agreement(steps: [Step]) {
  var depot = Depot(), model = Model {}
  for step in steps {
    depot.apply(step)
    model.apply(step)
    for topic in [Topic.entrance, :entry] { expect depot.findings(topic) == model.findings(topic) }
  }
}

type Steps = List<Step> where it.size <= 20

test "the review agrees with a plain model" (steps: Steps) { expect_agreement(steps) }

// A short history seldom gets as far as lifting anything, so these begin there.
test "the review agrees with a plain model, once drivers have been to every door" (
  around: Spot,
  steps: Steps,
) {
  expect_agreement(
    [:tip_every_door(:ann, around, :rear), :tip_every_door(:bo, around, :rear)] + steps
  )
}

test "the review agrees with a plain model, once drivers agree about the street" (steps: Steps) {
  expect_agreement([Step.tip(:ann, :elm, :rear), :tip(:bo, :elm, :rear)] + steps)
}

fn decisions_about(spots: [Spot]) -> List<Step> {
  spots.flat_map(at => [
    Step.publish(at, :rear),
    :publish(at, :front),
    :withdraw(at, :rear),
    :dismiss(at, :rear),
  ])
}

// Generated steps seldom decide about places that are inside one another.
test "the review agrees with a plain model, after any three decisions on the way to one door" {
  set_time_limit(120s)
  decisions = decisions_about([:n12, :n12_a, :n12_a1])
  tips = [Step.tip_every_door(:ann, :n12, :rear), :tip_every_door(:bo, :n12, :rear)]
  expect_agreement(tips + [each(decisions), each(decisions), each(decisions)] + tips)
}

test "the review agrees with a plain model, after any two decisions under a street's note" {
  decisions = decisions_about([:elm, :n12, :n12_a, :n12_a1])
  tips = [Step.tip_every_door(:ann, :n12, :rear), :tip_every_door(:bo, :n12, :rear)]
  on_street = Step.publish(:elm, each(Said.rear, Said.front))
  expect_agreement(tips + [on_street, each(decisions), each(decisions)] + tips)
}

// Generated steps seldom send a tip that says what a temporary note around it does.
test "the review agrees with a plain model, under any three notes on the way to one door" {
  set_time_limit(120s)
  notes = [Spot.elm, :n12, :n12_a1].flat_map(at => [
    Step.publish(at, :rear),
    :publish(at, :front),
    :publish_for(at, :rear, :today),
    :publish_for(at, :rear, :ahead),
    :publish_for(at, :front, :from_today),
  ])

  tips = [Spot.elm, :n12, :n12_a1].flat_map(at => [Step.tip(:ann, at, :rear), :tip(:bo, at, :rear)])
  expect_agreement(
    [each(notes)] + tips + [each(notes), :wait(:day), each(notes), :cancel_oldest] + tips
  )
}

// Whatever the odd door's tips say, they'd show in a lifted proposal's drivers or in its doors.
test "the review agrees with a plain model, under any notes on the way to one odd door" {
  var steps = List<Step>()
  for at in [Spot.elm, :n12, :n12_a, :n12_a1] {
    if each(true, false) { steps.push(:publish(at, each(Said.front, Said.side))) }
  }

  odd = each(Spot.n12_a, Spot.n12_a1)
  for door in Spot.n12.doors().filter(it => it != odd) {
    steps += [:tip(:ann, door, :rear), :tip(:bo, door, :rear)]
  }

  expect_agreement(steps + [:tip(:cy, odd, each(Said.front, Said.rear, Said.side))])
}

test "a street that's too large to review doesn't stop its buildings, or hide their proposals" {
  set_time_limit(120s)
  var depot = Depot()
  for step in [Step.tip(:ann, :n12, :knock), :tip(:bo, :n12, :knock)] { depot.apply(step) }
  long =
    Advice.entry(Entry { instructions: Instructions.of("x".repeat(1000)) else panic("it fits") })
  for driver in 0..40_000 {
    depot.state.tips.submit(tx_of("{driver}", :driver, depot.now), Spot.elm.path(), long)
  }

  expect depot.review(:elm) is :too_large
  expect depot.review(:n12) is :reviewed(found) and found.standing.proposals.size == 1

  // Only the tips that still count take room.
  depot.state.tips.dismiss(dee(), Spot.elm.path(), _ => true)
  expect depot.review(:elm) is :reviewed(_)
}

test "a tip from the same millisecond as a temporary note doesn't dispute it" {
  var depot = Depot()
  depot.apply(:publish_for(:n12, :rear, :today))
  for (driver, delay) in [("ann", 0ms), ("bo", 1ms)] {
    tx = tx_of(driver, :driver, depot.now + delay)
    depot.state.submit_tip(tx, Spot.n12.path(), Said.front.advice(), depot.date_in(0))
  }

  depot.now += 1ms
  expect depot.findings(:entrance).objections.map(it => it.driver) == ["bo"]
}
