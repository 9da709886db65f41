// Turns reports into what a dispatcher has to decide: notes to publish, and contradictions to
// settle. Nothing here is stored, so it can't fall out of step with the tips or the notes.
part proofs/review

import ./advice { Advice }
import ./lifting { Shared }
import ./notes { PlacedNote }
import ./paths { Path }
import ./weighing { Report, Support }

// Why a note is proposed: for the place's own tips, or for those of the doors inside it.
pub type Grounds = own_tips(Support) | doors(Shared)

pub fn Grounds.support(self) -> Support {
  match self {
    :own_tips(support) => support
    :doors(shared) => shared.support
  }
}

pub type Proposal {
  pub readonly place: Path,
  pub readonly grounds: Grounds,
  pub readonly replaces: PlacedNote?,
}
  // Nothing is proposed on one driver's word, or lifted from fewer than three doors.
  claim match @grounds {
    :own_tips(support) => support.sources.size >= 2
    :doors(shared) => shared.support.sources.size >= 2 and shared.doors.size >= 3
  }

// Whether the reports, which are all on one topic, bear the proposal out.
pub spec fn Proposal.is_true_to(self, reports: [Report]) -> Bool {
  opaque
  match @grounds {
    :own_tips(support) => {
      own = lifting.reports_at(reports, @place)
      weighing.leads(own, support.advice) and support.is_drawn_from(own)
    }
    :doors(shared) => @place.level() != :street and shared.is_true_to(@place, reports)
  }
}

// All that's known about one place on one topic.
pub data Evidence { place: Path, note: PlacedNote?, own: List<Report>, shared: Shared? }

pub spec fn Evidence.is_true_to(self, reports: [Report]) -> Bool {
  @own == lifting.reports_at(reports, @place)
    and if @shared is some(shared) {
      @place.level() != :street and shared.is_true_to(@place, reports)
    }
}

// Whether this advice is in one of its tips, is shared by its doors, or is in its note.
pub spec fn Evidence.says(self, advice: Advice) -> Bool {
  @own.any(report => report.advice == advice)
    or @shared?.support.advice == some(advice)
    or @note?.note.advice == some(advice)
}

pub spec fn Evidence.has_two_sides(self) -> Bool {
  any one: Advice {
    any other: Advice { one != other and @says(one) and @says(other) }
  }
}

// Whether its own tips, its doors and the note that applies to it don't all say the same.
fn Evidence.is_contradictory(self) -> Bool {
  claim result == @has_two_sides()

  var said = Set.of(@own.map(report => report.advice))
  if @shared is some(shared) { said.add(shared.support.advice) }
  if @note is some(current) { said.add(current.note.advice) }
  prove every advice: Advice { said.has(advice) == @says(advice) }
  said.size > 1
}

// What drivers agree on about the place itself comes before what its doors suggest.
fn Evidence.proposal(self) -> Proposal? {
  claim if result is some(proposal) {
    proposal.place == @place
      and proposal.replaces == @note
      and @note?.note.advice != some(proposal.grounds.support().advice)
      and every reports: List<Report> {
        if @is_true_to(reports) { proposal.is_true_to(reports) }
      }
  }

  claim if result is some(proposal) and proposal.grounds is :own_tips(support) {
    weighing.has_two_drivers(@own, support.advice)
  }

  grounds: Grounds = if weighing.agreed(@own) is some(support) {
    :own_tips(support)
  } else {
    :doors(try @shared)
  }

  if @note?.note.advice == some(grounds.support().advice) { return none }
  Proposal { place: @place, grounds, replaces: @note }
}

pub data Review { proposals: List<Proposal> = [], contradictions: List<Evidence> = [] }

pub spec fn Review.lists_contradiction_at(self, place: Path) -> Bool {
  @contradictions.any(evidence => evidence.place == place)
}

// Whether the report disagrees with the note at its place, or with another report there.
pub spec fn is_contradicted(report: Report, reports: [Report], note: PlacedNote?) -> Bool {
  (note is some(current) and current.note.advice != report.advice)
    or reports.any(other => other.place == report.place and other.advice != report.advice)
}

// The reports that have a say at a place. If a note applies there, that leaves out each door where
// drivers are told something else.
pub spec fn with_a_say(
  reports: [Report],
  place: Path,
  note_at: fn(Path) -> PlacedNote?,
) -> List<Report> {
  reports.filter(report => has_a_say(report.place, place, note_at))
}

spec fn has_a_say(door: Path, place: Path, note_at: fn(Path) -> PlacedNote?) -> Bool {
  note_at(place) is none or note_at(door)?.note.advice == note_at(place)?.note.advice
}

// Reviews the reports on one topic in one building, or on a street itself. `note_at` gives the note
// that applies at a place, and `has_one_entrance` says that all the building's doors share one.
// `on_street` is what's proposed on that topic for the building's street.
pub fn of(
  reports: [Report],
  has_one_entrance: Bool,
  note_at: fn(Path) -> PlacedNote?,
  on_street: [Proposal] = [],
) -> Review {
  claim every proposal in result.proposals {
    proposal.is_true_to(with_a_say(reports, proposal.place, note_at))
  }

  claim every evidence in result.contradictions {
    evidence.is_true_to(with_a_say(reports, evidence.place, note_at)) and evidence.has_two_sides()
  }

  claim every proposal in result.proposals { proposal.replaces == note_at(proposal.place) }
  claim every evidence in result.contradictions { evidence.note == note_at(evidence.place) }

  // Nothing is proposed where it already applies.
  claim every proposal in result.proposals {
    proposal.replaces?.note.advice != some(proposal.grounds.support().advice)
  }

  // No report that disagrees with another at its place, or with the note there, goes unnoticed.
  claim every report in reports {
    if is_contradicted(report, reports, note_at(report.place)) {
      result.lists_contradiction_at(report.place)
    }
  }

  var evidence = evidence_by_place(reports, has_one_entrance, note_at)
  proposals = without_repeats(evidence.filter_map(it => it.proposal()), on_street)
  evidence.retain(it => it.is_contradictory())
  Review { proposals, contradictions: evidence }
}

// What's known about each place that has reports or may have them lifted to it. The places are
// sorted, so each comes before those inside it.
fn evidence_by_place(
  reports: [Report],
  has_one_entrance: Bool,
  note_at: fn(Path) -> PlacedNote?,
) -> List<Evidence> {
  claim every evidence in result {
    evidence.is_true_to(with_a_say(reports, evidence.place, note_at))
      and evidence.note == note_at(evidence.place)
  }

  claim every report in reports {
    if is_contradicted(report, reports, note_at(report.place)) {
      shows_two_sides_at(result, report.place)
    }
  }

  var found = List<Evidence>(), nearby = by_place_around(reports)
  places = nearby.keys().sorted()
  notes_at = Map.of(places, place => (place, note_at(place)))  // so that each is looked up once
  prove every report in reports {
    reports_around(reports, report.place).has(report) and places.has(report.place)
  }

  prove every report in reports { notes_at.get(report.place) == some(note_at(report.place)) }
  for done, place in places {
    invariant every other, listed in nearby { listed == reports_around(reports, other) }
    invariant every evidence in found {
      evidence.is_true_to(with_a_say(reports, evidence.place, note_at))
        and evidence.note == note_at(evidence.place)
    }

    invariant every report in reports {
      if places[..done].has(report.place)
          and is_contradicted(report, reports, note_at(report.place)) {
        shows_two_sides_at(found, report.place)
      }
    }

    var within = nearby.swap_remove(place) else panic("it's one of the keys")
    note = notes_at.get(place) else panic("it's one of the keys")
    within.retain(report => follows(notes_at, report.place, note))  // Exceptions have no say.
    evidence = evidence_at(place, within, has_one_entrance, note)
    proof evidence_misses_nothing(evidence, within, reports, notes_at, note_at)
    found.push(evidence)
  }

  found
}

// Whether drivers are told the same at the door as `note` says, if there is such a note.
fn follows(notes_at: Map<Path, PlacedNote?>, door: Path, note: PlacedNote?) -> Bool {
  current = note else return true
  notes_at.get(door) is some(some(nearest)) and nearest.note.advice == current.note.advice
}

fn evidence_at(
  place: Path,
  within: [Report],
  has_one_entrance: Bool,
  take note: PlacedNote?,
) -> Evidence {
  claim result.place == place and result.note == note
  claim result.own == lifting.reports_at(within, place)
  claim if result.shared is some(shared) { shared.is_true_to(place, within) }

  Evidence {
    place,
    note,
    own: within.filter(report => report.place == place),
    shared: liftable(place, within, has_one_entrance),
  }
}

// Lists each report under its own place, and under the entrance and the building around it.
fn by_place_around(reports: [Report]) -> Map<Path, List<Report>> {
  claim every place: Path {
    (result.get(place) else []) == reports_around(reports, place)
  }

  var nearby = Map<Path, List<Report>>()
  for at, report in reports {
    invariant every place: Path {
      (nearby.get(place) else []) == reports_around(reports[..at], place)
    }

    lineage = report.place.lineage()
    for done, place in lineage {
      invariant every other: Path {
        (nearby.get(other) else [])
          == reports_around(reports[..if lineage[..done].has(other) { at + 1 } else { at }], other)
      }

      if place == report.place or place.level() != :street {
        nearby.get_or_insert(place, []).push(report)
      }
    }
  }

  nearby
}

fn liftable(place: Path, within: [Report], has_one_entrance: Bool) -> Shared? {
  shared = try lifting.shared_inside(place, within)
  if place.level() == :building and shared.is_behind_one_entrance() and not has_one_entrance {
    return none
  }

  shared
}

// Leaves out what a place would inherit from a proposal further out, which has to come before it.
fn without_repeats(take proposals: List<Proposal>, on_street: [Proposal]) -> List<Proposal> {
  claim every proposal in result { (old proposals).has(proposal) }

  var kept = List<Proposal>()
  var proposed = Map.of(on_street, it => (it.place, it.grounds.support().advice))
  for proposal in take proposals {
    if proposal.repeats(proposed) { continue }
    proposed[proposal.place] = proposal.grounds.support().advice
    kept.push(proposal)
  }

  kept
}

// Whether the place would inherit the same advice from a proposal for a place around it.
fn Proposal.repeats(self, proposed: Map<Path, Advice>) -> Bool {
  for outer in @place.lineage() {
    if proposed.get(outer) is some(advice) { return advice == @grounds.support().advice }
    if @replaces?.place == some(outer) { break }  // That note would hide anything further out.
  }

  false
}
