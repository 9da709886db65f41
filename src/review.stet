// Turns reports into what a dispatcher has to decide: notes to publish, and contradictions to
// settle. Nothing here is stored, so it can't fall out of step with the tips or the notes.
import ./advice { Advice }
import ./lifting { Shared }
import ./notes { PlacedNote }
import ./paths { Path }
import ./weighing { Report, Support }

// Why a note is proposed: for the place's own tips, or for those of the doors inside it.
pub type Grounds = own_tips(Support) | doors(Shared)

pub fn Grounds.support(self) -> Support {
  match self {
    :own_tips(support) => support
    :doors(shared) => shared.support
  }
}

pub type Proposal {
  pub readonly place: Path,
  pub readonly grounds: Grounds,
  pub readonly replaces: PlacedNote?,
}
  // Nothing is proposed on one driver's word, or lifted from fewer than three doors.
  claim match @grounds {
    :own_tips(support) => support.sources.size >= 2
    :doors(shared) => shared.support.sources.size >= 2 and shared.doors.size >= 3
  }

// Whether the reports, which are all on one topic, bear the proposal out.
pub spec fn Proposal.is_true_to(self, reports: [Report]) -> Bool {
  opaque
  match @grounds {
    :own_tips(support) => {
      own = lifting.reports_at(reports, @place)
      weighing.leads(own, support.advice) and support.is_drawn_from(own)
    }
    :doors(shared) => @place.level() != :street and shared.is_true_to(@place, reports)
  }
}

// All that's known about one place on one topic.
pub data Evidence { place: Path, note: PlacedNote?, own: List<Report>, shared: Shared? }

pub spec fn Evidence.is_true_to(self, reports: [Report]) -> Bool {
  @own == lifting.reports_at(reports, @place)
    and if @shared is some(shared) {
      @place.level() != :street and shared.is_true_to(@place, reports)
    }
}

// Whether this advice is in one of its tips, is shared by its doors, or is in its note.
pub spec fn Evidence.says(self, advice: Advice) -> Bool {
  @own.any(report => report.advice == advice)
    or @shared?.support.advice == some(advice)
    or @note?.note.advice == some(advice)
}

pub spec fn Evidence.has_two_sides(self) -> Bool {
  any one: Advice {
    any other: Advice { one != other and @says(one) and @says(other) }
  }
}

// Whether its own tips, its doors and the note that applies to it don't all say the same.
fn Evidence.is_contradictory(self) -> Bool {
  claim result == @has_two_sides()

  var said = Set.of(@own.map(report => report.advice))
  if @shared is some(shared) { said.add(shared.support.advice) }
  if @note is some(current) { said.add(current.note.advice) }
  prove every advice: Advice { said.has(advice) == @says(advice) }
  said.size > 1
}

// What drivers agree on about the place itself comes before what its doors suggest.
fn Evidence.proposal(self) -> Proposal? {
  claim if result is some(proposal) {
    proposal.place == @place
      and proposal.replaces == @note
      and @note?.note.advice != some(proposal.grounds.support().advice)
      and every reports: List<Report> {
        if @is_true_to(reports) { proposal.is_true_to(reports) }
      }
  }

  claim if result is some(proposal) and proposal.grounds is :own_tips(support) {
    weighing.has_two_drivers(@own, support.advice)
  }

  grounds: Grounds = if weighing.agreed(@own) is some(support) {
    :own_tips(support)
  } else {
    :doors(try @shared)
  }

  if @note?.note.advice == some(grounds.support().advice) { return none }
  Proposal { place: @place, grounds, replaces: @note }
}

pub data Review { proposals: List<Proposal> = [], contradictions: List<Evidence> = [] }

pub spec fn Review.lists_contradiction_at(self, place: Path) -> Bool {
  @contradictions.any(evidence => evidence.place == place)
}

// Whether the report disagrees with the note at its place, or with another report there.
pub spec fn is_contradicted(report: Report, reports: [Report], note: PlacedNote?) -> Bool {
  (note is some(current) and current.note.advice != report.advice)
    or reports.any(other => other.place == report.place and other.advice != report.advice)
}

// The reports that have a say at a place. If a note applies there, that leaves out each door where
// drivers are told something else.
pub spec fn with_a_say(
  reports: [Report],
  place: Path,
  note_at: fn(Path) -> PlacedNote?,
) -> List<Report> {
  reports.filter(report => has_a_say(report.place, place, note_at))
}

spec fn has_a_say(door: Path, place: Path, note_at: fn(Path) -> PlacedNote?) -> Bool {
  note_at(place) is none or note_at(door)?.note.advice == note_at(place)?.note.advice
}

// Reviews the reports on one topic in one building, or on a street itself. `note_at` gives the note
// that applies at a place, and `has_one_entrance` says that all the building's doors share one.
// `on_street` is what's proposed on that topic for the building's street.
pub fn of(
  reports: [Report],
  has_one_entrance: Bool,
  note_at: fn(Path) -> PlacedNote?,
  on_street: [Proposal] = [],
) -> Review {
  claim every proposal in result.proposals {
    proposal.is_true_to(with_a_say(reports, proposal.place, note_at))
  }

  claim every evidence in result.contradictions {
    evidence.is_true_to(with_a_say(reports, evidence.place, note_at)) and evidence.has_two_sides()
  }

  claim every proposal in result.proposals { proposal.replaces == note_at(proposal.place) }
  claim every evidence in result.contradictions { evidence.note == note_at(evidence.place) }

  // Nothing is proposed where it already applies.
  claim every proposal in result.proposals {
    proposal.replaces?.note.advice != some(proposal.grounds.support().advice)
  }

  // No report that disagrees with another at its place, or with the note there, goes unnoticed.
  claim every report in reports {
    if is_contradicted(report, reports, note_at(report.place)) {
      result.lists_contradiction_at(report.place)
    }
  }

  var review = Review {}
  var proposed = Map.of(on_street, it => (it.place, it.grounds.support().advice))
  var nearby = by_place_around(reports)

  // A place sorts before those inside it, which need to know what's been proposed for it.
  places = nearby.keys().sorted()
  prove every report in reports {
    reports_around(reports, report.place).has(report) and places.has(report.place)
  }

  applying = Map.of(places, place => (place, note_at(place)))  // so that each is looked up once
  prove every report in reports { applying.get(report.place) == some(note_at(report.place)) }
  for done, place in places {
    invariant every report in reports {
      if places[..done].has(report.place)
          and is_contradicted(report, reports, note_at(report.place)) {
        review.lists_contradiction_at(report.place)
      }
    }

    invariant every other, listed in nearby { listed == reports_around(reports, other) }
    invariant every proposal in review.proposals {
      proposal.is_true_to(with_a_say(reports, proposal.place, note_at))
    }

    invariant every proposal in review.proposals {
      proposal.replaces == note_at(proposal.place)
        and proposal.replaces?.note.advice != some(proposal.grounds.support().advice)
    }

    invariant every evidence in review.contradictions {
      evidence.is_true_to(with_a_say(reports, evidence.place, note_at)) and evidence.has_two_sides()
    }

    var within = nearby.swap_remove(place) else panic("it's one of the keys")
    note = applying.get(place) else panic("it's one of the keys")
    within.retain(report => follows(applying, report.place, note))  // Exceptions have no say.
    evidence = evidence_at(place, within, has_one_entrance, note)
    proof keeps_those_with_a_say(reports, place, applying, note_at)
    proof evidence_holds_for_all(evidence, with_a_say(reports, place, note_at))
    proof lifting.filtering_keeps_doors_whole(reports, door => has_a_say(door, place, note_at))
    prove evidence.own == lifting.reports_at(reports, place)
    prove every report in reports {
      if report.place == place and is_contradicted(report, reports, evidence.note) {
        evidence.says(report.advice) and evidence.has_two_sides()
      }
    }

    if evidence.proposal() is some(proposal) and not proposal.repeats(proposed) {
      proposed[place] = proposal.grounds.support().advice
      review.proposals.push(proposal)
    }

    if evidence.is_contradictory() { review.contradictions.push(evidence) }
  }

  review
}

spec fn bears_on(door: Path, place: Path) -> Bool {
  place == door or (place.covers(door) and place.level() != :street)
}

spec fn reports_around(reports: [Report], place: Path) -> List<Report> {
  reports.filter(report => bears_on(report.place, place))
}

// What's true to the reports in and at a place is true to all of them.
proof fn evidence_holds_for_all(evidence: Evidence, reports: [Report]) {
  require evidence.own
    == lifting.reports_at(reports_around(reports, evidence.place), evidence.place)
  require if evidence.shared is some(shared) {
    shared.is_true_to(evidence.place, reports_around(reports, evidence.place))
  }

  claim evidence.is_true_to(reports)

  lifting.filtering_keeps_doors_whole(reports, door => bears_on(door, evidence.place))
}

// Whether drivers are told the same at the door as `note` says, if there is such a note.
fn follows(applying: Map<Path, PlacedNote?>, door: Path, note: PlacedNote?) -> Bool {
  current = note else return true
  applying.get(door) is some(some(nearest)) and nearest.note.advice == current.note.advice
}

proof fn keeps_those_with_a_say(
  reports: [Report],
  place: Path,
  applying: Map<Path, PlacedNote?>,
  note_at: fn(Path) -> PlacedNote?,
) {
  require every report in reports { applying.get(report.place) == some(note_at(report.place)) }
  claim reports_around(reports, place)
      .filter(report => follows(applying, report.place, note_at(place)))
    == reports_around(with_a_say(reports, place, note_at), place)

  if not reports.is_empty() {
    keeps_those_with_a_say(reports[..reports.size - 1], place, applying, note_at)
  }
}

fn evidence_at(
  place: Path,
  within: [Report],
  has_one_entrance: Bool,
  take note: PlacedNote?,
) -> Evidence {
  claim result.place == place and result.note == note
  claim result.own == lifting.reports_at(within, place)
  claim if result.shared is some(shared) { shared.is_true_to(place, within) }

  Evidence {
    place,
    note,
    own: within.filter(report => report.place == place),
    shared: liftable(place, within, has_one_entrance),
  }
}

// Lists each report under its own place, and under the entrance and the building around it.
fn by_place_around(reports: [Report]) -> Map<Path, List<Report>> {
  claim every place: Path {
    (result.get(place) else []) == reports_around(reports, place)
  }

  var nearby = Map<Path, List<Report>>()
  for at, report in reports {
    invariant every place: Path {
      (nearby.get(place) else []) == reports_around(reports[..at], place)
    }

    lineage = report.place.lineage()
    for done, place in lineage {
      invariant every other: Path {
        (nearby.get(other) else [])
          == reports_around(reports[..if lineage[..done].has(other) { at + 1 } else { at }], other)
      }

      if place == report.place or place.level() != :street {
        nearby.get_or_insert(place, []).push(report)
      }
    }
  }

  nearby
}

fn liftable(place: Path, within: [Report], has_one_entrance: Bool) -> Shared? {
  shared = try lifting.shared_inside(place, within)
  if place.level() == :building and shared.is_behind_one_entrance() and not has_one_entrance {
    return none
  }

  shared
}

// Whether the place would inherit the same advice from a proposal for a place around it.
fn Proposal.repeats(self, proposed: Map<Path, Advice>) -> Bool {
  for outer in @place.lineage() {
    if proposed.get(outer) is some(advice) { return advice == @grounds.support().advice }
    if @replaces?.place == some(outer) { break }  // That note would hide anything further out.
  }

  false
}
