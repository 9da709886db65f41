// Turns reports into what a dispatcher has to decide: notes to publish, and contradictions to
// settle. Nothing here is stored, so it can't fall out of step with the tips or the notes.
import ./advice { Advice }
import ./lifting { Shared }
import ./notes { PlacedNote }
import ./paths { Path }
import ./weighing { Report, Support }

// Why a note is proposed: for the place's own tips, or for those of the doors inside it.
pub type Grounds = own_tips(Support) | doors(Shared)

pub fn Grounds.support(self) -> Support {
  match self {
    :own_tips(support) => support
    :doors(shared) => shared.support
  }
}

pub type Proposal {
  pub readonly place: Path,
  pub readonly grounds: Grounds,
  pub readonly replaces: PlacedNote?,
}
  // Nothing is proposed on one driver's word, or lifted from fewer than three doors.
  claim match @grounds {
    :own_tips(support) => support.sources.size >= 2
    :doors(shared) => shared.support.sources.size >= 2 and shared.doors.size >= 3
  }

// All that's known about one place on one topic.
pub data Evidence { place: Path, note: PlacedNote?, own: List<Report>, shared: Shared? }

// Whether its own tips, its doors and the note that applies to it don't all say the same.
fn Evidence.is_contradictory(self) -> Bool {
  var said = Set.of(@own.map(report => report.advice))
  if @shared is some(shared) { said.add(shared.support.advice) }
  if @note is some(current) { said.add(current.note.advice) }
  said.size > 1
}

// What drivers agree on about the place itself comes before what its doors suggest.
fn Evidence.proposal(self) -> Proposal? {
  claim if result is some(proposal) and proposal.grounds is :own_tips(support) {
    weighing.has_two_drivers(@own, support.advice)
  }

  grounds: Grounds = if weighing.agreed(@own) is some(support) {
    :own_tips(support)
  } else {
    :doors(try @shared)
  }

  if @note?.note.advice == some(grounds.support().advice) { return none }
  Proposal { place: @place, grounds, replaces: @note }
}

pub data Review { proposals: List<Proposal> = [], contradictions: List<Evidence> = [] }

// Reviews the reports on one topic in one building, or on a street itself. `note_at` gives the note
// that applies at a place, and `has_one_entrance` says that all the building's doors share one.
pub fn of(reports: [Report], has_one_entrance: Bool, note_at: fn(Path) -> PlacedNote?) -> Review {
  var review = Review {}, proposed = Map<Path, Advice>()
  nearby = by_place_around(reports)

  // A place sorts before those inside it, which need to know what's been proposed for it.
  for place in nearby.keys().sorted() {
    within = nearby.get(place) else panic("it's one of the keys")
    evidence = Evidence {
      place,
      note: note_at(place),
      own: within.filter(report => report.place == place),
      shared: liftable(place, within, has_one_entrance),
    }

    if evidence.proposal() is some(proposal) and not proposal.repeats(proposed) {
      proposed[place] = proposal.grounds.support().advice
      review.proposals.push(proposal)
    }

    if evidence.is_contradictory() { review.contradictions.push(evidence) }
  }

  review
}

// Lists each report under its own place, and under the entrance and the building around it.
fn by_place_around(reports: [Report]) -> Map<Path, List<Report>> {
  var nearby = Map<Path, List<Report>>()
  for report in reports {
    for place in report.place.lineage() {
      if place == report.place or place.level() != :street {
        nearby.get_or_insert(place, []).push(report)
      }
    }
  }

  nearby
}

fn liftable(place: Path, within: [Report], has_one_entrance: Bool) -> Shared? {
  shared = try lifting.shared_inside(place, within)
  if place.level() == :building and shared.is_behind_one_entrance() and not has_one_entrance {
    return none
  }

  shared
}

// Whether the place would inherit the same advice from a proposal for a place around it.
fn Proposal.repeats(self, proposed: Map<Path, Advice>) -> Bool {
  for outer in @place.lineage() {
    if proposed.get(outer) is some(advice) { return advice == @grounds.support().advice }
    if @replaces?.place == some(outer) { break }  // That note would hide anything further out.
  }

  false
}
