// Lemmas that show that the evidence about a place, which is gathered from the reports around it,
// is true to all of them.
part of review

spec fn shows_two_sides_at(found: [Evidence], place: Path) -> Bool {
  found.any(evidence => evidence.place == place and evidence.has_two_sides())
}

spec fn bears_on(door: Path, place: Path) -> Bool {
  place == door or (place.covers(door) and place.level() != :street)
}

spec fn reports_around(reports: [Report], place: Path) -> List<Report> {
  reports.filter(report => bears_on(report.place, place))
}

// What's true to the reports in and at a place is true to all of them.
proof fn evidence_holds_for_all(evidence: Evidence, reports: [Report]) {
  require evidence.own
    == lifting.reports_at(reports_around(reports, evidence.place), evidence.place)
  require if evidence.shared is some(shared) {
    shared.is_true_to(evidence.place, reports_around(reports, evidence.place))
  }

  claim evidence.is_true_to(reports)

  lifting.filtering_keeps_doors_whole(reports, door => bears_on(door, evidence.place))
}

proof fn keeps_those_with_a_say(
  reports: [Report],
  place: Path,
  notes_at: Map<Path, PlacedNote?>,
  note_at: fn(Path) -> PlacedNote?,
) {
  require every report in reports { notes_at.get(report.place) == some(note_at(report.place)) }
  claim reports_around(reports, place)
      .filter(report => follows(notes_at, report.place, note_at(place)))
    == reports_around(with_a_say(reports, place, note_at), place)

  if not reports.is_empty() {
    keeps_those_with_a_say(reports[..reports.size - 1], place, notes_at, note_at)
  }
}

// Evidence from just the reports around a place that have a say shows each contradiction there.
proof fn evidence_misses_nothing(
  evidence: Evidence,
  within: [Report],
  reports: [Report],
  notes_at: Map<Path, PlacedNote?>,
  note_at: fn(Path) -> PlacedNote?,
) {
  require every report in reports { notes_at.get(report.place) == some(note_at(report.place)) }
  require evidence.note == note_at(evidence.place)
  require within == reports_around(reports, evidence.place)
    .filter(report => follows(notes_at, report.place, note_at(evidence.place)))
  require evidence.own == lifting.reports_at(within, evidence.place)
  require if evidence.shared is some(shared) { shared.is_true_to(evidence.place, within) }
  claim evidence.is_true_to(with_a_say(reports, evidence.place, note_at))
  claim every report in reports {
    if report.place == evidence.place and is_contradicted(report, reports, evidence.note) {
      evidence.says(report.advice) and evidence.has_two_sides()
    }
  }

  place = evidence.place
  keeps_those_with_a_say(reports, place, notes_at, note_at)
  evidence_holds_for_all(evidence, with_a_say(reports, place, note_at))
}
