// Finds the tips that say that a temporary note is wrong.
import time { Date }
import ./access { Dispatcher }
import ./advice { Topic }
import ./depot { Calendar }
import ./notes { Notes }
import ./paths { Path }
import ./temporary_notes { TemporaryNote }
import ./weighing { Report }

// The reports at one place against the temporary note that applies there.
pub data Dispute { place: Path, note: TemporaryNote, reports: List<Report> }

// Whether the note applies today where the report was made, and the report says something else and
// was sent since the note was published, on one of its days.
spec fn is_against(
  report: Report,
  note: TemporaryNote,
  notes: Notes,
  today: Date,
  calendar: Calendar,
) -> Bool {
  notes.is_temporary_note_today(note, report.place, report.advice.topic(), today)
    and report.advice != note.note.advice
    and report.reported_at > note.note.published_at
    and note.period.includes(calendar.date_at(report.reported_at))
}

// Whether the report is in a dispute with any temporary note that it's against.
spec fn is_heard(
  report: Report,
  found: [Dispute],
  notes: Notes,
  today: Date,
  calendar: Calendar,
) -> Bool {
  every note: TemporaryNote {
    if is_against(report, note, notes, today, calendar) {
      any dispute in found { dispute.note == note and dispute.reports.has(report) }
    }
  }
}

spec fn Dispute.is_true_to(
  self,
  reports: [Report],
  notes: Notes,
  today: Date,
  calendar: Calendar,
) -> Bool {
  not @reports.is_empty() and every report in @reports {
    reports.has(report)
      and report.place == @place
      and is_against(report, @note, notes, today, calendar)
  }
}

// Whether each report against a temporary note is in a dispute, and no other report is.
pub spec fn are_right(
  found: [Dispute],
  reports: [Report],
  notes: Notes,
  today: Date,
  calendar: Calendar,
) -> Bool {
  reports.all(report => is_heard(report, found, notes, today, calendar))
    and found.all(dispute => dispute.is_true_to(reports, notes, today, calendar))
}

// There's one for each place and topic. Like contradictions, they're in the order of their topics'
// first reports, and then of their places'.
pub fn among(
  reports: [Report],
  notes: Notes,
  by: Dispatcher,
  today: Date,
  calendar: Calendar,
) -> List<Dispute> {
  claim are_right(result, reports, notes, today, calendar)

  var found = List<Dispute>()
  groups = reports.group_by(report => report.advice.topic())
  for topic, alike in groups {
    invariant every report in reports {
      if not _rest.has(report.advice.topic()) { is_heard(report, found, notes, today, calendar) }
    }

    invariant every dispute in found { dispute.is_true_to(reports, notes, today, calendar) }

    found.extend(at_each_place(topic, alike, notes, by, today, calendar))
  }

  found
}

// The disputes among reports that are all on one topic.
fn at_each_place(
  topic: Topic,
  reports: [Report],
  notes: Notes,
  by: Dispatcher,
  today: Date,
  calendar: Calendar,
) -> List<Dispute> {
  proved require every report in reports { report.advice.topic() == topic }
  claim are_right(result, reports, notes, today, calendar)

  var found = List<Dispute>()
  groups = reports.group_by(report => report.place)
  for place, own in groups {
    invariant every report in reports {
      if not _rest.has(report.place) { is_heard(report, found, notes, today, calendar) }
    }

    invariant every dispute in found { dispute.is_true_to(reports, notes, today, calendar) }

    note = notes.temporary_note_today(by, place, topic, today) else continue
    against = own.filter(
      report => report.advice != note.note.advice and was_sent_under(report, note, calendar)
    )
    if not against.is_empty() { found.push(Dispute { place, note, reports: against }) }
  }

  found
}

// An earlier tip was about ordinary days. One from the same millisecond counts as earlier.
fn was_sent_under(report: Report, note: TemporaryNote, calendar: Calendar) -> Bool {
  day = calendar.date_at(report.reported_at)
  report.reported_at > note.note.published_at
    and note.period.first_day <= day <= note.period.last_day
}
