// Finds the tips that say that a temporary note is wrong.
import time { Date }
import zone { Zone }
import ./access { Dispatcher }
import ./notes { Notes }
import ./paths { Path }
import ./temporary_notes { TemporaryNote }
import ./weighing { Report }

// The reports at one place against the temporary note that applies there.
pub data Dispute { place: Path, note: TemporaryNote, reports: List<Report> }

// Whether the note applies today where the report was made, and the report says something else and
// was sent since the note was published, on one of its days.
spec fn is_against(report: Report, note: TemporaryNote, notes: Notes, today: Date, depot_zone: Zone) -> Bool {
  notes.is_in_force(note, report.place, report.advice.topic(), today)
    and report.advice != note.note.advice
    and report.reported_at > note.note.published_at
    and note.period.includes(depot_zone.to_local(report.reported_at).date)
}

// Whether each report against a temporary note is in a dispute, and no other report is.
pub spec fn are_right(found: [Dispute], reports: [Report], notes: Notes, today: Date, depot_zone: Zone) -> Bool {
  (every report in reports {
    every note: TemporaryNote {
      if is_against(report, note, notes, today, depot_zone) {
        any dispute in found { dispute.note == note and dispute.reports.has(report) }
      }
    }
  })
    and every dispute in found {
      not dispute.reports.is_empty() and every report in dispute.reports {
        reports.has(report)
          and report.place == dispute.place
          and is_against(report, dispute.note, notes, today, depot_zone)
      }
    }
}
