// Lemmas that show that each proposal for a site is backed by reports about that site.
part of site_review

spec fn is_backed(proposal: Proposal, reports: [Report]) -> Bool {
  support = proposal.grounds.support()
  every driver, _ in support.sources {
    any report in reports {
      report.driver == driver
        and report.advice == support.advice
        and (report.place == proposal.place
          or (proposal.place.covers(report.place)
            and proposal.place.level() != :street
            and report.counts_at(proposal.place.level())))
    }
  }
}

proof fn backed_if_true(proposal: Proposal, counted: [Report], reports: [Report]) {
  require proposal.is_true_to(counted), every report in counted { reports.has(report) }
  claim is_backed(proposal, reports)
  claim any report in reports { report.place.site() == proposal.place.site() }
}

proof fn backed_if_right(
  proposal: Proposal,
  reports: [Report],
  notes: Notes,
  dispatcher: Dispatcher,
) {
  require is_right_proposal(proposal, reports, notes, dispatcher)
  claim is_backed(proposal, reports)
  claim any report in reports { report.place.site() == proposal.place.site() }

  prove every topic: Topic {
    if proposal.is_true_to(counted_at(proposal.place, topic, reports, notes, dispatcher)) {
      is_backed(proposal, reports)
        and any report in reports { report.place.site() == proposal.place.site() }
    }
  } by {
    backed_if_true(proposal, counted_at(proposal.place, topic, reports, notes, dispatcher), reports)
  }
}
