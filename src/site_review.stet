// Reviews the stored tips about one building, or about a street itself.
part proofs/site_review

import ./access { Dispatcher }
import ./advice { Topic }
import ./depot { Calendar }
import ./disputes { Dispute }
import ./notes { Notes }
import ./paths { Path }
import ./review { Evidence, Proposal, Review }
import ./state { State }
import ./weighing { Report }

// What a dispatcher has to decide at one site. Proposals and contradictions go by standing notes
// alone, and disputes are about temporary ones.
pub data Agenda { standing: Review, disputes: List<Dispute> }

pub fn Agenda.is_empty(self) -> Bool {
  @standing.proposals.is_empty() and @standing.contradictions.is_empty() and @disputes.is_empty()
}

pub type Outcome = reviewed(Agenda) | too_large

pub fn of(
  state: State,
  dispatcher: Dispatcher,
  site: Path,
  now: Moment,
  calendar: Calendar,
) -> Outcome {
  require site.site() == site
  claim (result is :too_large) == (state.tips.reports(dispatcher, site, now) is none)

  // Every proposal is about this site, and has two drivers or more. Each of those has a stored tip
  // that says just that, about that place or a door in it, which is recent and isn't dismissed.
  claim if result is :reviewed(found) {
    every proposal in found.standing.proposals {
      support = proposal.grounds.support()
      proposal.place.site() == site
        and support.sources.size >= 2
        and every driver, _ in support.sources {
          state.tips.backs(driver, support.advice, proposal.place, now)
        }
    }
  }

  // Weights and majorities are taken among the site's live tips on one topic, less those at doors
  // with a published exception to the place.
  claim if result is :reviewed(found) and state.tips.reports(dispatcher, site, now) is some(live) {
    is_right(found.standing, live, state.notes, dispatcher)
  }

  // No live tip against today's temporary note goes unheard.
  claim if result is :reviewed(found) and state.tips.reports(dispatcher, site, now) is some(live) {
    disputes.are_right(found.disputes, live, state.notes, calendar.date_at(now), calendar)
  }

  reports = state.tips.reports(dispatcher, site, now) else return :too_large
  standing = under_street(state, dispatcher, site, now, reports)
  prove every proposal in standing.proposals { proposal.place.site() == site } by {
    backed_if_right(proposal, reports, state.notes, dispatcher)
  }

  prove every proposal in standing.proposals { is_backed(proposal, reports) } by {
    backed_if_right(proposal, reports, state.notes, dispatcher)
  }

  today = calendar.date_at(now)
  :reviewed(Agenda {
    standing,
    disputes: disputes.among(reports, state.notes, dispatcher, today, calendar),
  })
}

// Reviews a site's reports, leaving out what would repeat a proposal for its street.
fn under_street(
  state: State,
  dispatcher: Dispatcher,
  site: Path,
  now: Moment,
  reports: [Report],
) -> Review {
  claim is_right(result, reports, state.notes, dispatcher)

  has_one_entrance = state.places.count_directly_inside(site) == 1
  alone = by_topic(reports, has_one_entrance, [], state.notes, dispatcher)

  // Most buildings have nothing to propose, and so needn't have their street reviewed too.
  if alone.proposals.is_empty() { return alone }
  street = site.parent() else return alone

  // A street that's too large to review has no proposals to repeat.
  about_street = state.tips.reports(dispatcher, street, now) else return alone
  on_street = by_topic(about_street, false, [], state.notes, dispatcher).proposals
  if on_street.is_empty() { return alone }
  by_topic(reports, has_one_entrance, on_street, state.notes, dispatcher)
}

fn by_topic(
  reports: [Report],
  has_one_entrance: Bool,
  on_street: [Proposal],
  notes: Notes,
  dispatcher: Dispatcher,
) -> Review {
  claim is_right(result, reports, notes, dispatcher)

  var all = Review {}
  groups = reports.group_by(report => report.advice.topic())
  for topic, alike in groups {
    invariant every report in reports {
      if not _rest.has(report.advice.topic()) {
        is_noticed(report, all, reports, notes, dispatcher)
      }
    }

    // What the earlier topics added stays right.
    invariant every proposal in all.proposals {
      is_right_proposal(proposal, reports, notes, dispatcher)
    }

    invariant every evidence in all.contradictions {
      is_real_contradiction(evidence, reports, notes, dispatcher)
    }

    // `--prune` takes out this step and the next, but the proof has failed without them.
    prove alike == reports_on(reports, topic)
    found = review.of(
      alike,
      has_one_entrance,
      place => notes.standing_note(dispatcher, place, topic),
      on_street.filter(proposal => proposal.grounds.support().advice.topic() == topic),
    )
    prove every proposal in found.proposals {
      proposal.is_true_to(counted_at(proposal.place, topic, reports, notes, dispatcher))
    }

    prove every evidence in found.contradictions {
      evidence.is_true_to(counted_at(evidence.place, topic, reports, notes, dispatcher))
    }

    all.proposals.extend(found.proposals)
    all.contradictions.extend(found.contradictions)
  }

  all
}

// What the claims above mean by a right review.

spec fn reports_on(reports: [Report], topic: Topic) -> List<Report> {
  reports.filter(report => report.advice.topic() == topic)
}

spec fn counted_at(
  place: Path,
  topic: Topic,
  reports: [Report],
  notes: Notes,
  dispatcher: Dispatcher,
) -> List<Report> {
  review.with_a_say(
    reports_on(reports, topic),
    place,
    at => notes.standing_note(dispatcher, at, topic),
  )
}

spec fn is_right_proposal(
  proposal: Proposal,
  reports: [Report],
  notes: Notes,
  dispatcher: Dispatcher,
) -> Bool {
  any topic: Topic {
    proposal.is_true_to(counted_at(proposal.place, topic, reports, notes, dispatcher))
      and proposal.replaces == notes.standing_note(dispatcher, proposal.place, topic)
      and proposal.replaces?.note.advice != some(proposal.grounds.support().advice)
  }
}

spec fn is_real_contradiction(
  evidence: Evidence,
  reports: [Report],
  notes: Notes,
  dispatcher: Dispatcher,
) -> Bool {
  evidence.has_two_sides() and any topic: Topic {
    evidence.is_true_to(counted_at(evidence.place, topic, reports, notes, dispatcher))
      and evidence.note == notes.standing_note(dispatcher, evidence.place, topic)
  }
}

spec fn is_noticed(
  report: Report,
  found: Review,
  reports: [Report],
  notes: Notes,
  dispatcher: Dispatcher,
) -> Bool {
  topic = report.advice.topic()
  if review.is_contradicted(
    report,
    reports_on(reports, topic),
    notes.standing_note(dispatcher, report.place, topic),
  ) {
    found.lists_contradiction_at(report.place)
  }
}

spec fn is_right(found: Review, reports: [Report], notes: Notes, dispatcher: Dispatcher) -> Bool {
  found.proposals.all(proposal => is_right_proposal(proposal, reports, notes, dispatcher))
    and found.contradictions.all(
      evidence => is_real_contradiction(evidence, reports, notes, dispatcher)
    )
    and reports.all(report => is_noticed(report, found, reports, notes, dispatcher))
}
