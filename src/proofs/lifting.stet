// Lemmas that show that `shared_inside` finds each majority, and nothing else.
part of lifting

spec fn doors_for(advice: Advice, leads: Map<Path, Advice?>) -> Int {
  leads.entry_list().count(entry => entry.value == some(advice))
}

spec fn has_most_doors(advice: Advice, leads: Map<Path, Advice?>) -> Bool {
  doors_for(advice, leads) > 0 and every rival: Advice {
    rival == advice or doors_for(rival, leads) < doors_for(advice, leads)
  }
}

// Whether its advice leads at each of its doors, and all the other doors are listed as dissenting.
spec fn is_majority(shared: Shared, leads: Map<Path, Advice?>) -> Bool {
  (every door in shared.doors { leads.get(door) == some(some(shared.support.advice)) })
    and every door, _ in leads { shared.doors.has(door) or shared.dissenting_doors.has(door) }
}

proof fn majority_has_most_doors(shared: Shared, leads: Map<Path, Advice?>) {
  require is_majority(shared, leads)
  claim has_most_doors(shared.support.advice, leads)

  agreeing = leads.entry_list().filter(entry => entry.value == some(shared.support.advice))
  pigeonhole(shared.doors.keys(), door => door, agreeing.map(entry => entry.key))
  prove every rival: Advice {
    if rival != shared.support.advice { doors_for(rival, leads) <= shared.dissenting_doors.size }
  } by {
    pigeonhole(
      leads.entry_list().filter(entry => entry.value == some(rival)),
      entry => entry.key,
      shared.dissenting_doors,
    )
  }
}

proof fn two_sources_are_two_drivers(support: Support, reports: [Report]) {
  require support.sources.size >= 2, support.is_drawn_from(reports)
  claim has_two_drivers(reports, support.advice)
}

// Whether `leads` has each door inside that has a report, with the advice that leads there.
spec fn are_leads_inside(leads: Map<Path, Advice?>, outer: Path, reports: [Report]) -> Bool {
  (every door: Path {
    leads.has(door)
      == (door != outer and outer.covers(door) and reports.any(report => report.place == door))
  })
    and every door, lead in leads {
      every advice: Advice {
        (lead == some(advice)) == weighing.leads(reports_at(reports, door), advice)
      }
    }
}

spec fn is_all_backing(backing: [Report], advice: Advice, outer: Path, reports: [Report]) -> Bool {
  (every report in backing {
    reports.has(report) and report.advice == advice and speaks_for(report, outer, reports)
  })
    and every report in reports {
      if report.advice == advice and speaks_for(report, outer, reports) { backing.has(report) }
    }
}

proof fn only_the_commonest_can_win(outer: Path, reports: [Report], leads: Map<Path, Advice?>) {
  require are_leads_inside(leads, outer, reports)
  claim every shared: Shared {
    if shared.is_true_to(outer, reports) { has_most_doors(shared.support.advice, leads) }
  } by {
    majority_has_most_doors(shared, leads)
  }
}

// No true account has more agreeing doors, or fewer dissenting ones, than all the backing gives.
proof fn none_has_more_backing(
  other: Shared,
  outer: Path,
  reports: [Report],
  leads: Map<Path, Advice?>,
  backing: [Report],
  doors: Set<Path>,
  dissenting: [Path],
) {
  require other.is_true_to(outer, reports), are_leads_inside(leads, outer, reports)
  require is_all_backing(backing, other.support.advice, outer, reports)
  require every report in backing { doors.has(report.place) }
  require dissenting.all_distinct(door => door)
  require every door in dissenting { leads.has(door) and not doors.has(door) }
  claim doors.size >= other.doors.size
  claim dissenting.size <= other.dissenting_doors.size
  claim has_two_drivers(backing, other.support.advice)

  prove every door in other.doors { doors.has(door) }

  pigeonhole(dissenting, door => door, other.dissenting_doors)
  two_sources_are_two_drivers(other.support, backing)
}
