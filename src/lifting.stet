// Finds advice that several doors share, so that it can be lifted to their entrance or building.
part proofs/lifting

import ./advice { Advice }
import ./paths { Path }
import ./weighing { Report, Support, has_two_drivers }

const fewest_doors = 3

// A door is an apartment or an entrance that has reports of its own.
pub type Shared {
  pub readonly support: Support,
  pub readonly doors: Set<Path>,
  pub readonly dissenting_doors: List<Path>,
}
  claim @support.sources.size >= 2 and @doors.size >= 3
  // Two thirds of the doors agree.
  claim 3 * @doors.size >= 2 * (@doors.size + @dissenting_doors.size)

pub spec fn reports_at(reports: [Report], place: Path) -> List<Report> {
  reports.filter(report => report.place == place)
}

pub proof fn filtering_keeps_doors_whole(reports: [Report], keeps: fn(Path) -> Bool) {
  claim every door: Path {
    if keeps(door) {
      reports_at(reports.filter(report => keeps(report.place)), door) == reports_at(reports, door)
    }
  }

  if not reports.is_empty() {
    filtering_keeps_doors_whole(reports[..reports.size - 1], keeps)
  }
}

// Whether a report speaks for `outer`: it's about a door inside, its advice leads at that door, and
// it hasn't been dismissed for `outer` or for anywhere nearer.
pub spec fn speaks_for(report: Report, outer: Path, reports: [Report]) -> Bool {
  report.place != outer
    and outer.covers(report.place)
    and weighing.leads(reports_at(reports, report.place), report.advice)
    and not (report.dismissed_for is some(level) and Int(level) >= Int(outer.level()))
}

// Whether the doors and the drivers that it names are what the reports say.
pub spec fn Shared.is_true_to(self, outer: Path, reports: [Report]) -> Bool {
  opaque

  // Each agreeing door, and each driver, has a report that speaks for the place.
  (every door in @doors {
    any report in reports {
      report.place == door
        and report.advice == @support.advice
        and speaks_for(report, outer, reports)
    }
  })
    and (every driver, weight in @support.sources {
      any report in reports {
        report.driver == driver
          and report.weight == weight
          and report.advice == @support.advice
          and speaks_for(report, outer, reports)
      }
    })
    // No door counts against it without a report.
    and (every door in @dissenting_doors { reports.any(report => report.place == door) })
    // No door that has a report is left out of the count.
    and every report in reports {
      if report.place != outer and outer.covers(report.place) {
        @doors.has(report.place) or @dissenting_doors.has(report.place)
      }
    }
}

// The advice that leads at three or more doors inside `outer`, and at two thirds of all its doors.
pub fn shared_inside(outer: Path, reports: [Report]) -> Shared? {
  claim if result is some(found) { found.is_true_to(outer, reports) }

  // Whenever enough doors and drivers could be named for some advice, that advice is found.
  claim every other: Shared {
    if other.is_true_to(outer, reports) { result?.support.advice == some(other.support.advice) }
  }

  // One driver can't speak for a building by reporting on every door.
  claim if result is some(found) { has_two_drivers(reports, found.support.advice) }

  claim if result is some(found) {
    every door in found.doors {
      door != outer and outer.covers(door) and any report in reports {
        report.place == door and report.advice == found.support.advice
      }
    }
  }

  leads = lead_at_each_door_inside(outer, reports)
  proof only_the_commonest_can_win(outer, reports, leads)
  advice = try commonest(leads)
  backing = reports_backing(advice, outer, reports, leads)
  doors = Set.of(backing.map(report => report.place))
  dissenting_doors = doors_other_than(doors, leads)

  prove every other: Shared {
    if other.is_true_to(outer, reports) {
      other.support.advice == advice
        and doors.size >= other.doors.size
        and dissenting_doors.size <= other.dissenting_doors.size
        and has_two_drivers(backing, advice)
    }
  } by {
    none_has_more_backing(other, outer, reports, leads, backing, doors, dissenting_doors)
  }

  if doors.size < fewest_doors or doors.size < 2 * dissenting_doors.size { return none }

  support = weighing.support_for(advice, backing)
  if not support.is_independent() { return none }
  prove every report in backing {
    reports.has(report) and report.advice == advice and speaks_for(report, outer, reports)
  }

  Shared { support, doors, dissenting_doors }
}

fn reports_backing(
  advice: Advice,
  outer: Path,
  reports: [Report],
  leads: Map<Path, Advice?>,
) -> List<Report> {
  proved require are_leads_inside(leads, outer, reports)
  claim is_all_backing(result, advice, outer, reports)

  reports.filter(
    report => report.advice == advice
      and leads.get(report.place) is some(some(lead))
      and lead == advice
      and report.counts_at(outer.level())
  )
}

fn lead_at_each_door_inside(outer: Path, reports: [Report]) -> Map<Path, Advice?> {
  claim are_leads_inside(result, outer, reports)

  proof filtering_keeps_doors_whole(reports, door => door != outer and outer.covers(door))
  lead_at_each_door(reports.filter(report => report.place != outer and outer.covers(report.place)))
}

// A door whose reports are split has no lead, and so counts against any advice.
fn lead_at_each_door(reports: [Report]) -> Map<Path, Advice?> {
  claim every door: Path {
    result.has(door) == reports.any(report => report.place == door)
  }

  claim every door, lead in result {
    every advice: Advice {
      (lead == some(advice)) == weighing.leads(reports_at(reports, door), advice)
    }
  }

  var leads = Map<Path, Advice?>()
  for door, own in reports.group_by(report => report.place) { leads[door] = weighing.leading(own) }
  leads
}

fn doors_other_than(doors: Set<Path>, leads: Map<Path, Advice?>) -> List<Path> {
  claim every door: Path {
    result.has(door) == (leads.has(door) and not doors.has(door))
  }

  claim result.all_distinct(door => door)

  leads.keys().filter(door => not doors.has(door))
}

fn commonest(leads: Map<Path, Advice?>) -> Advice? {
  claim every advice: Advice {
    if doors_for(advice, leads) > 0 {
      result is some(best) and doors_for(best, leads) >= doors_for(advice, leads)
    }
  }

  var counts = Map<Advice, Int>()
  for _, lead in leads {
    if lead is some(advice) { counts.increment(advice) }
  }

  prove every advice: Advice { (counts.get(advice) else 0) == doors_for(advice, leads) }
  counts.entry_list().max_by(entry => entry.value)?.key
}

// Whether the doors that agree all use one entrance, so that they say nothing of any other.
pub fn Shared.is_behind_one_entrance(self) -> Bool {
  entrances = Set.of(@doors.map(door => door.entrance))
  entrances.size == 1 and not entrances.has("")
}
