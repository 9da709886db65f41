// Finds advice that several doors share, so that it can be lifted to their entrance or building.
import ./advice { Advice }
import ./paths { Path }
import ./weighing { Report, Support, has_two_drivers }

const fewest_doors = 3

// A door is an apartment or an entrance that has reports of its own.
pub type Shared {
  pub readonly support: Support,
  pub readonly doors: Set<Path>,
  pub readonly dissenting_doors: List<Path>,
}
  claim @support.sources.size >= 2 and @doors.size >= 3

// The advice that leads at three or more doors inside `outer`, and at two thirds of all its doors.
pub fn shared_inside(outer: Path, reports: [Report]) -> Shared? {
  // One driver can't speak for a building by reporting on every door.
  claim if result is some(found) { has_two_drivers(reports, found.support.advice) }

  claim if result is some(found) {
    every door in found.doors {
      door != outer and outer.covers(door) and any report in reports {
        report.place == door and report.advice == found.support.advice
      }
    }
  }

  inside = reports.filter(report => report.place != outer and outer.covers(report.place))
  leads = lead_at_each_door(inside)
  advice = try commonest(leads)
  backing = inside.filter(
    report => report.advice == advice
      and leads.get(report.place) is some(some(lead))
      and lead == advice
      and report.may_be_lifted_to(outer)
  )
  doors = Set.of(backing.map(report => report.place))
  if doors.size < fewest_doors or 3 * doors.size < 2 * leads.size { return none }

  support = weighing.support_for(advice, backing)
  if not support.is_independent() { return none }
  prove has_two_drivers(backing, advice)
  prove every report in backing { reports.has(report) }
  Shared { support, doors, dissenting_doors: leads.keys().filter(door => not doors.has(door)) }
}

// A door whose reports are split has no lead, and so counts against any advice.
fn lead_at_each_door(reports: [Report]) -> Map<Path, Advice?> {
  var leads = Map<Path, Advice?>()
  for door, own in reports.group_by(report => report.place) { leads[door] = weighing.leading(own) }
  leads
}

fn commonest(leads: Map<Path, Advice?>) -> Advice? {
  var counts = Map<Advice, Int>()
  for _, lead in leads {
    if lead is some(advice) { counts.increment(advice) }
  }

  counts.entry_list().max_by(entry => entry.value)?.key
}

// Whether the doors that agree all use one entrance, so that they say nothing of any other.
pub fn Shared.is_behind_one_entrance(self) -> Bool {
  entrances = Set.of(@doors.map(door => door.entrance))
  entrances.size == 1 and not entrances.has("")
}
