// Weighs reports on one topic, to find what independent drivers agree on.
part proofs/weighing

import ./advice { Advice }
import ./paths { Level, Path }

pub type Weight = Int where 1 <= it <= 3

// A tip counts for nothing once it's this old.
pub const tip_lifetime = 24h * 90

// The age is negative if the clock has been set back.
pub fn weight_at(age: Duration) -> Weight? {
  claim (result is none) == (age >= 24h * 90)
  claim (result == some(3)) == (age < 24h * 30)
  claim (result == some(2)) == (24h * 30 <= age < 24h * 60)

  if age >= tip_lifetime { return none }
  if age < 24h * 30 { 3 } else if age < 24h * 60 { 2 } else { 1 }
}

// A tip that still counts at its own place. If a dispatcher has turned it down for the entrance or
// the building around that, `dismissed_for` says which.
pub data Report {
  driver: Text,
  place: Path,
  advice: Advice,
  reported_at: Moment,
  weight: Weight,
  dismissed_for: Level? = none,
}

// A dismissal stops a tip from counting at that level and further out, but not at a narrower one.
pub fn still_counts(dismissed_for: Level?, level: Level) -> Bool {
  (dismissed_for else return true).is_wider_than(level)
}

pub fn Report.counts_at(self, level: Level) -> Bool { still_counts(@dismissed_for, level) }

// The weight of a driver's freshest report of some advice, or 0 if they've made none.
pub spec fn freshest(reports: [Report], driver: Str, advice: Advice) -> Int {
  claim 0 <= result <= 3

  last = reports.last() else return 0
  earlier = freshest(reports[..reports.size - 1], driver, advice)
  if last.driver == driver and last.advice == advice { max(earlier, last.weight) } else { earlier }
}

// What the last report adds to the same driver's earlier reports of the same advice.
spec fn added_by_last(reports: [Report]) -> Int {
  last = reports.last() else return 0
  max(last.weight - freshest(reports[..reports.size - 1], last.driver, last.advice), 0)
}

// The weight of some advice: that of each driver's freshest report of it, added up.
pub spec fn weight_for(reports: [Report], advice: Advice) -> Int {
  claim result >= 0
  claim (result > 0) == reports.any(report => report.advice == advice)

  last = reports.last() else return 0
  weight_for(reports[..reports.size - 1], advice)
    + if last.advice == advice { added_by_last(reports) } else { 0 }
}

// The weight of all other advice together.
pub spec fn weight_against(reports: [Report], advice: Advice) -> Int {
  claim result >= 0

  last = reports.last() else return 0
  weight_against(reports[..reports.size - 1], advice)
    + if last.advice != advice { added_by_last(reports) } else { 0 }
}

// However often one driver says something, it weighs no more than a single fresh report.
pub proof fn repeating_adds_nothing(reports: [Report], driver: Str, advice: Advice) {
  require every report in reports {
    if report.advice == advice { report.driver == driver }
  }

  claim weight_for(reports, advice) == freshest(reports, driver, advice) <= 3
}

pub spec fn leads(reports: [Report], advice: Advice) -> Bool {
  opaque
  weight_for(reports, advice) > 0
    and weight_for(reports, advice) >= 2 * weight_against(reports, advice)
}

// The drivers who back one piece of advice, each with the weight of their freshest report of it.
pub data Support { advice: Advice, sources: Map<Text, Weight> }

pub fn Support.weight(self) -> Int { @sources.values().sum() }

pub fn Support.is_independent(self) -> Bool { @sources.size >= 2 }

// Whether each of its drivers has made such a report, with that weight.
pub spec fn Support.is_drawn_from(self, reports: [Report]) -> Bool {
  every driver, weight in @sources {
    any report in reports {
      report.driver == driver and report.advice == @advice and report.weight == weight
    }
  }
}

pub fn support_for(advice: Advice, reports: [Report]) -> Support {
  claim result.advice == advice
  claim result.sources.values().sum() == weight_for(reports, advice)
  claim result.is_independent() == has_two_drivers(reports, advice)

  // A source weighs as much as one of their reports, however many they've made.
  claim every driver, weight in result.sources {
    any report in reports {
      report.driver == driver and report.advice == advice and report.weight == weight
    }
  }

  claim every report in reports {
    if report.advice == advice {
      result.sources.get(report.driver) is some(weight) and weight >= report.weight
    }
  }

  var sources = Map<Text, Weight>()
  for at, report in reports {
    invariant every driver: Text {
      (sources.get(driver) else 0) == freshest(reports[..at], driver, advice)
    }

    invariant sources.values().sum() == weight_for(reports[..at], advice)

    if report.advice == advice and report.weight > (sources.get(report.driver) else 0) {
      sources[report.driver] = report.weight
    }
  }

  Support { advice, sources }
}

// Every piece of advice that was reported, heaviest first.
pub fn tally(reports: [Report]) -> List<Support> {
  claim every side in result {
    side.sources.values().sum() == weight_for(reports, side.advice)
  }

  claim every report in reports { result.any(side => side.advice == report.advice) }
  claim every side in result { reports.any(report => side.advice == report.advice) }
  claim result.all_distinct(side => side.advice)
  claim every side in result {
    side.sources.values().sum() <= result[0].sources.values().sum()
  }

  proof every_group_weighs_the_same(reports)
  reports
    .group_by(report => report.advice)
    .map((advice, alike) => support_for(advice, alike))
    .sorted_by(support => -support.weight())
}

// The advice that weighs at least twice as much as all the rest together, even on one driver's
// word.
pub fn leading(reports: [Report]) -> Advice? {
  claim every advice: Advice { (result == some(advice)) == leads(reports, advice) }

  sides = tally(reports)
  proof all_sides_add_up(reports, sides)
  heaviest = try sides.first()
  prove sides[1..].sum(side => side.weight()) == weight_against(reports, heaviest.advice) by {
    sum_same(sides[1..], side => side.weight(), side => weight_for(reports, side.advice))
  }

  if heaviest.weight() >= 2 * sides[1..].sum(side => side.weight()) {
    heaviest.advice
  } else {
    none
  }
}

pub spec fn has_two_drivers(reports: [Report], advice: Advice) -> Bool {
  any one in reports {
    any other in reports {
      one.driver != other.driver and one.advice == advice and other.advice == advice
    }
  }
}

// The leading advice, if more than one driver backs it.
pub fn agreed(reports: [Report]) -> Support? {
  claim if result is some(support) { has_two_drivers(reports, support.advice) }
  claim if result is some(support) { support.is_drawn_from(reports) }
  claim every advice: Advice {
    (result?.advice == some(advice))
      == (leads(reports, advice) and has_two_drivers(reports, advice))
  }

  support = support_for(try leading(reports), reports)
  if support.is_independent() { support } else { none }
}
