// Weighs reports on one topic, to find what independent drivers agree on.
import ./advice { Advice }
import ./paths { Level, Path }

pub type Weight = Int where 1 <= it <= 3

// A tip counts for nothing once it's this old.
pub const tip_lifetime = 24h * 90

// The age is negative if the clock has been set back.
pub fn weight_at(age: Duration) -> Weight? {
  claim (result is none) == (age >= 24h * 90)

  if age >= tip_lifetime { return none }
  if age < 24h * 30 { 3 } else if age < 24h * 60 { 2 } else { 1 }
}

// A tip that still counts at its own place. If a dispatcher has turned it down for the entrance or
// the building around that, `dismissed_for` says which.
pub data Report {
  driver: Text,
  place: Path,
  advice: Advice,
  weight: Weight,
  dismissed_for: Level? = none,
}

pub fn Report.may_be_lifted_to(self, outer: Path) -> Bool {
  (@dismissed_for else return true).is_wider_than(outer.level())
}

// The drivers who back one piece of advice, each with the weight of their freshest report of it.
pub data Support { advice: Advice, sources: Map<Text, Weight> }

pub fn Support.weight(self) -> Int { @sources.values().sum() }

pub fn Support.is_independent(self) -> Bool { @sources.size >= 2 }

pub fn support_for(advice: Advice, reports: [Report]) -> Support {
  claim result.advice == advice
  claim if result.is_independent() { has_two_drivers(reports, advice) }

  // A source weighs as much as one of their reports, however many they've made.
  claim every driver, weight in result.sources {
    any report in reports {
      report.driver == driver and report.advice == advice and report.weight == weight
    }
  }

  claim every report in reports {
    if report.advice == advice {
      result.sources.get(report.driver) is some(weight) and weight >= report.weight
    }
  }

  var sources = Map<Text, Weight>()
  for report in reports {
    if report.advice == advice and report.weight > (sources.get(report.driver) else 0) {
      sources[report.driver] = report.weight
    }
  }

  Support { advice, sources }
}

// Every piece of advice that was reported, heaviest first.
pub fn tally(reports: [Report]) -> List<Support> {
  reports
    .group_by(report => report.advice)
    .map((advice, alike) => support_for(advice, alike))
    .sorted_by(support => -support.weight())
}

// The advice that weighs at least twice as much as all the rest together, even on one driver's
// word.
pub fn leading(reports: [Report]) -> Advice? {
  sides = tally(reports)
  heaviest = try sides.first()
  if heaviest.weight() >= 2 * sides[1..].sum(side => side.weight()) {
    heaviest.advice
  } else {
    none
  }
}

pub spec fn has_two_drivers(reports: [Report], advice: Advice) -> Bool {
  any one in reports {
    any other in reports {
      one.driver != other.driver and one.advice == advice and other.advice == advice
    }
  }
}

// The leading advice, if more than one driver backs it.
pub fn agreed(reports: [Report]) -> Support? {
  claim if result is some(support) { has_two_drivers(reports, support.advice) }

  support = support_for(try leading(reports), reports)
  if support.is_independent() { support } else { none }
}
