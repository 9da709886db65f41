import ./reports { report, use }

test "a report loses weight every 30 days, and has none at 90" {
  days = [-1, 0, 29, 30, 59, 60, 89, 90, 36_500]
  expect days.map(n => weight_at(24h * n) else 0) == [3, 3, 3, 2, 2, 1, 1, 0, 0]
}

fn agreed_advice(reports: [Report]) -> Advice? { agreed(reports)?.advice }

expect agreed([]) is none

test "one driver is one source, however often they report" {
  repeated = [
    report("ann", "", "rear", 1),
    report("ann", "", "rear", 3),
    report("ann", "", "rear", 2),
  ]
  expect tally(repeated).map(side => (side.sources.size, side.weight())) == [(1, 3)]
  expect agreed(repeated) is none
}

test "two drivers outweigh one, but a tie or a narrow lead settles nothing" {
  var reports: List<Report> = [
    report("cy", "", "front"),
    report("ann", "", "rear"),
    report("bo", "", "rear"),
  ]
  expect agreed_advice(reports) == use("rear")
  reports.push(report("di", "", "front"))
  expect agreed(reports) is none
  reports.push(report("ed", "", "rear"))
  expect agreed(reports) is none
}

test "advice leads at exactly twice the weight of all the rest, and not just short of it" {
  rest = [report("cy", "", "front", 2), report("di", "", "garden", 1)]
  expect leading(rest + [report("ann", "", "rear"), report("bo", "", "rear")]) == use("rear")
  expect leading(rest + [report("ann", "", "rear"), report("bo", "", "rear", 2)]) is none
}

test "two fresh reports outweigh three old ones" {
  stale = ["ann", "bo", "cy"].map(driver => report(driver, "", "front", 1))
  expect agreed_advice(stale + [report("di", "", "rear"), report("ed", "", "rear")]) == use("rear")
}

type Driver = ann | bo | cy | di
type Side = front | rear | garden

test "neither repeats nor order change what's agreed" (told: List<(Driver, Side, Weight)>) {
  reports = told.map(((driver, side, weight)) => report(driver.name, "", side.name, weight))
  expect agreed(reports + reports) == agreed(reports)
  expect agreed(reports.reversed()) == agreed(reports)
}
