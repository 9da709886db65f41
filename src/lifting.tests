import ./reports { at, building, report, use }

// Ann and Bo take turns, so that each door has one report.
fn one_each(entrances: [Str]) -> List<Report> {
  List.filled_by(entrances.size, n => report(["ann", "bo"][n % 2], "/{n}", entrances[n]))
}

fn lifted(reports: [Report]) -> Advice? { shared_inside(building, reports)?.support.advice }

expect lifted([]) is none
expect lifted(one_each(["rear", "rear"])) is none
expect lifted(one_each(["rear", "rear", "rear"])) == use("rear")

test "two thirds of the doors have to agree" {
  expect lifted(one_each(["rear", "rear", "rear", "front", "garden"])) is none
  found = shared_inside(building, one_each(["front", "rear", "rear", "rear", "rear", "front"]))
  expect found?.doors.size == 4 and found?.dissenting_doors == some([at("/0"), at("/5")])
}

test "one driver at many doors is one source" {
  var reports = List.filled_by(10, n => report("ann", "/{n}", "rear"))
  expect lifted(reports) is none
  reports.push(report("bo", "/0", "rear"))
  expect shared_inside(building, reports)?.support.weight() == 6
}

test "a door whose drivers disagree doesn't count as agreeing" {
  expect lifted(one_each(["rear", "rear", "rear"]) + [report("cy", "/0", "front")]) is none
}

test "a driver who was outvoted at a door isn't a second source" {
  outvoted = [report("bo", "/9", "rear"), report("cy", "/9", "front"), report("di", "/9", "front")]
  expect lifted(List.filled_by(3, n => report("ann", "/{n}", "rear")) + outvoted) is none
}

test "the place itself isn't one of its doors, and nor are those outside it" {
  reports = [
    report("ann", "a/1", "rear"),
    report("bo", "a/2", "rear"),
    report("cy", each("a", "b/3"), "rear"),
  ]
  expect shared_inside(at("a"), reports) is none
  expect lifted(reports) == use("rear")
}

fn are_behind_one_entrance(doors: [Str]) -> Bool? {
  reports = doors.map(door => report("driver at {door}", door, "rear"))
  shared_inside(building, reports)?.is_behind_one_entrance()
}

expect are_behind_one_entrance(["a/1", "a/2", "a"]) == true
expect are_behind_one_entrance(["a/1", "a/2", "b/3"]) == false
expect are_behind_one_entrance(["/1", "/2", "/3"]) == false

test "doors whose advice was dismissed for the building still count against other advice" {
  dismissed = List.filled_by(5, n => Report {
    ..report(["cy", "di"][n % 2], "a/{n}", "front"),
    dismissed_for: :building,
  })

  expect lifted(dismissed) is none
  expect lifted(dismissed + one_each(["rear", "rear", "rear"])) is none
  expect shared_inside(at("a"), dismissed) is not none
}
