// Lemmas that tie a tally of reports to `weight_for` and `weight_against`.
part of weighing

proof fn group_weighs_the_same(reports: [Report], advice: Advice) {
  claim every driver: Text {
    freshest(reports.filter(report => report.advice == advice), driver, advice)
      == freshest(reports, driver, advice)
  }

  claim weight_for(reports.filter(report => report.advice == advice), advice)
    == weight_for(reports, advice)

  if not reports.is_empty() { group_weighs_the_same(reports[..reports.size - 1], advice) }
}

proof fn every_group_weighs_the_same(reports: [Report]) {
  claim every advice: Advice {
    weight_for(reports.filter(report => report.advice == advice), advice)
      == weight_for(reports, advice)
  } by {
    group_weighs_the_same(reports, advice)
  }
}

proof fn sides_add_up(reports: [Report], sides: [Support], advice: Advice) {
  require sides.all_distinct(side => side.advice)
  require every report in reports { sides.any(side => side.advice == report.advice) }
  claim sides.sum(side => weight_for(reports, side.advice))
    == weight_for(reports, advice) + weight_against(reports, advice)

  last = reports.last() else return
  earlier = reports[..reports.size - 1]
  sides_add_up(earlier, sides, advice)
  if sides.find_where(side => side.advice == last.advice) is some(at) {
    sum_differs_at(
      sides,
      at,
      side => weight_for(reports, side.advice),
      side => weight_for(earlier, side.advice),
    )
  }
}

proof fn all_sides_add_up(reports: [Report], sides: [Support]) {
  require sides.all_distinct(side => side.advice)
  require every report in reports { sides.any(side => side.advice == report.advice) }
  claim every advice: Advice {
    sides.sum(side => weight_for(reports, side.advice))
      == weight_for(reports, advice) + weight_against(reports, advice)
  } by {
    sides_add_up(reports, sides, advice)
  }
}
