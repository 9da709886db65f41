const street = Path { street: "elm street" }
const building = Path { ..street, building: "12" }
const entrance = Path { ..building, entrance: "a" }
const behind_entrance = Path { ..entrance, apartment: "4" }
const off_the_street = Path { ..building, apartment: "4" }
const next_door = Path { ..street, building: "12a" }

expect Address { street: " Elm  STREET", building: "12", entrance: "A" }.path() == entrance
expect behind_entrance.lineage() == [behind_entrance, entrance, building, street]
expect off_the_street.lineage() == [off_the_street, building, street]

test "a place covers just those that have it in their lineage" {
  all = [street, building, entrance, behind_entrance, off_the_street, next_door]
  (outer, inner) = (each(all), each(all))
  expect outer.covers(inner) == inner.lineage().has(outer)
}

test "in sorted order, a place is directly followed by everything inside it" {
  all = [next_door, behind_entrance, street, off_the_street, entrance, building].sorted()
  at = each(0..all.size)
  inside = all.filter(place => all[at].covers(place))
  expect inside == all[at..at + inside.size]
}
