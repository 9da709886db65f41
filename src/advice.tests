fn agree(one: Str, other: Str) -> Bool {
  json.decode<Advice>(one).normalized() == json.decode<Advice>(other).normalized()
}

expect agree(`{"topic":"entrance","use":" Rear  Gate"}`, `{"topic":"entrance","use":"rear gate"}`)

expect agree(
  `{"topic":"entry","instructions":"Code  12a "}`,
  `{"topic":"entry","instructions":"Code 12a"}`,
)

expect not agree(`{"topic":"entry","instructions":"12A"}`, `{"topic":"entry","instructions":"12a"}`)

expect agree(
  `{"topic":"front_desk","hours":[{"day":"mon","from":"08:00","to":"17:00"}]}`,
  `{"topic":"front_desk","hours":[{"day":"mon","from":"12:00","to":"17:00"},{"day":"mon","from":"08:00","to":"12:00"}]}`,
)

test "normalizing keeps the topic, and once is enough" (advice: Advice) {
  normal = advice.normalized()
  expect normal.topic() == advice.topic() and normal.normalized() == normal
}

// İ takes two bytes, and three in lower case.
test "a name that grows in lower case is refused, or else can be normalized" {
  name = Name.of("İ".repeat(each(1, 66, 67, 100))) else return
  expect Advice.entrance(Entrance { use: name }).normalized().topic() == :entrance
}
