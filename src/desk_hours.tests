fn read_shift(from: Str, to: Str) -> Shift? {
  json.try_decode<Shift>(json.object().put("day", "mon").put("from", from).put("to", to).finish())
}

expect read_shift("00:00", "24:00") is not none
expect read_shift("09:00", "09:00") is none

test "a time that isn't on the clock is refused" {
  expect read_shift("00:00", each("24:01", "08:60", "8:00", "+8:00", "0800", "08:00:00", ""))
    is none
}

test "a shift reads back as it was written" (shift: Shift) {
  expect json.decode<Shift>(json.encode(shift)) == shift
}

fn is_staffed(shifts: [Shift], day: Weekday, minute: Int) -> Bool {
  shifts.any(shift => shift.day == day and shift.from.minutes <= minute < shift.to.minutes)
}

test "merging keeps the staffed minutes, and leaves no shifts that touch" (shifts: List<Shift>) {
  week = merged(shifts)
  for shift in shifts {
    for minute in [
      shift.from.minutes - 1,
      shift.from.minutes,
      shift.to.minutes - 1,
      shift.to.minutes,
    ] {
      expect is_staffed(week, shift.day, minute) == is_staffed(shifts, shift.day, minute)
    }
  }

  for at in 1..week.size {
    expect (Int(week[at - 1].day), week[at - 1].to.minutes)
      < (Int(week[at].day), week[at].from.minutes)
  }

  expect merged(shifts.reversed()) == week
}
