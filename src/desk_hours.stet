// When a front desk is staffed, in the depot's local time.
import json { Json }

pub type Weekday = mon | tue | wed | thu | fri | sat | sun

type Minutes = Int where 0 <= it <= 24 * 60

// A time of day from "00:00" to "24:00".
pub data ClockTime { minutes: Minutes }

pub ClockTime is Shown {
  fn text(self) -> Text {
    "{(@minutes / 60).zero_pad(2)}:{(@minutes % 60).zero_pad(2)}"
  }
}

pub ClockTime is FromText {
  misfit = "must be a time from 00:00 to 24:00"

  fn read(text: Str) -> ClockTime? {
    (hour_text, rest) = text.cut(':')
    (hour, minute) = (try two_digits(hour_text), try two_digits(try rest))
    if minute > 59 { return none }
    ClockTime { minutes: try Minutes.of(hour * 60 + minute) }
  }
}

fn two_digits(text: Str) -> Int? {
  if text.size == 2 { Int(try text.to_u64()) } else { none }
}

// A shift that runs past midnight is written as two.
pub data Shift { day: Weekday, from: ClockTime, to: ClockTime }
  where from.minutes < to.minutes, "must end after it begins"

pub Shift is Json

// Returns the same hours as the fewest shifts, in order, so that two ways of writing the same week
// compare as equal.
pub fn merged(shifts: [Shift]) -> List<Shift> {
  var week = List<Shift>()
  for shift in shifts.sorted_by(it => (Int(it.day), it.from.minutes)) {
    if edit week.last() is some(last)
        and last.day == shift.day
        and shift.from.minutes <= last.to.minutes {
      if shift.to.minutes > last.to.minutes { last.to = shift.to }
    } else {
      week.push(shift)
    }
  }

  week
}
