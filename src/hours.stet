// A tuner's weekly hours, which go by what the firm's clocks show.
import json { Json }
import time { TimeOfDay }
import ./calendar { DayPart }
import ./periods { Period }

pub type Weekday = mon | tue | wed | thu | fri | sat | sun

// Unlike a TimeOfDay, it may be 24:00.
pub data ClockTime { minutes: Int } where 0 <= minutes <= 24 * 60

pub ClockTime is Shown {
  fn text(self) -> Text {
    "{(@minutes / 60).zero_pad(2)}:{(@minutes % 60).zero_pad(2)}"
  }
}

pub ClockTime is FromText {
  misfit = "must be a time from 00:00 to 24:00"
  fn read(text: Str) -> ClockTime? {
    if text == "24:00" { return ClockTime { minutes: 24 * 60 } }
    if text.size != "HH:MM".size { return none }
    shown = try TimeOfDay.parse(text)
    ClockTime { minutes: shown.hour * 60 + shown.minute }
  }
}

pub data Shift is Json { day: Weekday, from: ClockTime, to: ClockTime }
  where from.minutes < to.minutes, "must end after it starts"

// The periods of `days` in which the clocks show a time in one of the shifts.
pub fn worked_in(shifts: [Shift], days: [DayPart]) -> List<Period> {
  var worked = List<Period>()
  for part in days {
    weekday = Weekday.all[part.date.weekday() - 1]
    for shift in shifts {
      if shift.day != weekday { continue }
      starts_at = max(part.midnight + 1m * shift.from.minutes, part.period.starts_at)
      ends_at = min(part.midnight + 1m * shift.to.minutes, part.period.ends_at)
      if starts_at < ends_at { worked.push(Period { starts_at, ends_at }) }
    }
  }

  worked
}
