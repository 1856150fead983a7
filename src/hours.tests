import settings
import tzdata

fn shift(day: Str, from: Str, to: Str) -> Shift? {
  json.try_decode<Shift>(json.object().put("day", day).put("from", from).put("to", to).finish())
}

test "a shift is read only from a day and two times in order" {
  expect shift("sun", "00:00", "24:00") is some(whole) and whole.to.minutes == 1440
  expect shift("Mon", "09:00", "17:00") is none and shift("monday", "09:00", "17:00") is none
  expect shift("mon", "17:00", "09:00") is none and shift("mon", "09:00", "09:00") is none
  for bad in ["", "9:00", "09:60", "24:01", "25:00", "+9:00", "09.00", "0900", "09:00:00"] {
    expect shift("mon", "00:00", bad) is none and shift("mon", bad, "24:00") is none
  }
}

test "every clock time reads back as it's written" {
  for minutes in 0..=1440 {
    expect ClockTime.read("{ClockTime { minutes }}") == ClockTime { minutes }
  }
}

fn at(text: Str) -> Moment { time.parse("{text}:00Z") else panic("that's a time") }

fn worked_around(zone_name: Str, middle: Moment, shifts: [Shift]) -> List<Period> {
  span = Period { starts_at: middle - 36h, ends_at: middle + 36h }
  with settings.Given = settings.give(tzdata.load(zone_name) else panic("that's a zone")) {
    return worked_in(shifts, calendar.day_parts(span))
  }
}

test "a time that the clocks show twice is worked twice, and one that they skip isn't" {
  shifts = [shift("sun", "01:15", "01:45") else panic("that's a shift")]
  expect worked_around("Europe/London", at("2027-03-28T01:00"), shifts).is_empty()
  expect worked_around("Europe/London", at("2027-10-31T01:00"), shifts) == [
    Period { starts_at: at("2027-10-31T00:15"), ends_at: at("2027-10-31T00:45") },
    Period { starts_at: at("2027-10-31T01:15"), ends_at: at("2027-10-31T01:45") },
  ]
}

// The clocks change by an hour, at midnight, by half an hour, by two hours, and by a whole day.
table Change        | zone_name: Str        | near: Str {
  london_forward    | "Europe/London"       | "2027-03-28T01:00"
  london_back       | "Europe/London"       | "2027-10-31T01:00"
  santiago_back     | "America/Santiago"    | "2027-04-04T03:00"
  santiago_forward  | "America/Santiago"    | "2027-09-05T04:00"
  lord_howe_back    | "Australia/Lord_Howe" | "2027-04-03T15:00"
  troll_forward     | "Antarctica/Troll"    | "2027-03-28T01:00"
  apia_skips_friday | "Pacific/Apia"        | "2011-12-30T10:00"
  none_in_kathmandu | "Asia/Kathmandu"      | "2027-03-01T00:00"
  last_new_year     | "Pacific/Kiritimati"  | "9999-01-01T00:00"
}

type QuarterHour = Int where 0 <= it <= 96
type Drawn = List<(Weekday, QuarterHour, QuarterHour)> where it.size <= 12

test "a moment is worked just if the clocks then show a time in a shift" (
  change: Change,
  drawn: Drawn,
) {
  shifts = drawn.filter(((_, a, b)) => a != b).map(((day, a, b)) => Shift {
    day,
    from: ClockTime { minutes: 15 * min(a, b) },
    to: ClockTime { minutes: 15 * max(a, b) },
  })

  clocks = tzdata.load(change.zone_name) else panic("that's a zone")
  worked = worked_around(change.zone_name, at(change.near), shifts)
  for quarter in -143..144 {
    for moment in [at(change.near) + 15m * quarter - 1us, at(change.near) + 15m * quarter] {
      (day, clock) = (clocks.format("%a", moment).lower_ascii(), clocks.format("%H:%M", moment))
      expect worked.any(period => period.starts_at <= moment < period.ends_at)
        == shifts.any(shift => shift.day.name == day and "{shift.from}" <= clock < "{shift.to}")
    }
  }
}
