// Contracts run by dates and visits by times. The firm's time zone says which date a time is on.
import settings
import time { Date }
import tzdata
import zone { Zone }
import server/config
import ./periods { Period }

pub fn zone_from_settings() -> Zone {
  name = settings.text("TIME_ZONE") else return Zone.new_utc()
  tzdata.load(name) else fail config.invalid("TIME_ZONE", "it isn't a name such as Europe/London")
}

pub fn date_of(moment: Moment) -> Date { settings.Given<Zone>.get().to_local(moment).date }

pub fn utc_offset_at(moment: Moment) -> Duration {
  Duration.from_seconds(settings.Given<Zone>.get().offset_at(moment).seconds)
}

// A part of one local date in which the clocks don't change. So throughout it, they show the time
// since `midnight`, which isn't the date's real start if they changed earlier that day.
pub data DayPart { period: Period, date: Date, midnight: Moment }

pub fn day_parts(span: Period) -> List<DayPart> {
  firm_zone = settings.Given<Zone>.get()
  var parts = List<DayPart>(), at = span.starts_at
  while at < span.ends_at {
    offset = utc_offset_at(at)
    midnight = (at + offset).round_down(24h) - offset
    var until = min(midnight + 24h, span.ends_at)
    if firm_zone.next_change(at) is some(change) { until = min(until, change) }
    parts.push(DayPart {
      period: Period { starts_at: at, ends_at: until },
      date: date_of(at),
      midnight,
    })

    at = until
  }

  parts
}

// Each moment on those dates at which the clocks show the hour or the half hour, in order.
pub fn half_hours(first: Date, last: Date) -> List<Moment> {
  // No zone is a whole day from UTC.
  around = Period { starts_at: first.start_of_day() - 24h, ends_at: last.start_of_day() + 48h }
  var moments = List<Moment>()
  for part in day_parts(around) {
    if not first <= part.date <= last { continue }
    var at = part.midnight + (part.period.starts_at - part.midnight).round_up(30m)
    while at < part.period.ends_at {
      moments.push(at)
      at += 30m
    }
  }

  moments
}
