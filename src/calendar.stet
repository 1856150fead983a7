// Contracts run by dates and visits by times. The firm's time zone says which date a time is on.
import settings
import time { Date }
import tzdata
import zone { Zone }
import server/config
import ./periods { Period }

pub fn zone_from_settings() -> Zone {
  name = settings.text("TIME_ZONE") else return Zone.new_utc()
  tzdata.load(name) else fail config.invalid("TIME_ZONE", "it isn't a name such as Europe/London")
}

pub fn date_of(moment: Moment) -> Date { settings.Given<Zone>.get().to_local(moment).date }

pub fn utc_offset_at(moment: Moment) -> Duration {
  Duration.from_seconds(settings.Given<Zone>.get().offset_at(moment).seconds)
}

// A part of one local date in which the clocks don't change. So throughout it, they show the time
// since `midnight`, which isn't the date's real start if they changed earlier that day.
pub data DayPart { period: Period, date: Date, midnight: Moment }

pub fn day_parts(span: Period) -> List<DayPart> {
  firm_zone = settings.Given<Zone>.get()
  var parts = List<DayPart>(), at = span.starts_at
  while at < span.ends_at {
    offset = utc_offset_at(at)
    midnight = (at + offset).round_down(24h) - offset
    var until = min(midnight + 24h, span.ends_at)
    if firm_zone.next_change(at) is some(change) { until = min(until, change) }
    parts.push(DayPart {
      period: Period { starts_at: at, ends_at: until },
      date: date_of(at),
      midnight,
    })

    at = until
  }

  parts
}
