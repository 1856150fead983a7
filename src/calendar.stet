// Contracts run by dates and visits by times. The firm's time zone says which date a time is on.
import settings
import time { Date }
import tzdata
import zone { Zone }
import server/config

pub fn zone_from_settings() -> Zone {
  name = settings.text("TIME_ZONE") else return Zone.new_utc()
  tzdata.load(name) else fail config.invalid("TIME_ZONE", "it isn't a name such as Europe/London")
}

pub fn date_of(moment: Moment) -> Date { settings.Given<Zone>.get().to_local(moment).date }

pub fn utc_offset_at(moment: Moment) -> Duration {
  Duration.from_seconds(settings.Given<Zone>.get().offset_at(moment).seconds)
}
