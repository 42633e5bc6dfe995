// Deadlines and shifts go by the date where the charity is, which the setting TIME_ZONE names.
import settings
import time { Date }
import tzdata
import zone { Zone }

pub fn zone_from_settings() -> Zone {
  settings.parsed<Zone>("TIME_ZONE", name => tzdata.load(name), "a zone such as America/Chicago")
    else Zone.new_utc()
}

pub fn today() -> Date { settings.Given<Zone>.get().to_local(Clock.now()).date }
