// A camera's timestamp as text. It has no time zone, since a camera's clock knows of none. Being
// set to the wrong zone is just part of its error.
import time { Date, TimeOfDay }
import ./yard { Instant }

// Reads 2027-03-01T10:00:00, or EXIF's 2027:03:01 10:00:00. The seconds may have a fraction.
pub fn parse(text: Str) -> Instant? {
  date = try Date.parse((try text.slice(0, 10)).replace(":", "-"))
  if text.size < 19 or text[10] is not ('T' | ' ') { return none }
  Instant.of(date.at(try TimeOfDay.parse(text.bytes[11..])).ms())
}

pub fn format(taken: Instant) -> Text { time.format_ms(Moment.from_ms(taken)).trim_suffix("Z") }
