// The times that a user can give.
import time

// A time after the year 9999 couldn't be printed.
pub fn is_too_distant(moment: Moment) -> Bool { moment.ms() > time.max_millis }

// Reads a date, which stands for the start of that day in UTC, an RFC 3339 time, or a length of
// time from now, such as +6h.
pub fn parse(text: Str, now: Moment) -> Moment? {
  if text.strip_prefix("+") is some(length) {
    wait = try time.parse_duration(length)
    later = now + wait

    return if wait >= 0s and not is_too_distant(later) { later } else { none }
  }

  if time.Date.parse(text) is some(date) { date.start_of_day() } else { time.parse(text) }
}
