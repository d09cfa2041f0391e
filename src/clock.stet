// Times of day, as the professor types and reads them.
import time
import unicode
import zone { LocalTime, Zone }

// The time in the room. It moves a whole minute at a time, so that estimates don't flicker.
pub type WallClock { zone: Frozen<Zone>, pub readonly now: Moment }

pub fn WallClock.new(take zone: Zone, now: Moment) -> WallClock {
  WallClock { zone: Frozen.of(zone), now: whole_minute(now) }
}

pub fn WallClock.set(edit self, now: Moment) { @now = whole_minute(now) }

fn whole_minute(moment: Moment) -> Moment { Moment.from_ms(moment.ms().floor_div(60_000) * 60_000) }

// Writes a time such as "3:05pm".
pub fn WallClock.format(self, moment: Moment) -> Text {
  time.TimeOfDay { hour, minute, .. } = @zone.to_local(moment).time
  "{(hour + 11) % 12 + 1}:{minute.zero_pad(2)}{if hour < 12 { "am" } else { "pm" }}"
}

pub data NotATime { advice: Text = "Enter a time such as 3:30, 15:30 or +45, or nothing." }

// Reads a field that takes a time, and returns none if it's blank.
pub fn WallClock.read_field(self, text: Str) -> Moment? {
  typed = unicode.trim(text)
  if typed.is_empty() { return none }
  moment = @parse(typed) else fail NotATime {}
  moment
}

// Reads "3:30", "3pm", "15:30", or "+45" for minutes from now.
//
// A time means its next occurrence, unless it has only just gone by. Then the student is overdue,
// and isn't planning to stay all night.
pub fn WallClock.parse(self, typed: Str) -> Moment? {
  text = typed.lower_ascii()
  if text.strip_prefix("+") is some(digits) {
    return @now + 1m * Int(try u16.of(try digits.parse_digits(10)))
  }

  readings = try readings_of(text)
  earliest = @now - if readings.size == 1 { 6h } else { 3h }
  today = @zone.to_local(@now).date
  var moments = List<Moment>()
  for days in -1..=1 {
    date = try today.plus_days(days)
    for reading in readings {
      match @zone.to_moment(LocalTime { date, time: reading }) {
        :unique(moment) | :skipped(_, moment) => moments.push(moment)
        :ambiguous(first, second) => moments.extend([first, second])
      }
    }
  }

  upcoming = moments.filter(moment => moment >= earliest)
  upcoming.min_by(moment => moment.ms())
}

// Returns the times of day that the text could mean: two for "3:30", and one for "15:30".
fn readings_of(text: Str) -> List<time.TimeOfDay>? {
  is_am = text.ends_with("am")
  is_pm = text.ends_with("pm")
  (hours, minutes) = text.trim_suffix(if is_am { "am" } else { "pm" }).trim().cut(':')
  if minutes is some(digits) and digits.size != 2 { return none }
  hour = Int(try u8.of(try hours.parse_digits(10)))
  minute = Int(try u8.of(try (minutes else "00").parse_digits(10)))

  if not 1 <= hour <= 12 {
    if is_am or is_pm { return none }
    return [try time.TimeOfDay.of(hour, minute, 0)]
  }

  morning = try time.TimeOfDay.of(hour % 12, minute, 0)
  if is_am { [morning] } else if is_pm { [morning.plus(12h)] } else { [morning, morning.plus(12h)] }
}

// Writes a length of time such as "45m" or "1h05".
pub fn format_span(span: Duration) -> Text {
  minutes = span.ms() / 60_000
  if minutes < 60 { "{minutes}m" } else { "{minutes / 60}h{(minutes % 60).zero_pad(2)}" }
}
