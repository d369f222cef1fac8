// Times of day as text. A time is a count of ticks from the first midnight, so hours may pass 24.
import ./ticks

const tenths_per_tick = 10 / ticks.per_second

// HH:MM:SS, rounded down to a second.
pub fn clock(tick_count: Int) -> Text {
  hours = tick_count / ticks.per_hour
  minutes = tick_count / ticks.per_minute % 60
  "{hours.zero_pad(2)}:{minutes.zero_pad(2)}:{(tick_count / ticks.per_second % 60).zero_pad(2)}"
}

// The same, with its tenths.
pub fn exact(tick_count: Int) -> Text {
  "{clock(tick_count)}.{tick_count % ticks.per_second * tenths_per_tick}"
}

// Reads either form, with two to nine digits of hours. The tenths have to fall on a tick.
pub fn parse(text: [u8]) -> Size? {
  (whole, fraction) = text.cut('.')
  [hours_text, minutes_text, seconds_text] = whole.split(':').list() else return none
  hours = try parse_field(hours_text, 2, 9)
  minutes = try parse_field(minutes_text, 2, 2)
  seconds = try parse_field(seconds_text, 2, 2)
  tenths = if fraction is some(digit) { try parse_field(digit, 1, 1) } else { 0 }
  if minutes >= 60 or seconds >= 60 or tenths % tenths_per_tick != 0 { return none }
  Size(((hours * 60 + minutes) * 60 + seconds) * ticks.per_second + tenths / tenths_per_tick)
}

fn parse_field(text: [u8], min_digits: Int, max_digits: Int) -> Int? {
  if min_digits <= text.size <= max_digits { text.parse_digits(10) } else { none }
}
