// Times of day as text. A time is a count of ticks from the first midnight, so hours may pass 24.
import ./ticks

const tenths_per_tick = 10 / ticks.per_second

// HH:MM:SS, rounded down to a second.
pub fn clock(tick_count: Int) -> Text {
  hours = tick_count / ticks.per_hour
  minutes = tick_count / ticks.per_minute % 60
  "{hours.zero_pad(2)}:{minutes.zero_pad(2)}:{(tick_count / ticks.per_second % 60).zero_pad(2)}"
}

// The same, with its tenths.
pub fn exact(tick_count: Int) -> Text {
  "{clock(tick_count)}.{tick_count % ticks.per_second * tenths_per_tick}"
}
