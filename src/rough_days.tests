// Draws rides and outages for other tests. Unlike those of `Plan.draw`, they may start at midnight,
// last one tick or follow each other at once, and a server's crashes overlap its partitions.
import random
import ./cluster_config { Config }
import ./plan { Kind, Span }
import ./ticks

// Short pauses make events collide, and long ones leave time to fall asleep.
pub fn draw_pause(edit rng: random.Rng) -> Size {
  longest = if rng.chance(0.5) { ticks.per_second } else { 2 * ticks.idle }
  rng.below(longest)
}

// A span may start just as the one before it ends. If not, the gap is shorter than `gap_limit`.
pub data Spacing { touch_chance: F64, gap_limit: Size }

// The last span of each scooter or server reaches the end of the run, and may start after it.
pub fn draw_spans(
  config: Config,
  length: Size,
  spacing: Spacing,
  edit rng: random.Rng,
) -> List<Span> {
  var spans = List<Span>()
  for kind in [Kind.ride, :outage(:crash), :outage(:partition)] {
    count = if kind is :ride { config.groups } else { config.servers }
    for who in 0..count {
      var end: Size = 0
      while end < length {
        gap = if rng.chance(spacing.touch_chance) { 0 } else { rng.below(spacing.gap_limit) }
        start = end + gap
        end = start + 1 + draw_pause(edit rng)
        spans.push(Span { kind, who, start, end })
      }
    }
  }

  spans
}
