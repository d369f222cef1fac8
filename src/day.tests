import ./plan { Outage, Span }

const config = Config { servers: 3, groups: 4, wake_limit: 2 }

// One ride of 5 minutes, with a crash in the middle of it, and then an hour with nothing to do.
const quiet_plan = Plan {
  length: 70 * ticks.per_minute,
  rides: [Span { who: 1, start: 2 * ticks.per_minute, end: 7 * ticks.per_minute }],
  outages: [
    Outage {
      failure: :crash,
      span: Span { who: 0, start: 3 * ticks.per_minute, end: 4 * ticks.per_minute },
    },
  ],
}

test "a plan's writes all commit, and its idle time costs only liveness signals" {
  outcome = play(quiet_plan, config, Faults {}, random.new(1))
  expect outcome.latencies.size == 21 and outcome.unconfirmed == 0 and outcome.damaged_log is none
  expect outcome.tally.woken(:own_restart) == 4 and outcome.tally.woken(:write) == 1
  expect outcome.hours.size == 2 and outcome.hours[0].samples == 60
  expect outcome.hours[1] == Hour { samples: 10, awake: 0, wake_ups: 0, messages: 600 * 6 }
  expect outcome.hours.sum(hour => hour.messages) == outcome.tally.total_sent()
}

test "without sleep, the same writes commit, and every group keeps up its heartbeats" {
  outcome = play(quiet_plan, Config { ..config, may_sleep: false }, Faults {}, random.new(1))
  expect outcome.latencies.size == 21 and outcome.tally.sent(:sleep) == 0

  // Each second has 2 heartbeats and their 2 answers for each group, and nothing else.
  expect outcome.hours[1] == Hour { samples: 10, awake: 40, messages: 600 * 4 * 4 }
}

test "on any network, only sleep is charged for liveness signals" (seed: u32, faults: Faults) {
  var rng = random.new(seed)
  servers = 3 + rng.below(6)
  seconds = 1 + rng.below(90)
  drawn = Config { ..config, servers, may_sleep: each(true, false) }
  plan = Plan { length: seconds * ticks.per_second, rides: [], outages: [] }
  signals = play(plan, drawn, faults, rng).tally.sent(:liveness)

  // With sleep, every pair of servers keeps them up, even if the two share no group.
  expect signals == if drawn.may_sleep { seconds * servers * (servers - 1) } else { 0 }
}
