test clock {
  0       => "00:00:00"
  18_309  => "01:01:01"
  450_000 => "25:00:00"
}

test percent {
  0, 7 => "0.0%"
  2, 3 => "66.7%"
}

fn tally_of(signals: Int) -> Tally {
  var tally = Tally.new()
  for _ in 0..signals { tally.count_packet(:alive) }
  tally
}

test "savings are a share of the baseline, and a loss is reported as one" {
  expect messages(tally_of(1), tally_of(4)).ends_with("Sleep saved 3 messages (75.0%).\n")
  expect messages(tally_of(6), tally_of(4)).ends_with("Sleep added 2 messages (50.0%).\n")
}

test "a failed audit names the scooter" {
  outcome = Outcome { tally: Tally.new(), hours: [], latencies: [], unconfirmed: 0, damaged_log: 7 }
  expect writes(outcome, none).contains("FAILED for scooter 7")
}

// Each figure differs from its neighbors, so that one in the wrong place shows.
test "each figure comes from its own setting, hour and run" {
  config = Config { servers: 5, groups: 4, replicas: 3, wake_limit: 8 }
  hours: List<Hour> = [
    Hour { samples: 60, wake_ups: 6, messages: 70 },
    Hour { samples: 60, sleeping: 240, wake_ups: 2, messages: 30 },
  ]

  asleep = Outcome {
    tally: tally_of(1),
    hours,
    latencies: [1, 2, 3],
    unconfirmed: 4,
    damaged_log: none,
  }

  awake = Outcome { tally: tally_of(4), hours: [], latencies: [5], unconfirmed: 6, damaged_log: 2 }
  plan = Plan { length: 2 * ticks.per_hour, rides: [], outages: [] }
  lines = render(plan, config, asleep, awake).lines().map(line => line.words().list().join(" "))
  expect lines[0].ends_with("4 scooters and 0 rides, on 5 servers with 3 replicas of each log.")
  expect lines.has("00:00 ######################### 100.0% 6 70")
  expect lines.has("01:00 ......................... 0.0% 2 30")
  expect lines.any(line => line.contains("in one tick: 0 (the limit is 8)"))
  expect lines.last_items(5) == [
    "committed 3 1",
    "waiting at the end 4 6",
    "median time 0.4 s 1.0 s",
    "slowest time 0.6 s 1.0 s",
    "audit of the logs passed FAILED for scooter 2",
  ]
}
