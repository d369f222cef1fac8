test percent {
  0, 7 => "0.0%"
  2, 3 => "66.7%"
}

fn tally_of(signals: Int) -> Tally {
  var tally = Tally.new()
  for _ in 0..signals { tally.count_packet(:alive) }
  tally
}

test "savings are a share of the baseline, and a loss is reported as one" {
  expect messages(tally_of(1), tally_of(4)).ends_with("Sleep saved 3 messages (75.0%).\n")
  expect messages(tally_of(6), tally_of(4)).ends_with("Sleep added 2 messages (50.0%).\n")
}

test "a failed audit names the scooter" {
  outcome = Outcome { tally: Tally.new(), hours: [], latencies: [], unconfirmed: 0, damaged_log: 7 }
  expect writes(outcome, none).contains("FAILED for scooter 7")
}

// Each figure differs from its neighbors, so that one in the wrong place shows.
test "each figure comes from its own setting, hour and run" {
  config = Config { servers: 5, groups: 4, replicas: 3, wake_limit: 8 }
  hours: List<Hour> = [
    Hour { tick_count: 60, active_group_ticks: 240, wake_ups: 6, messages: 70 },
    Hour { tick_count: 60, wake_ups: 2, messages: 30 },
  ]

  asleep = Outcome {
    tally: tally_of(1),
    hours,
    latencies: [1, 2, 3],
    unconfirmed: 4,
    damaged_log: none,
  }

  awake = Outcome { tally: tally_of(4), hours: [], latencies: [5], unconfirmed: 6, damaged_log: 2 }
  plan = Plan.new(2 * ticks.per_hour, [])
  lines = rows_of(render(plan, config, asleep, awake))
  expect lines[0].ends_with("4 scooters and 0 rides, on 5 servers with 3 replicas of each log.")
  expect lines.has("00:00 ######################### 100.0% 6 70")
  expect lines.has("01:00 ......................... 0.0% 2 30")
  expect lines.any(line => line.contains("in one tick: 0 (the limit is 8)"))
  expect lines.last_items(5) == [
    "committed 3 1",
    "waiting at the end 4 6",
    "median time 0.4 s 1.0 s",
    "slowest time 0.6 s 1.0 s",
    "audit of the logs passed FAILED for scooter 2",
  ]
}

fn done(scooter: Size, start: Size, wait: Int) -> Unlock {
  Unlock { scooter, start, wait, is_committed: true }
}

fn waiting(scooter: Size, start: Size, wait: Int) -> Unlock {
  Unlock { scooter, start, wait, is_committed: false }
}

fn rows_of(text: Str) -> List<Text> { text.lines().map(line => line.words().list().join(" ")) }

test "a waiting unlock ranks by its wait so far, beside the same ride when always awake" {
  awake: List<Unlock> = [done(4, 2950, 42), done(1, 300, 4)]
  expect unlocks([done(1, 300, 7), waiting(4, 2950, 50)], awake).lines() == [
    "Slowest unlocks  Scooter   With sleep  Always awake",
    "00:09:50.0             4  over 10.0 s         8.4 s",
    "00:01:00.0             1        1.4 s         0.8 s",
    "median unlock                   1.4 s         8.4 s",
  ]
}

test "five unlocks are listed, with ties by start and then scooter, and the median is of all" {
  all = [
    done(0, 5, 1),
    done(3, 20, 9),
    done(1, 0, 2),
    done(2, 20, 9),
    done(7, 10, 9),
    done(0, 30, 10),
    done(5, 41, 3),
    done(6, 40, 3),
    done(8, 0, 1),
  ]

  expect rows_of(unlocks(all, none)) == [
    "Slowest unlocks Scooter With sleep",
    "00:00:06.0 0 2.0 s",
    "00:00:02.0 7 1.8 s",
    "00:00:04.0 2 1.8 s",
    "00:00:04.0 3 1.8 s",
    "00:00:08.0 6 0.6 s",
    "median unlock 0.6 s",
  ]
}

test "a run that committed no unlock has no median" {
  awake: List<Unlock> = [waiting(1, 0, 20), waiting(1, 5, 15)]
  expect rows_of(unlocks([done(1, 0, 4), done(1, 5, 6)], awake)).last_items(3)
    == ["00:00:01.0 1 1.2 s over 3.0 s", "00:00:00.0 1 0.8 s over 4.0 s", "median unlock 1.2 s -"]
}
