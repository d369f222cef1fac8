test clock {
  0       => "00:00:00"
  18_309  => "01:01:01"
  450_000 => "25:00:00"
}

test percent {
  0, 7 => "0.0%"
  2, 3 => "66.7%"
}

fn tally_of(signals: Int) -> Tally {
  var tally = Tally.new()
  for _ in 0..signals { tally.count_packet(:alive) }
  tally
}

test "savings are a share of the baseline, and a loss is reported as one" {
  expect messages(tally_of(1), tally_of(4)).ends_with("Sleep saved 3 messages (75.0%).\n")
  expect messages(tally_of(6), tally_of(4)).ends_with("Sleep added 2 messages (50.0%).\n")
}

test "a failed audit names the scooter" {
  outcome = Outcome { tally: Tally.new(), hours: [], latencies: [], unconfirmed: 0, damaged_log: 7 }
  expect writes(outcome, none).contains("FAILED for scooter 7")
}
