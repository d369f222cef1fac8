import ./plan { Outage }

test "lines are printed by start, then kind, then number, and their ends aren't cut" {
  rides = [
    Span { who: 10, start: 5, end: 6 },
    Span { who: 9, start: 5, end: 1_800_000 },
    Span { who: 11, start: 4, end: 9 },
  ]

  outages = [
    Outage { failure: :partition, span: Span { who: 0, start: 5, end: 7 } },
    Outage { failure: :crash, span: Span { who: 12, start: 5, end: 8 } },
  ]

  expect print(Plan.new(10, rides, outages)).lines() == [
    "ride 11 00:00:00.8 00:00:01.8",
    "crash 12 00:00:01.0 00:00:01.6",
    "partition 0 00:00:01.0 00:00:01.4",
    "ride 9 00:00:01.0 100:00:00.0",
    "ride 10 00:00:01.0 00:00:01.2",
  ]
}
