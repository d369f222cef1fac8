const day = Demand {
  bounds: Bounds { length: 24 * ticks.per_hour, scooters: 300, servers: 5 },
  rides: 1000,
  crashes: 6,
  partitions: 2,
}

fn drawn(demand: Demand, seed: Int) -> Plan {
  var rng = random.new(seed)
  Plan.draw(demand, edit rng)
}

fn Plan.rides(self) -> List<Span> { @spans.filter(span => span.kind is :ride) }

fn never_overlap(spans: [Span]) -> Bool {
  every i in 0..spans.size {
    spans[..i].all(earlier => earlier.who != spans[i].who or earlier.end < spans[i].start)
  }
}

test "a day has what was asked for, with rush hours, and is the same for the same seed" {
  plan = drawn(day, 1)
  expect plan.ride_count() == 1000 and plan.outages().size == 8
  expect plan.outages().count(outage => outage.kind is :outage(:crash)) == 6
  hours = plan.rides().map(ride => ride.start / ticks.per_hour)
  expect hours.count(hour => hour == 17) > 5 * hours.count(hour => hour == 3)
  expect plan == drawn(day, 1) and plan != drawn(day, 2)
}

test "rides peak at 08:00 and 17:00, on the second day too" {
  bounds = Bounds { ..day.bounds, length: 48 * ticks.per_hour }
  plan = drawn(Demand { ..day, bounds, rides: 10_000 }, 1)
  hours = plan.rides().map(ride => ride.start / ticks.per_hour)
  counts = List.filled_by(48, hour => hours.count(start => start == hour))
  for today in counts.chunks(24) {
    expect today[..12].find_max_by(rides => rides) == 8 and today.find_max_by(rides => rides) == 17
  }
}

test "nothing is booked twice, even when demand can't be met" (seed: u32) {
  bounds = Bounds { ..day.bounds, length: ticks.per_hour, scooters: 3 }
  crowded = Demand { ..day, bounds, rides: 100, crashes: 100 }
  plan = drawn(crowded, seed)
  expect 3 <= plan.ride_count() < 100 and never_overlap(plan.rides())
  expect never_overlap(plan.outages())
}

test "a ride reports its position every 15 seconds, and steps after the end are left out" {
  plan = Plan.new(200, [
    Span { kind: :ride, who: 7, start: 10, end: 160 },
    Span { kind: :outage(:crash), who: 1, start: 50, end: 200 },
  ])

  expect plan.steps() == [
    Step { at: 10, action: :write(7, :unlock) },
    Step { at: 50, action: :begin(:crash, 1) },
    Step { at: 85, action: :write(7, :position) },
    Step { at: 160, action: :write(7, :lock) },
  ]
}

test "outages that start together go by kind and then server, and late ones are left out" {
  in_order = [
    Span { kind: :outage(:partition), who: 4, start: 8, end: 99 },
    Span { kind: :outage(:crash), who: 1, start: 9, end: 30 },
    Span { kind: :outage(:crash), who: 2, start: 9, end: 20 },
    Span { kind: :outage(:partition), who: 0, start: 9, end: 10 },
    Span { kind: :outage(:crash), who: 0, start: 10, end: 11 },
  ]

  expect Plan.new(10, in_order.reversed()).outages() == in_order[..4]
}

test "a ride that outlasts the run only costs the steps that are in it" {
  ride = Span { kind: :ride, who: 0, start: 0, end: 999_999_999 * ticks.per_hour }
  expect Plan.new(151, [ride]).steps().map(step => step.at) == [0, 75, 150]
}

test "when one ride or outage starts just as another ends, the end comes first" {
  failure = each(Failure.all)
  var spans = List<Span>()
  for kind in [Kind.ride, :outage(failure)] {
    spans.push(Span { kind, who: 1, start: 5, end: 9 })
    spans.push(Span { kind, who: 1, start: 2, end: 5 })
  }

  steps = Plan.new(10, spans).steps()
  expect steps.filter(step => step.at == 5).map(step => step.action)
    == [:write(1, :lock), :write(1, :unlock), :end(failure, 1), :begin(failure, 1)]
}
