// A day's rides and outages, and how they're drawn from a seed. A plan doesn't depend on how the
// cluster responds, so the same day can be run with sleep and without.
import random
import ./cluster { Failure }
import ./ticks
import ./wire { Event, GroupId, ServerId }

// How many ticks a day lasts, and how many scooters and servers it may name.
pub data Bounds { length: Size, scooters: Size, servers: Size }

// How much to draw.
pub data Demand { bounds: Bounds, rides: Size, crashes: Size, partitions: Size }
  where bounds.length >= 1

pub type Kind = ride | outage(Failure)

// Its word in a day's file and in the report.
pub fn Kind.word(self) -> Str {
  match self {
    :ride => "ride"
    :outage(failure) => failure.name
  }
}

pub fn Kind.from_word(word: Str) -> Kind? {
  if word == "ride" { :ride } else { :outage(try Failure.from_name(word)) }
}

// A scooter's ride or a server's outage. The end may be after the end of the run.
pub data Span { kind: Kind, who: Size, start: Size, end: Size }

pub fn Span.overlaps(self, other: Span) -> Bool {
  claim if @start < @end and other.start < other.end {
    share_a_tick = max(@start, other.start) < min(@end, other.end)
    result == (share_a_tick and (@kind, @who) == (other.kind, other.who))
  }

  @kind == other.kind and @who == other.who and @start < other.end and other.start < @end
}

pub type Action = write(GroupId, Event) | begin(Failure, ServerId) | end(Failure, ServerId)
pub data Step { at: Size, action: Action }

// The spans are in order of start, then kind, then number, as a printed day and the report show.
pub type Plan { pub readonly length: Size, pub readonly spans: List<Span> }

// Kinds are listed in the alphabetical order of their words.
table listing_rank(kind: Kind) -> Int {
  :outage(:crash)     => 0
  :outage(:partition) => 1
  :ride               => 2
}

// The relative number of rides that begin in each hour, from midnight.
const weight_by_hour = [
  2, 1, 1, 1, 1, 2, 5, 12, 18, 10, 7, 8, 11, 10, 8, 9, 13, 20, 17, 12, 9, 7, 5, 3,
]

const peak_weight = weight_by_hour.max() else panic("a day has hours")

const shortest_ride = 3 * ticks.per_minute
const longest_ride = 25 * ticks.per_minute
const between_positions = 15 * ticks.per_second
const longest_blip = 3 * ticks.per_second
const longest_outage = 10 * ticks.per_minute

// Leaves out what starts too late, and puts the rest in an order that doesn't depend on the one
// that it came in.
pub fn Plan.new(length: Size, spans: [Span]) -> Plan {
  claim result.length == length
  claim is_permutation(result.spans, spans.filter(span => span.start < length))

  var kept = spans.filter(span => span.start < length)
  kept.sort_by(span => (span.start, listing_rank(span.kind), span.who))
  Plan { length, spans: kept }
}

pub fn Plan.ride_count(self) -> Size { @spans.count(span => span.kind is :ride) }

pub fn Plan.outages(self) -> List<Span> { @spans.filter(span => span.kind is :outage(_)) }

// A ride is left out if every scooter is taken, and an outage if every server already has one.
pub fn Plan.draw(demand: Demand, edit rng: random.Rng) -> Plan {
  bounds = demand.bounds
  var ride_starts = List<Size>()
  for _ in 0..demand.rides { ride_starts.push(draw_ride_start(bounds.length, edit rng)) }
  var spans = List<Span>(), scooters = Pool.new(bounds.scooters)
  for start in ride_starts.sorted() {
    length = rng.between(shortest_ride, longest_ride)
    if scooters.book(:ride, start, length, edit rng) is some(ride) { spans.push(ride) }
  }

  var failures = List<(Size, Failure)>()
  for _ in 0..demand.crashes { failures.push((rng.below(bounds.length), :crash)) }
  for _ in 0..demand.partitions { failures.push((rng.below(bounds.length), :partition)) }
  var servers = Pool.new(bounds.servers)
  for (start, failure) in failures.sorted_by(pair => pair.0) {
    // One in three is too short to be suspected.
    longest = if rng.below(3) == 0 { longest_blip } else { longest_outage }
    length = rng.between(ticks.per_second, longest)
    if servers.book(:outage(failure), start, length, edit rng) is some(outage) {
      spans.push(outage)
    }
  }

  Plan.new(bounds.length, spans)
}

// Everything that happens before the run ends, in order.
pub fn Plan.steps(self) -> List<Step> {
  var steps = List<Step>()
  for ride in @spans {
    if ride.kind is not :ride { continue }
    steps.push(Step { at: ride.start, action: :write(ride.who, :unlock) })
    for at in ride.start + between_positions..min(ride.end, @length) by between_positions {
      steps.push(Step { at, action: :write(ride.who, :position) })
    }

    steps.push(Step { at: ride.end, action: :write(ride.who, :lock) })
  }

  for outage in @spans {
    :outage(failure) = outage.kind else continue
    steps.push(Step { at: outage.start, action: :begin(failure, outage.who) })
    steps.push(Step { at: outage.end, action: :end(failure, outage.who) })
  }

  steps.retain(step => step.at < @length)

  // The sort is stable, so a span's end stays ahead of the start of one that follows it at once.
  steps.sort_by_int(step => step.at)
  steps
}

fn draw_ride_start(length: Size, edit rng: random.Rng) -> Size {
  loop {
    start = rng.below(length)
    if rng.below(peak_weight) < weight_by_hour[start / ticks.per_hour % 24] { return start }
  }
}

// Scooters or servers, each of which can be in one span at a time.
type Pool { free_from: List<Size> }

fn Pool.new(count: Size) -> Pool { Pool { free_from: List.filled(count, Size(0)) } }

// Picks a free one at random. Bookings have to be made in order of their starts.
fn Pool.book(edit self, kind: Kind, start: Size, length: Size, edit rng: random.Rng) -> Span? {
  var free = List<Size>()
  for who, free_from in @free_from {
    if free_from <= start { free.push(who) }
  }

  who = try rng.choice(free)
  end = start + length
  @free_from[who] = end + 1
  Span { kind, who, start, end }
}
