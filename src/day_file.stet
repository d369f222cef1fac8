// A day as text, with a line such as `ride 17 08:00:00 08:12:30.4` for each ride or outage.
import ./plan { Bounds, Outage, Plan, Span }
import ./times

type Kind = ride | crash | partition
data Item { kind: Kind, span: Span }

pub table Problem | message: LogLine {
  lone_cr         | "a carriage return (CR) must have a line feed (LF) right after it"
  wrong_shape     | "expected a kind, a number, a start and an end"
  unknown_kind    | "the kind must be ride, crash or partition"
  no_such_scooter | "the scooter must be a number below --scooters, in digits only"
  no_such_server  | "the server must be a number below --servers, in digits only"
  bad_start       | "the start must be a time as HH:MM:SS, with an optional .0, .2, .4, .6 or .8"
  bad_end         | "the end must be a time as HH:MM:SS, with an optional .0, .2, .4, .6 or .8"
  ends_too_soon   | "the end must be later than the start"
}

// Lines are counted from 1.
pub type Refusal = bad_line(Size, Problem) | overlap(Size, Size)

pub Refusal is Shown {
  fn text(self) -> LogLine {
    match self {
      :bad_line(line, problem) => "line {line}: {problem.message}"
      :overlap(first, second) => "line {second} overlaps line {first}"
    }
  }
}

const blanks = ascii_set(" \t")

spec fn Item.is_within(self, bounds: Bounds) -> Bool {
  @span.start < @span.end
    and @span.who < if @kind is :ride { bounds.scooters } else { bounds.servers }
}

pub fn parse(contents: [u8], bounds: Bounds) -> Plan {
  // No accepted file names a scooter or server that isn't there, or ends anything before it starts.
  claim if succeeds {
    every ride in result.rides { ride.who < bounds.scooters and ride.start < ride.end }
  }

  claim if succeeds {
    every outage in result.outages {
      outage.span.who < bounds.servers and outage.span.start < outage.span.end
    }
  }

  var items = List<Item>(), line_numbers = List<Size>()
  text = contents.replace("\r\n", "\n")
  for index, line in text.split('\n').list() {
    invariant every item in items { item.is_within(bounds) }

    // This comes before the comment is dropped, or that could take other lines with it.
    if line.has('\r') { fail Refusal.bad_line(index + 1, :lone_cr) }

    words = line.cut('#').0.split_in(blanks).filter(word => not word.is_empty())
    if words.is_empty() { continue }
    item = parse_item(words, bounds) catch problem { fail Refusal.bad_line(index + 1, problem) }
    items.push(item)
    line_numbers.push(index + 1)
  }

  if find_overlap(items) is some((first, second)) {
    fail Refusal.overlap(line_numbers[first], line_numbers[second])
  }

  var rides = List<Span>(), outages = List<Outage>()
  for item in items {
    match item.kind {
      :ride => rides.push(item.span)
      :crash => outages.push(Outage { failure: :crash, span: item.span })
      :partition => outages.push(Outage { failure: :partition, span: item.span })
    }
  }

  Plan.new(bounds.length, rides, outages)
}

fn parse_item(words: [[u8]], bounds: Bounds) -> Item {
  claim if succeeds { result.is_within(bounds) }

  [kind_word, who_word, start_word, end_word] = words else fail Problem.wrong_shape
  kind = Kind.from_name(kind_word.utf8_lossy()) else fail Problem.unknown_kind
  who = if kind is :ride {
    who_word.parse_digits_max(10, bounds.scooters - 1) else fail Problem.no_such_scooter
  } else {
    who_word.parse_digits_max(10, bounds.servers - 1) else fail Problem.no_such_server
  }

  start = times.parse(start_word) else fail Problem.bad_start
  end = times.parse(end_word) else fail Problem.bad_end
  if end <= start { fail Problem.ends_too_soon }
  Item { kind, span: Span { who, start, end } }
}

// Returns the positions of two items that overlap, if any do.
fn find_overlap(items: [Item]) -> (Size, Size)? {
  proved require every item in items { item.span.start < item.span.end }
  claim if result is none {
    every at, item in items {
      every other in 0..at { not items[other].overlaps(item) }
    }
  }

  claim if result is some((first, second)) {
    first != second and items[first].overlaps(items[second])
  }

  // In this order, if any two overlap then two neighbors do.
  var order = List.filled_by(items.size, at => Size(at))
  order.sort_by(at => (Int(items[at].kind), items[at].span.who, items[at].span.start))
  for rank in 1..order.size {
    invariant every high in 0..min(rank, order.size) {
      every low in 0..high { not items[order[low]].overlaps(items[order[high]]) }
    }

    (earlier, later) = (order[rank - 1], order[rank])
    if items[earlier].overlaps(items[later]) { return (earlier, later) }
  }

  none
}

fn Item.overlaps(self, other: Item) -> Bool {
  claim if @span.start < @span.end and other.span.start < other.span.end {
    share_a_tick = max(@span.start, other.span.start) < min(@span.end, other.span.end)
    result == (share_a_tick and (@kind, @span.who) == (other.kind, other.span.who))
  }

  @kind == other.kind
    and @span.who == other.span.who
    and @span.start < other.span.end
    and other.span.start < @span.end
}

pub fn print(plan: Plan) -> Text {
  var items = plan.rides.map(span => Item { kind: :ride, span })
  for outage in plan.outages {
    kind: Kind = match outage.failure {
      :crash => :crash
      :partition => :partition
    }

    items.push(Item { kind, span: outage.span })
  }

  items.sort_by(item => (item.span.start, item.kind.name, item.span.who))
  var text = ""
  for item in items {
    span = item.span
    text.add("{item.kind.name} {span.who} {times.exact(span.start)} {times.exact(span.end)}\n")
  }

  text
}
