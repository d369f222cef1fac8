// A day as text, with a line such as `ride 17 08:00:00 08:12:30.4` for each ride or outage.
import ./plan { Bounds, Kind, Plan, Span }
import ./times

pub table Problem | message: LogLine {
  lone_cr         | "a carriage return (CR) must have a line feed (LF) right after it"
  wrong_shape     | "expected a kind, a number, a start and an end"
  unknown_kind    | "the kind must be ride, crash or partition"
  no_such_scooter | "the scooter must be a number below --scooters, in digits only"
  no_such_server  | "the server must be a number below --servers, in digits only"
  bad_start       | "the start must be a time as HH:MM:SS, with an optional .0, .2, .4, .6 or .8"
  bad_end         | "the end must be a time as HH:MM:SS, with an optional .0, .2, .4, .6 or .8"
  ends_too_soon   | "the end must be later than the start"
}

// Lines are counted from 1.
pub type Refusal = bad_line(Size, Problem) | overlap(Size, Size)

pub Refusal is Shown {
  fn text(self) -> LogLine {
    match self {
      :bad_line(line, problem) => "line {line}: {problem.message}"
      :overlap(first, second) => "line {second} overlaps line {first}"
    }
  }
}

const blanks = ascii_set(" \t")

spec fn is_allowed(span: Span, bounds: Bounds) -> Bool {
  span.start < span.end
    and span.who < if span.kind is :ride { bounds.scooters } else { bounds.servers }
}

pub fn parse(contents: [u8], bounds: Bounds) -> Plan {
  // No accepted file names a scooter or server that isn't there, or ends anything before it starts.
  claim if succeeds {
    every span in result.spans { is_allowed(span, bounds) }
  }

  var spans = List<Span>(), line_numbers = List<Size>()
  text = contents.replace("\r\n", "\n")
  for index, line in text.split('\n').list() {
    // This comes before the comment is dropped, or that could take other lines with it.
    if line.has('\r') { fail Refusal.bad_line(index + 1, :lone_cr) }

    words = line.cut('#').0.split_in(blanks).filter(word => not word.is_empty())
    if words.is_empty() { continue }
    span = parse_span(words, bounds) catch problem { fail Refusal.bad_line(index + 1, problem) }
    spans.push(span)
    line_numbers.push(index + 1)
  }

  if find_overlap(spans) is some((first, second)) {
    fail Refusal.overlap(line_numbers[first], line_numbers[second])
  }

  Plan.new(bounds.length, spans)
}

fn parse_span(words: [[u8]], bounds: Bounds) -> Span {
  claim if succeeds { is_allowed(result, bounds) }

  [kind_word, who_word, start_word, end_word] = words else fail Problem.wrong_shape
  kind = Kind.from_word(kind_word.utf8_lossy()) else fail Problem.unknown_kind
  who = if kind is :ride {
    who_word.parse_digits_max(10, bounds.scooters - 1) else fail Problem.no_such_scooter
  } else {
    who_word.parse_digits_max(10, bounds.servers - 1) else fail Problem.no_such_server
  }

  start = times.parse(start_word) else fail Problem.bad_start
  end = times.parse(end_word) else fail Problem.bad_end
  if end <= start { fail Problem.ends_too_soon }
  Span { kind, who, start, end }
}

// This decides which overlap a refusal names. It isn't the order in which a day is listed.
table search_rank(kind: Kind) -> Int {
  :ride               => 0
  :outage(:crash)     => 1
  :outage(:partition) => 2
}

// Returns the positions of two spans that overlap, if any do. Of several pairs, it's the first by
// kind, then number, then start.
fn find_overlap(spans: [Span]) -> (Size, Size)? {
  proved require every span in spans { span.start < span.end }
  claim if result is none {
    every at, span in spans {
      every other in 0..at { not spans[other].overlaps(span) }
    }
  }

  claim if result is some((first, second)) {
    first != second and spans[first].overlaps(spans[second])
  }

  // In this order, if any two overlap then two neighbors do.
  var order = List.filled_by(spans.size, at => Size(at))
  order.sort_by(at => (search_rank(spans[at].kind), spans[at].who, spans[at].start))
  for rank in 1..order.size {
    invariant every high in 0..min(rank, order.size) {
      every low in 0..high { not spans[order[low]].overlaps(spans[order[high]]) }
    }

    (earlier, later) = (order[rank - 1], order[rank])
    if spans[earlier].overlaps(spans[later]) { return (earlier, later) }
  }

  none
}

pub fn print(plan: Plan) -> Text {
  var text = ""
  for span in plan.spans {
    text.add("{span.kind.word()} {span.who} {times.exact(span.start)} {times.exact(span.end)}\n")
  }

  text
}
