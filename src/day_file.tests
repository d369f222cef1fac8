import random

const bounds = Bounds { length: 10, scooters: 3, servers: 2 }

test "lines are printed by start, then kind, then number, and their ends aren't cut" {
  spans = [
    Span { kind: :ride, who: 10, start: 5, end: 6 },
    Span { kind: :ride, who: 9, start: 5, end: 1_800_000 },
    Span { kind: :ride, who: 11, start: 4, end: 9 },
    Span { kind: :outage(:partition), who: 0, start: 5, end: 7 },
    Span { kind: :outage(:crash), who: 12, start: 5, end: 8 },
  ]

  expect print(Plan.new(10, spans)).lines() == [
    "ride 11 00:00:00.8 00:00:01.8",
    "crash 12 00:00:01.0 00:00:01.6",
    "partition 0 00:00:01.0 00:00:01.4",
    "ride 9 00:00:01.0 100:00:00.0",
    "ride 10 00:00:01.0 00:00:01.2",
  ]
}

test "comments, blank lines, tabs, leading zeros and CRLF are all accepted" {
  text = "# Friday\r\n \t\r\n\tride\t002  00:00:01 000:00:03.2# late\r\ncrash 1 00:00:00 00:00:01 "
  read = parse(text, bounds)
  expect read.length == 10
  expect read.spans == [
    Span { kind: :outage(:crash), who: 1, start: 0, end: 5 },
    Span { kind: :ride, who: 2, start: 5, end: 16 },
  ]
}

test "an empty file is a quiet day, and so is a comment that isn't UTF-8" {
  quiet = Plan.new(10, [])
  expect parse("", bounds) == quiet and parse(['#', 0xe9, 0], bounds) == quiet
}

table BadLine    | text: Str                                     | problem: Problem {
  too_short      | "ride 0 09:00:00"                             | :wrong_shape
  too_long       | "ride 0 09:00:00 09:00:01 x"                  | :wrong_shape
  commented_end  | "ride 0 09:00:00 #09:00:01"                   | :wrong_shape
  form_feed      | "ride\u{c}0 09:00:00 09:00:01"                | :wrong_shape
  capital        | "Ride 0 09:00:00 09:00:01"                    | :unknown_kind
  high_scooter   | "ride 3 09:00:00 09:00:01"                    | :no_such_scooter
  signed         | "ride +1 09:00:00 09:00:01"                   | :no_such_scooter
  huge           | "ride 18446744073709551616 09:00:00 09:00:01" | :no_such_scooter
  high_crash     | "crash 2 09:00:00 09:00:01"                   | :no_such_server
  high_partition | "partition 2 09:00:00 09:00:01"               | :no_such_server
  odd_tenth      | "ride 0 09:00:00.1 09:00:01"                  | :bad_start
  stray_return   | "ride 0 09:00:00 09:00:01\r\r"                | :lone_cr
  hidden_ride    | "# late\rride 0 09:00:00 09:00:01"            | :lone_cr
  no_length      | "ride 0 09:00:00 09:00:00.0"                  | :ends_too_soon
  backward       | "crash 0 09:00:01 09:00:00"                   | :ends_too_soon
}

test "the first bad line is named, even if it's after an overlap and after the run's end" {
  bad = each(BadLine.all)
  ride = "ride 0 00:00:00 00:00:01"
  expect parse("# Friday\n\n{ride}\r\n{ride}\n{bad.text}\nworse", bounds) fails :bad_line(
    5,
    problem,
  ) and problem == bad.problem
}

test "an overlap of crashes is named ahead of one of partitions" {
  partition = "partition 0 00:00:00 00:00:01\n"
  crash = "crash 1 00:00:01 00:00:02\n"
  expect parse(partition.repeat(2) + crash.repeat(2), bounds) fails :overlap(3, 4)
}

// The first word of a line.
type Word = ride | crash | partition

// These are few and close together, so that they often touch, overlap or start too late.
type Who = Int where 0 <= it < 2
type Start = Int where 0 <= it < 12
type Ticks = Int where 1 <= it <= 6
data Sample { kind: Word, who: Who, start: Start, length: Ticks }

fn Sample.line(self) -> Text {
  "{@kind.name} {@who} {times.exact(@start)} {times.exact(@start + @length)}\n"
}

fn share_a_tick(a: Sample, b: Sample) -> Bool {
  (a.kind, a.who) == (b.kind, b.who)
    and any tick in a.start..a.start + a.length { b.start <= tick < b.start + b.length }
}

test "a file is read as written, in any order, unless two lines overlap" (
  samples: List<Sample>,
  seed: u32,
) {
  var lines = samples.map(sample => sample.line())
  read = parse(lines.join(""), bounds) catch refusal {
    :overlap(first, second) = refusal else panic("each line is good by itself")
    expect first != second and share_a_tick(samples[first - 1], samples[second - 1])
    return
  }

  for at, sample in samples {
    expect not samples[..at].any(other => share_a_tick(other, sample))
  }

  kept = samples.filter(sample => sample.start < bounds.length)
  in_order = kept.sorted_by(sample => (sample.start, sample.line()))
  expect print(read) == in_order.map(sample => sample.line()).join("")

  var rng = random.new(seed)
  rng.shuffle(edit lines)
  expect parse(lines.join(""), bounds) == read
}

table LineEnd | text: Str | has_lone_cr: Bool {
  lf          | "\n"      | false
  crlf        | "\r\n"    | false
  cr          | "\r"      | true
  cr_crlf     | "\r\r\n"  | true
}

// A line as its author sees it. One with no kind is blank, apart from any comment.
data Written { kind: Word?, has_comment: Bool, end: LineEnd }

test "however lines end, every ride and outage is read, or the first lone CR is named" (
  lines: List<Written>,
) {
  whole_day = Bounds { ..bounds, length: lines.size }
  var text = "", items = ""
  for at, line in lines {
    text.add(" ")  // This keeps a blank line's LF apart from a CR that ends the line before.
    if line.kind is some(kind) {
      item = "{kind.name} 0 {times.exact(at)} {times.exact(at + 1)}"
      text.add(item)
      items.add("{item}\n")
    }

    if line.has_comment { text.add("# note") }
    text.add(line.end.text)

    if lines[..at + 1].find_where(earlier => earlier.end.has_lone_cr) is some(bad) {
      expect parse(text, whole_day) fails :bad_line(number, problem)
        and number == bad + 1
        and "{problem.message}".contains("CR")
    } else {
      expect print(parse(text, whole_day)) == items
    }
  }
}
