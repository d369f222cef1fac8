// Turns the outcome of a day into text.
import unicode
import ./cluster_config { Config }
import ./day { Hour, Outcome }
import ./fleet { Unlock }
import ./plan { Plan, Span }
import ./tally { Tally, Traffic }
import ./ticks
import ./times
import ./wake_queue { Reason }

const bar_width = 25
const listed_unlocks = 5

// `baseline` is the same day with no sleep, if that was run.
pub fn render(plan: Plan, config: Config, outcome: Outcome, baseline: Outcome?) -> Text {
  var sections: List<Text> = [heading(plan, config), timeline(outcome.hours, config.groups)]
  all_outages = plan.outages()
  if not all_outages.is_empty() { sections.push(outages(all_outages)) }
  sections.push(wake_ups(outcome.tally, config))
  sections.push(messages(outcome.tally, baseline?.tally))
  sections.push(writes(outcome, baseline))
  if plan.ride_count() > 0 { sections.push(unlocks(outcome.unlocks, baseline?.unlocks)) }
  sections.join("\n")
}

fn heading(plan: Plan, config: Config) -> Text {
  scooters = config.groups.with_noun("scooter", "scooters")
  rides = plan.ride_count().with_noun("ride", "rides")
  "Simulated {times.clock(plan.length)} with {scooters} and {rides}, "
    + "on {config.servers} servers with {config.replicas} replicas of each log.\n"
}

// "Groups awake" is the share that are active, which includes those that have yet to start.
fn timeline(hours: [Hour], groups: Int) -> Text {
  var rows: List<List<Text>> = [["Hour", "Groups awake", "", "Wake-ups", "Messages"]]
  for index, hour in hours {
    total = hour.tick_count * groups
    active = hour.active_group_ticks
    bar = "#".repeat((bar_width * active).ceil_div(total)).pad_end(bar_width, '.')
    counts = [hour.wake_ups.with_commas(), hour.messages.with_commas()]
    rows.push(["{index.zero_pad(2)}:00", bar, percent(active, total), counts[0], counts[1]])
  }

  unicode.format_table(rows, [:left, :left, :right, :right, :right])
}

fn outages(all: [Span]) -> Text {
  var rows: List<List<Text>> = [["Outage", "Server", "At", "For"]]
  for span in all {
    rows.push([
      span.kind.word(),
      "{span.who}",
      times.clock(span.start),
      seconds(span.end - span.start),
    ])
  }

  unicode.format_table(rows, [:left, :right, :right, :right])
}

fn wake_ups(tally: Tally, config: Config) -> Text {
  var rows: List<List<Text>> = [["Wake-up reason", "Replicas woken"]]
  for reason in Reason.all { rows.push([reason.label, tally.woken(reason).with_commas()]) }
  rows.push(["total", tally.total_woken().with_commas()])
  unicode.format_table(rows, [:left, :right])
    + "Most by one server in one tick: {tally.most_woken_at_once} (the limit is {config.wake_limit}). "
    + "Longest wait in a queue: {seconds(tally.longest_queue_wait)}.\n"
}

fn messages(tally: Tally, baseline: Tally?) -> Text {
  var rows: List<List<Text>> = [["Messages"]]
  for kind in Traffic.all { rows.push([kind.label]) }
  rows.push(["total"])
  add_column(edit rows, "With sleep", message_counts(tally))
  awake = baseline else return figures(rows)

  add_column(edit rows, "Always awake", message_counts(awake))
  saved = awake.total_sent() - tally.total_sent()
  verb = if saved >= 0 { "saved" } else { "added" }
  whole = awake.total_sent()
  share = if whole == 0 { "" } else { " ({percent(saved.abs(), whole)})" }
  figures(rows) + "Sleep {verb} {saved.abs().with_commas()} messages{share}.\n"
}

fn message_counts(tally: Tally) -> List<Text> {
  Traffic.all.map(kind => tally.sent(kind).with_commas()) + [tally.total_sent().with_commas()]
}

fn writes(outcome: Outcome, baseline: Outcome?) -> Text {
  var rows: List<List<Text>> = [
    ["Writes"],
    ["committed"],
    ["waiting at the end"],
    ["median time"],
    ["slowest time"],
    ["audit of the logs"],
  ]
  add_column(edit rows, "With sleep", write_figures(outcome))
  if baseline is some(awake) { add_column(edit rows, "Always awake", write_figures(awake)) }
  figures(rows)
}

fn write_figures(outcome: Outcome) -> List<Text> {
  latencies = outcome.latencies
  [
    latencies.size.with_commas(),
    outcome.unconfirmed.with_commas(),
    median(latencies),
    latencies.last().map(slowest => seconds(slowest)) else "-",
    outcome.damaged_log.map(scooter => "FAILED for scooter {scooter}") else "passed",
  ]
}

fn unlocks(with_sleep: [Unlock], baseline: List<Unlock>?) -> Text {
  listed = slowest_unlocks(with_sleep)
  var rows: List<List<Text>> = [["Slowest unlocks", "Scooter"]]
  for unlock in listed { rows.push([times.exact(unlock.start), "{unlock.scooter}"]) }
  rows.push(["median unlock", ""])
  add_column(edit rows, "With sleep", unlock_figures(with_sleep, listed))
  if baseline is some(awake) {
    add_column(edit rows, "Always awake", unlock_figures(awake, listed))
  }

  unicode.format_table(rows, [:left, :right, :right, :right])
}

fn slowest_unlocks(all: [Unlock]) -> List<Unlock> {
  claim result.size == min(all.size, 5) and every shown in result { all.has(shown) }

  // No rider who's left out waited longer than one who's shown.
  claim every unlock in all {
    result.has(unlock) or every shown in result { shown.wait >= unlock.wait }
  }

  var ranked = all.sorted_by(unlock => (-unlock.wait, unlock.start, unlock.scooter))
  ranked.truncate(listed_unlocks)
  ranked
}

// What each listed ride waited in one run, and then that run's median.
fn unlock_figures(run: [Unlock], listed: [Unlock]) -> List<Text> {
  waits = listed.map(ride => {
    same = run.first_where(unlock => unlock.scooter == ride.scooter and unlock.start == ride.start)
      else panic("both runs play the same rides")
    if same.is_committed { seconds(same.wait) } else { "over {seconds(same.wait)}" }
  })

  committed = run.filter(unlock => unlock.is_committed).map(unlock => unlock.wait)
  waits + [median(committed.sorted())]
}

// If two are in the middle, this is the longer.
fn median(sorted_waits: [Int]) -> Text {
  sorted_waits.get(sorted_waits.size / 2).map(wait => seconds(wait)) else "-"
}

fn add_column(edit rows: List<List<Text>>, title: Str, cells: [Text]) {
  rows[0].push(title)
  for index, cell in cells { rows[index + 1].push(cell) }
}

fn figures(rows: [List<Text>]) -> Text { unicode.format_table(rows, [:left, :right, :right]) }

fn percent(part: Int, whole: Int) -> Text {
  proved require whole != 0

  "{(100.0 * F64(part) / F64(whole)).to_fixed(1)}%"
}

fn seconds(tick_count: Int) -> Text { "{(F64(tick_count) / F64(ticks.per_second)).to_fixed(1)} s" }
