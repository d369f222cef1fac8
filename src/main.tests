// These tests run the real main on a simulated machine.
import server/scenarios { CommandResult, run_command, start_command, write_file }
import ./cluster { Failure }
import ./times

const golden_files = embed "../test/golden/"
const small = "--scooters 6 --servers 3 --wake-limit 2"
const no_outages = "--crashes 0 --partitions 0"
const no_faults = "--loss 0 --late 0 --repeat 0"
const slow_hurry = "--day day.txt --servers 3 --length 5m --wake-limit 1 --unlocks-first"

fn with_tool(scene: fn()) { scenarios.run(main, autostart: false, scene) }

// Expects a report or a printed day that's just like that file in test/golden.
fn expect_golden(file_name: Str, arguments: Str, day_text: Str = "") {
  (_, expected) = golden_files.first_where(((name, _)) => name == file_name)
    else panic("the report is in test/golden")
  with_tool(() => {
    write_file("day.txt", day_text)
    expect run_command(arguments) == CommandResult { stdout: expected.utf8_lossy() }
  })
}

// Expects the same complaint whether the day is to be played or printed.
fn expect_refusal(arguments: Str, day_text: Str, complaint: Str) {
  with_tool(() => {
    write_file("day.txt", day_text)
    result = run_command("--length 1m {arguments} {each("", "--print-day")}")
    expect result.exit_code == 2 and result.stdout == "" and result.stderr.contains(complaint)
  })
}

// The words of the report's row for an hour such as "01:00".
fn hour_row(report_text: Str, hour: Str) -> List<Str> {
  row = report_text.lines().first_where(line => line.starts_with("{hour} "))
    else panic("the run reaches that hour")
  row.words().list()
}

fn crash_all(servers: Size, start: Str, end: Str) -> Text {
  List.filled_by(servers, server => "crash {server} {start} {end}\n").join("")
}

// Options and exit codes

table OneFault | arguments: Str                  | faults: Faults {
  loss         | "--loss 30 --late 0 --repeat 0" | Faults { loss: 30 }
  late         | "--loss 0 --late 30 --repeat 0" | Faults { late: 30 }
  repeat       | "--loss 0 --late 0 --repeat 30" | Faults { repeat: 30 }
}

test "the report is of the day that the options describe" with scenarios {
  fault = each(OneFault.all)
  config = Config { servers: 5, groups: 6, replicas: 4, wake_limit: 2 }
  bounds = Bounds { length: 600, scooters: 6, servers: 5 }
  demand = Demand { bounds, rides: 3, crashes: 1, partitions: 0 }
  var rng = random.new(7)
  today = Plan.draw(demand, edit rng)
  outcome = day.play(today, config, fault.faults, random.new(7))
  expected = report.render(today, config, outcome, none)

  cluster_options = "--servers 5 --scooters 6 --replicas 4 --wake-limit 2"
  day_options = "--length 2m --rides 3 --crashes 1 --partitions 0 --seed 7 --no-baseline"
  with_tool(() => {
    result = run_command("{cluster_options} {day_options} {fault.arguments}")
    expect result == CommandResult { stdout: expected }
  })
}

table BadOptions  | arguments: Str         | complaint: Str {
  no_wake_ups     | "--wake-limit 0"       | "must be at least 1"
  no_scooters     | "--scooters 0"         | "must be at least 1"
  no_time         | "--length 0s"          | "must be at least 1s"
  lone_replica    | "--replicas 1"         | "--replicas must be at least 2"
  too_few_servers | "--servers 2"          | "--replicas must be at least 2, and at most --servers"
  not_a_percent   | "--loss 101"           | "--loss"
  negative        | "--crashes -1"         | "--crashes"
  flag_with_value | "--unlocks-first=true" | "doesn't take a value"
}

test "bad options are refused with exit code 2" with scenarios {
  bad = each(BadOptions.all)
  with_tool(() => {
    result = run_command(bad.arguments)
    expect result.exit_code == 2 and result.stdout == "" and result.stderr.contains(bad.complaint)
  })
}

test "--day can't be given with a count to draw, whatever its value" with scenarios {
  option = each("--rides", "--crashes", "--partitions")
  expect_refusal("--day day.txt {option} {each(0, 2, 6, 1500)}", "", "--day can't be given with")
}

test "a closed pipe ends the command quietly" with scenarios {
  with_tool(() => {
    tool = start_command("{small} --length 1s", has_piped_output: true)
    tool.close_output()
    expect tool.wait_for_exit(1s) == 141 and tool.stderr() == ""
  })
}

// Drawn days, and the messages that sleep saves

test "the report of a short day" with scenarios {
  expect_golden("short_day.txt", "{small} --length 20m --rides 2 --crashes 2 --partitions 1")
}

test "the report of a day with outages, and no late packets" with scenarios {
  arguments = "--length 2h --scooters 20 --rides 30 --loss 5 --late 0 --no-baseline"
  expect_golden("nothing_late.txt", arguments)
}

test "late heartbeats don't wake a parked scooter's group, and a ride still does" with scenarios {
  (file_name, arguments) = each(
    ("late_parked_seed_3.txt", "--length 2m --rides 0 --late 3 --seed 3"),
    ("late_parked_seed_7.txt", "--length 2m --rides 0 --late 3 --seed 7"),
    ("late_ride.txt", "--length 1h --rides 1 --late 2 --seed 7"),
  )

  one_group = "--scooters 1 --servers 3 --loss 0 --repeat 0 --no-baseline"
  expect_golden(file_name, "{arguments} {one_group} {no_outages}")
}

test "on a dead network, the writes are reported as waiting" with scenarios {
  with_tool(() => {
    result = run_command("{small} --length 10s --rides 1 --loss 100 --no-baseline")
    expect result.exit_code == 0
    lines = result.stdout.lines().map(line => line.words().list().join(" "))
    expect lines.has("committed 0") and lines.has("waiting at the end 1")
    expect lines.has("median time -")
  })
}

test "liveness signals are only charged to the run with sleep" with scenarios {
  (file_name, arguments) = each(
    ("before_any_election.txt", "--length 2s"),
    ("dead_network.txt", "--length 1m --scooters 1 --servers 3 --loss 100"),
    ("two_parked_scooters.txt", "--length 10m --scooters 2 --servers 3 {no_faults} --seed 8"),
  )

  expect_golden(file_name, "{arguments} --rides 0 {no_outages}")
}

test "without the baseline, no savings are claimed" with scenarios {
  with_tool(() => {
    result = run_command("{small} --length 2m --no-baseline")
    expect result.exit_code == 0 and result.stdout.contains("With sleep")
    expect not result.stdout.contains("Always awake") and not result.stdout.contains("saved")
  })
}

test "if every server is down for the whole run, the savings have no share" with scenarios {
  with_tool(() => {
    result = run_command("{small} --length 1s --crashes 200")
    expect result.exit_code == 0
    expect result.stdout.lines().first_where(line => line.starts_with("Sleep"))
      == "Sleep saved 0 messages."
  })
}

// Playing a file's day

test "a file's day is played in both runs" with scenarios {
  day_text = """
    # Server 2 dies just before the rush.
    ride 7 00:02:00 00:02:45
    ride 2 00:02:00 00:03:00.2
    crash 2 00:01:59.8 00:04:00
    ride 1 00:02:00 00:02:10
    ride 0 00:02:00 00:02:10
    ride 11 00:05:00 00:12:00
    ride 7 00:02:45 00:03:00
    ride 5 00:02:01 00:02:30
    ride 3 00:10:00 00:15:00

    """

  arguments = "--day day.txt --length 10m --scooters 12 --wake-limit 1"
  expect_golden("crash_before_rush.txt", arguments, day_text)
}

test "a file's outages may touch or overlap, and its ride may outlast the run" with scenarios {
  day_text = """
    crash 0 00:01:00 00:02:00
    crash 0 00:02:00 00:03:30
    partition 1 00:01:00 00:03:00
    crash 1 00:01:30 00:02:00
    ride 0 00:01:10 00:01:20
    ride 0 00:01:20 00:01:30
    ride 1 00:04:59.8 999999999:00:00

    """

  arguments = "--day day.txt --length 5m --scooters 2 --servers 3 {no_faults}"
  expect_golden("no_majority.txt", arguments, day_text)
}

test "unlocks that never commit are ranked by their wait so far" with scenarios {
  day_text = """
    ride 2 00:00:00 00:00:15
    ride 1 00:00:00 00:00:15.2
    ride 1 00:00:30.4 00:01:00
    """

  arguments = "--day day.txt --length 1m --scooters 3 --servers 3 --loss 100 --no-baseline"
  expect_golden("no_unlock_commits.txt", arguments, day_text)
}

test "a group of two commits nothing while one of its servers is down" with scenarios {
  day_text = "ride 1 00:02:00 00:03:00\ncrash 1 00:01:50 00:02:30\n"
  arguments = "--day day.txt --length 10m --scooters 4 --servers 2 --replicas 2 {no_faults}"
  expect_golden("groups_of_two.txt", arguments, day_text)
}

test "a group of five commits while two of its servers are cut off" with scenarios {
  day_text = """
    partition 0 00:02:00 00:04:00
    partition 1 00:02:00 00:04:00
    ride 0 00:02:30 00:03:00

    """

  arguments = "--day day.txt --length 10m --scooters 7 --servers 7 --replicas 5"
  expect_golden("groups_of_five.txt", "{arguments} --loss 0 --late 0 --repeat 100", day_text)
}

test "a run's hours go on past midnight" with scenarios {
  day_text = "ride 0 23:59:30 24:00:30\nride 0 25:00:10 26:00:00\n"
  arguments = "--day day.txt --length 90030s --scooters 1 --servers 3 {no_faults} --no-baseline"
  expect_golden("past_midnight.txt", arguments, day_text)
}

test "the report of a run in which every server is down" with scenarios {
  day_text = crash_all(3, "00:00:00", "00:01:00") + "ride 0 00:00:01 00:00:02\n"
  arguments = "--day day.txt --length 5s --scooters 1 --servers 3"
  expect_golden("every_server_down.txt", arguments, day_text)
}

// Printing a day

test "a seed's day can be printed" with scenarios {
  arguments = "--length 2h --scooters 20 --rides 4 --crashes 2 --partitions 1 --print-day"
  expect_golden("drawn_day.txt", arguments)
}

test "a file's day is printed in order, without what starts too late" with scenarios {
  day_text = "# Friday\r\n"
    + "\r\n"
    + "ride\t10  08:00:00 08:12:30 # late for work\r\n"
    + "  ride 9 008:00:00.0 08:00:00.2\r\n"
    + "partition 0 08:00:00 08:01:00\r\n"
    + "crash 4 08:00:00 08:00:02.4\r\n"
    + "crash 0 08:00:00 08:00:30\r\n"
    + "ride 299 24:59:59.8 100:00:00\r\n"
    + "ride 3 25:00:00 25:10:00\r\n"
    + "ride 10 07:30:00 08:00:00\r\n"

  arguments = "--day day.txt --length 25h --print-day"
  expect_golden("untidy.txt", arguments, day_text)
}

test "servers from 10 up are printed in order of their numbers" with scenarios {
  day_text = """
    ride 0 00:00:01 00:00:02
    partition 10 00:00:01 00:00:02
    partition 2 00:00:01 00:00:03
    crash 11 00:00:01 00:00:04
    crash 2 00:00:01 00:00:05
    crash 2 00:00:00.8 00:00:01

    """

  expect_golden("twelve_servers_day.txt", "--day day.txt --servers 12 --print-day", day_text)
}

test "a printed day gives the same report, however its lines are reordered" (seed: u32)
    with scenarios {
  // In so short a day, many things start in the same tick.
  options = "--length 12s --scooters 12 --servers 7 --seed {seed}"
  drawn = "{options} --rides 12 --crashes 3 --partitions 3"
  with_tool(() => {
    printed = run_command("{drawn} --print-day").stdout
    var lines = printed.lines(), rng = random.new(seed)
    rng.shuffle(edit lines)
    write_file("day.txt", lines.join("\n"))
    replayed = run_command("{options} --day day.txt")
    expect replayed.exit_code == 0 and replayed == run_command(drawn)
  })
}

// Refusing a file

test "a missing file is refused" with scenarios {
  expect_refusal("--day missing.txt", "", each("can't read the --day file", "no such file"))
}

test "a file with bad lines is refused for the first" with scenarios {
  day_text = """
    # two bad lines

    ride 5 00:00:10 00:00:20
    crash 5 09:00:00 09:01:00
    ride 1 00:00:10.1 00:00:20

    """

  expect_refusal("--day day.txt", day_text, "line 4: the server must be a number below --servers")
}

test "a file whose lines end in CR alone is refused, even behind a comment" with scenarios {
  day_text = "# our day\rride 0 00:00:10 00:01:00\rcrash 1 00:00:20 00:00:40\r"
  expect_refusal("--day day.txt", day_text, "line 1: a carriage return (CR)")
}

test "a CR in one comment makes that the first bad line, counting by LF" with scenarios {
  day_text = "# Friday\r\n"
    + "ride 2 00:00:05 00:00:50 # fine\r\n"
    + "ride 0 00:00:10 00:01:00 # first\rride 1 00:00:20 00:00:40\n"
    + "walk 3 00:00:20 00:00:40\n"

  expect_refusal("--day day.txt", day_text, "line 3: a carriage return (CR)")
}

test "a file with an overlap is refused for both of its lines" with scenarios {
  day_text = """
    ride 3 00:00:29.8 00:00:40
    ride 4 00:00:15 00:00:50
    ride 3 00:00:10 00:00:30

    """

  expect_refusal("--day day.txt", day_text, "line 1 overlaps line 3")
}

test "of several overlaps, that of the lowest scooter is named, even if it's last" with scenarios {
  day_text = """
    partition 0 00:00:01 00:00:09
    partition 0 00:00:02 00:00:03
    crash 0 00:00:04 00:00:09
    crash 0 00:00:05 00:00:06
    ride 10 00:00:10 00:00:20
    ride 10 00:00:15 00:00:25
    ride 9 05:00:30 05:00:50
    ride 9 05:00:00 05:00:40

    """

  expect_refusal("--day day.txt", day_text, "line 7 overlaps line 8")
}

// Hurrying

test "after a crash fills the queues, riders only skip them with --unlocks-first" with scenarios {
  day_text = """
    crash 2 00:05:00 00:06:00
    ride 4996 00:05:06 00:07:00
    ride 4993 00:05:07 00:07:00
    ride 4997 00:05:08 00:07:00

    """

  (file_name, arguments) = each(
    ("full_queues.txt", "--length 350s --no-baseline"),
    ("full_queues_hurried.txt", "--length 350s --no-baseline --unlocks-first"),
    ("full_queues_day.txt", "--print-day --unlocks-first"),
  )

  expect_golden(file_name, "--day day.txt --scooters 5000 {arguments}", day_text)
}

test "unlocks go first in both runs" with scenarios {
  day_text = "ride 199 00:00:01 00:00:40\nride 150 00:00:03 00:00:10\n"
  arguments = "--day day.txt --scooters 200 --length 3m --wake-limit 1 --unlocks-first"
  expect_golden("hurried_at_first_start.txt", arguments, day_text)
}

test "unlocks hurry the leaders and followers that their scooters try" with scenarios {
  day_text = """
    crash 0 00:03:00 00:10:00
    ride 299 00:03:05 00:04:00
    ride 298 00:03:07 00:04:00
    ride 297 00:03:09 00:04:00
    ride 296 00:03:11 00:04:00
    ride 295 00:03:13 00:04:00

    """

  arguments = "{slow_hurry} {no_faults} --scooters 300 --no-baseline"
  expect_golden("hurried_after_a_crash.txt", arguments, day_text)
}

test "positions and locks still wait their turn" with scenarios {
  day_text = "ride 99 00:01:30 00:02:10\ncrash 0 00:01:58 00:01:59\ncrash 1 00:01:58 00:01:59\n"
  expect_golden("positions_wait.txt", "{slow_hurry} {no_faults} --scooters 100", day_text)
}

test "a committed unlock hurries the restarted follower that missed it" with scenarios {
  day_text = "crash 1 00:01:30 00:02:30\nride 99 00:02:00 00:02:10\n"
  arguments = "{slow_hurry} {no_faults} --scooters 100 --no-baseline"
  expect_golden("hurried_by_committed_unlock.txt", arguments, day_text)
}

test "a crowd that's hurried at once wakes in the order that it unlocked" with scenarios {
  rides = List.filled_by(40, index => "ride {60 + index} 00:00:00 00:10:00\n")
  arguments = "--day day.txt --scooters 100 --wake-limit 2 --length 2m --no-baseline"
  expect_golden("hurried_crowd.txt", "{arguments} --unlocks-first", rides.join(""))
}

test "unlocks can go first on a drawn day" with scenarios {
  arguments = "--length 20m --scooters 400 --rides 40 --crashes 3 --wake-limit 4 --no-baseline"
  expect_golden("hurried_drawn_day.txt", "{arguments} --unlocks-first")
}

// The awake share and the longest wait

test "no group is awake while every server is down" with scenarios {
  with_tool(() => {
    write_file("day.txt", crash_all(5, "01:00:00", "02:00:00"))
    result = run_command("--day day.txt --scooters 20 --length 3h --no-baseline")
    expect hour_row(result.stdout, "01:00")[2] == "0.0%"
  })
}

// The run is too short for any replica to fall asleep, and some never get their turn to wake.
test "whichever servers fail, a group is awake if one of its own runs" (failures: [Failure?; 5])
    with scenarios {
  var day_text = "", awake = 0
  for server, failure in failures {
    if failure is some(kind) { day_text.add("{kind.name} {server} 00:00:00 00:01:00\n") }
  }

  for group in 0..20 {
    if any member in group..group + 3 { failures[member % 5] != :crash } { awake += 1 }
  }

  with_tool(() => {
    write_file("day.txt", day_text)
    result = run_command("--day day.txt --scooters 20 --wake-limit 1 --length 2s --no-baseline")
    expect hour_row(result.stdout, "00:00")[2] == "{100 * awake / 20}.0%"
  })
}

test "a group that's asleep as each minute ends still counts for its time awake" with scenarios {
  rides =
    List.filled_by(60, minute => "ride 0 00:{minute.zero_pad(2)}:01 00:{minute.zero_pad(2)}:16\n")
  arguments = "--day day.txt --scooters 1 --length 1h --loss 0 --late 0"
  expect_golden("regular_rides.txt", arguments, rides.join(""))
}

test "a wait that's cut short by the end of the run or by a crash still counts" with scenarios {
  var day_text = "crash 2 00:05:00 00:20:00\n"
  for server in [0, 1, 3, 4] { day_text.add("crash {server} 00:07:00 00:20:00\n") }

  // An unlock in every tick keeps the replicas that aren't hurried from waking.
  for index in 0..2 * ticks.per_minute {
    scooter = index % 200 / 2 * 5 + 3 + index % 2
    start = 5 * ticks.per_minute + index
    day_text.add("ride {scooter} {times.exact(start)} {times.exact(start + 1)}\n")
  }

  (file_name, length) = each(("queued_until_the_end.txt", "7m"), ("queued_until_a_crash.txt", "8m"))
  arguments = "--day day.txt --scooters 500 --wake-limit 1 --no-baseline --unlocks-first"
  expect_golden(file_name, "{arguments} --length {length}", day_text)
}
