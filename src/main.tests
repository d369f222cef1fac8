// These tests run the real main on a simulated machine.
import server/scenarios { CommandResult, run_command, start_command }

const golden_files = embed "../test/golden/"
const small = "--scooters 6 --servers 3 --wake-limit 2"
const no_outages = "--crashes 0 --partitions 0"

fn with_tool(scene: fn()) { scenarios.run(main, autostart: false, scene) }

fn expect_report(file_name: Str, arguments: Str) {
  (_, expected) = golden_files.first_where(((name, _)) => name == file_name)
    else panic("the report is in test/golden")
  with_tool(() => {
    expect run_command(arguments) == CommandResult { stdout: expected.utf8_lossy() }
  })
}

test "the report of a short day" with scenarios {
  expect_report("short_day.txt", "{small} --length 20m --rides 2 --crashes 2 --partitions 1")
}

test "liveness signals are only charged to the run with sleep" with scenarios {
  (file_name, arguments) = each(
    ("before_any_election.txt", "--length 2s"),
    ("dead_network.txt", "--length 1m --scooters 1 --servers 3 --loss 100"),
    (
      "two_parked_scooters.txt",
      "--length 10m --scooters 2 --servers 3 --loss 0 --late 0 --repeat 0 --seed 8",
    ),
  )

  expect_report(file_name, "{arguments} --rides 0 {no_outages}")
}

test "late heartbeats don't wake a parked scooter's group, and a ride still does" with scenarios {
  (file_name, arguments) = each(
    ("late_parked_seed_3.txt", "--length 2m --rides 0 --late 3 --seed 3"),
    ("late_parked_seed_7.txt", "--length 2m --rides 0 --late 3 --seed 7"),
    ("late_ride.txt", "--length 1h --rides 1 --late 2 --seed 7"),
  )

  one_group = "--scooters 1 --servers 3 --loss 0 --repeat 0 --no-baseline"
  expect_report(file_name, "{arguments} {one_group} {no_outages}")
}

test "the report of a day with outages, and no late packets" with scenarios {
  arguments = "--length 2h --scooters 20 --rides 30 --loss 5 --late 0 --no-baseline"
  expect_report("nothing_late.txt", arguments)
}

test "a seed's day can be printed" with scenarios {
  arguments = "--length 2h --scooters 20 --rides 4 --crashes 2 --partitions 1 --print-day"
  expect_report("drawn_day.txt", arguments)
}

test "without the baseline, no savings are claimed" with scenarios {
  with_tool(() => {
    result = run_command("{small} --length 2m --no-baseline")
    expect result.exit_code == 0 and result.stdout.contains("With sleep")
    expect not result.stdout.contains("Always awake") and not result.stdout.contains("saved")
  })
}

test "on a dead network, the writes are reported as waiting" with scenarios {
  with_tool(() => {
    result = run_command("{small} --length 10s --rides 1 --loss 100 --no-baseline")
    expect result.exit_code == 0
    lines = result.stdout.lines().map(line => line.words().list().join(" "))
    expect lines.has("committed 0") and lines.has("waiting at the end 1")
    expect lines.has("median time -")
  })
}

test "if every server is down for the whole run, the savings have no share" with scenarios {
  with_tool(() => {
    result = run_command("{small} --length 1s --crashes 200")
    expect result.exit_code == 0
    expect result.stdout.lines().first_where(line => line.starts_with("Sleep"))
      == "Sleep saved 0 messages."
  })
}

table OneFault | arguments: Str                  | faults: Faults {
  loss         | "--loss 30 --late 0 --repeat 0" | Faults { loss: 30 }
  late         | "--loss 0 --late 30 --repeat 0" | Faults { late: 30 }
  repeat       | "--loss 0 --late 0 --repeat 30" | Faults { repeat: 30 }
}

test "the report is of the day that the options describe" with scenarios {
  fault = each(OneFault.all)
  config = Config { servers: 5, groups: 6, replicas: 4, wake_limit: 2 }
  demand = Demand { length: 600, scooters: 6, servers: 5, rides: 3, crashes: 1, partitions: 0 }
  var rng = random.new(7)
  today = Plan.draw(demand, edit rng)
  outcome = day.play(today, config, fault.faults, random.new(7))
  expected = report.render(today, config, outcome, none)

  cluster_options = "--servers 5 --scooters 6 --replicas 4 --wake-limit 2"
  day_options = "--length 2m --rides 3 --crashes 1 --partitions 0 --seed 7 --no-baseline"
  with_tool(() => {
    result = run_command("{cluster_options} {day_options} {fault.arguments}")
    expect result == CommandResult { stdout: expected }
  })
}

test "a closed pipe ends the command quietly" with scenarios {
  with_tool(() => {
    tool = start_command("{small} --length 1s", has_piped_output: true)
    tool.close_output()
    expect tool.wait_for_exit(1s) == 141 and tool.stderr() == ""
  })
}

table BadOptions  | arguments: Str   | complaint: Str {
  no_wake_ups     | "--wake-limit 0" | "must be at least 1"
  no_scooters     | "--scooters 0"   | "must be at least 1"
  no_time         | "--length 0s"    | "must be at least 1s"
  lone_replica    | "--replicas 1"   | "--replicas must be at least 2"
  too_few_servers | "--servers 2"    | "at most --servers"
  not_a_percent   | "--loss 101"     | "--loss"
  negative        | "--crashes -1"   | "--crashes"
}

test "bad options are refused with exit code 2" with scenarios {
  bad = each(BadOptions.all)
  with_tool(() => {
    result = run_command(bad.arguments)
    expect result.exit_code == 2 and result.stdout == "" and result.stderr.contains(bad.complaint)
  })
}
