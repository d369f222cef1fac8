// These tests run the real main on a simulated machine.
import server/scenarios { CommandResult, run_command }

const short_day: [u8] = embed "../test/golden/short_day.txt"
const small = "--scooters 6 --servers 3 --wake-limit 2"

fn with_tool(scene: fn()) { scenarios.run(main, autostart: false, scene) }

test "the report of a short day" with scenarios {
  with_tool(() => {
    result = run_command("{small} --length 20m --rides 2 --crashes 2 --partitions 1")
    expect result == CommandResult { stdout: short_day.utf8_lossy() }
  })
}

test "without the baseline, no savings are claimed" with scenarios {
  with_tool(() => {
    result = run_command("{small} --length 2m --no-baseline")
    expect result.exit_code == 0 and result.stdout.contains("With sleep")
    expect not result.stdout.contains("Always awake") and not result.stdout.contains("saved")
  })
}

test "on a dead network, the writes are reported as waiting" with scenarios {
  with_tool(() => {
    result = run_command("{small} --length 10s --rides 1 --loss 100 --no-baseline")
    expect result.exit_code == 0
    lines = result.stdout.lines().map(line => line.words().list().join(" "))
    expect lines.has("committed 0") and lines.has("waiting at the end 1")
    expect lines.has("median time -")
  })
}

table BadOptions  | arguments: Str   | complaint: Str {
  no_wake_ups     | "--wake-limit 0" | "must be at least 1"
  no_scooters     | "--scooters 0"   | "must be at least 1"
  no_time         | "--length 0s"    | "must be at least 1s"
  lone_replica    | "--replicas 1"   | "--replicas must be at least 2"
  too_few_servers | "--servers 2"    | "at most --servers"
  not_a_percent   | "--loss 101"     | "--loss"
  negative        | "--crashes -1"   | "--crashes"
}

test "bad options are refused with exit code 2" with scenarios {
  bad = each(BadOptions.all)
  with_tool(() => {
    result = run_command(bad.arguments)
    expect result.exit_code == 2 and result.stdout == "" and result.stderr.contains(bad.complaint)
  })
}
