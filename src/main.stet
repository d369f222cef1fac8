// The command: reads the options, plays a day with sleep and without, and prints the report.
import cli
import io
import random
import ./day
import ./network { Faults, Percent }
import ./plan { Demand, Plan }
import ./report
import ./server { Config }
import ./ticks

type Count = u32 where it >= 1, "must be at least 1"
type Length = Duration where it >= 1s, "must be at least 1s"

// Simulates a day of scooter rides and server failures, in which idle consensus groups sleep.
data Options {
  scooters: Count = 300,  // scooters, each with its own consensus group
  servers: Count = 5,     // servers that the groups share
  replicas: Count = 3,    // servers in each group
  wake_limit: Count = 8,  // most wake-ups per server in a 200 ms tick
  length: Length = 24h,   // time to simulate, from midnight
  rides: u32 = 1500,      // rides in that time
  crashes: u32 = 6,       // server crashes in that time
  partitions: u32 = 2,    // times that a server is cut off from the others
  loss: Percent = 1,      // percent of packets that are lost
  late: Percent = 1,      // percent of packets that take up to 15 s
  repeat: Percent = 1,    // percent of packets that arrive twice
  seed: u64 = 1,          // the same seed and options give the same report
  no_baseline: Bool,      // skip the slow second run, which measures the savings
} where 2 <= replicas <= servers, "--replicas must be at least 2, and at most --servers"

Options is cli.Cli

fn main() -> u8 {
  options = cli.read<Options>("idle-groups") catch e { return cli.report(e) }
  demand = Demand {
    length: options.length.seconds() * ticks.per_second,
    scooters: options.scooters,
    servers: options.servers,
    rides: options.rides,
    crashes: options.crashes,
    partitions: options.partitions,
  }

  config = Config {
    servers: options.servers,
    groups: options.scooters,
    replicas: options.replicas,
    wake_limit: options.wake_limit,
  }

  faults = Faults { loss: options.loss, late: options.late, repeat: options.repeat }

  var rng = random.new(options.seed)
  today = Plan.draw(demand, edit rng)
  outcome = day.play(today, config, faults, rng)
  baseline: day.Outcome? = if options.no_baseline {
    none
  } else {
    day.play(today, Config { ..config, may_sleep: false }, faults, rng)
  }

  io.with_stdout(add => add(report.render(today, config, outcome, baseline))) catch e {
    return io.report(3, "idle-groups: the report is incomplete: {e}")
  }

  if outcome.damaged_log is none and baseline?.damaged_log is none { 0 } else { 1 }
}
