// The command: reads the options, plays a day with sleep and without, and prints the report.
import cli
import io
import random
import ./cluster { Cluster }
import ./cluster_config { Config }
import ./day
import ./day_file { Refusal }
import ./log { Log }
import ./network { Faults, Percent }
import ./plan { Bounds, Demand, Plan }
import ./raft { Node }
import ./replica { Replica }
import ./report
import ./server { Server }
import ./ticks
import ./wire { Outbox }

// In the whole program, only a sleep message commits anything outside Raft's own rules.
claim never uses Node.commit_all except [Replica.receive_sleep]

// There's no way around the claims that follow a message from the network to its Raft node.
claim never uses Server.receive except [Cluster.tick]
claim never uses Replica.receive_sleep except [Server.receive]
claim never uses Replica.receive except [Server.receive]
claim never uses Node.receive except [Replica.receive, Replica.wake]

// Nor around those on what a Raft node may store or say.
claim never uses Log.merge except [Node.receive]
claim never uses Log.push except [Node.lead, Node.propose]
claim never uses Outbox.send_raft except [Node.send]

// Nor around the wake limit, which is claimed of a server's tick.
claim never uses Replica.wake except [Server.tick]
claim never uses Server.tick except [Cluster.tick]

// Nor around the claim on which servers send liveness signals.
claim never uses Outbox.send_alive except [Server.tick]

type Count = u32 where it >= 1, "must be at least 1"
type Length = Duration where it >= 1s, "must be at least 1s"

// These aren't the fields' own defaults, since --day has to know whether each option was given.
const default_rides = 1500
const default_crashes = 6
const default_partitions = 2

// Simulates a day of scooter rides and server failures, in which idle consensus groups sleep.
data Options {
  scooters: Count = 300,  // scooters, each with its own consensus group
  servers: Count = 5,     // servers that the groups share
  replicas: Count = 3,    // servers in each group
  wake_limit: Count = 8,  // most wake-ups per server in a 200 ms tick
  unlocks_first: Bool,    // wake a replica that an unlock has reached ahead of the others
  length: Length = 24h,   // time to simulate, from midnight
  rides: u32?,            // rides in that time (1500 by default)
  crashes: u32?,          // server crashes in that time (6 by default)
  partitions: u32?,       // times that a server is cut off from the others (2 by default)
  day: cli.File?,         // play this file's rides and outages instead of drawn ones
  loss: Percent = 1,      // percent of packets that are lost
  late: Percent = 1,      // percent of packets that take up to 15 s
  repeat: Percent = 1,    // percent of packets that arrive twice
  seed: u64 = 1,          // the same seed and options give the same report
  no_baseline: Bool,      // skip the slow second run, which measures the savings
  print_day: Bool,        // print the day's rides and outages, and simulate nothing
}
  where 2 <= replicas <= servers, "--replicas must be at least 2, and at most --servers",
    day is none or (rides is none and crashes is none and partitions is none),
    "--day can't be given with --rides, --crashes or --partitions"

Options is cli.Cli

spec fn Options.asks_for(self, demand: Demand) -> Bool {
  @allows(demand.bounds)
    and demand.rides == (@rides else 1500)
    and demand.crashes == (@crashes else 6)
    and demand.partitions == (@partitions else 2)
}

spec fn Options.allows(self, bounds: Bounds) -> Bool {
  bounds.length == @length.seconds() * ticks.per_second
    and (bounds.scooters, bounds.servers) == (@scooters, @servers)
}

spec fn Options.sets(self, config: Config, faults: Faults) -> Bool {
  (config.groups, config.servers, config.replicas) == (@scooters, @servers, @replicas)
    and (config.wake_limit, config.unlocks_first) == (@wake_limit, @unlocks_first)
    and (faults.loss, faults.late, faults.repeat) == (@loss, @late, @repeat)
}

spec fn has_failed_an_audit() -> Bool {
  any day.play(_, _, _, _) returned outcome { outcome.damaged_log is not none }
}

spec fn only_prints_the_day() -> Bool { last cli.read<Options> returned given and given.print_day }

fn main() -> u8 {
  // It only exits with 0 if every run passed its audit. Otherwise a whole report is followed by 1.
  claim if result == 0 {
    (day.play called or only_prints_the_day()) and not has_failed_an_audit()
  }

  claim io.with_stdout never returned _ or result == if has_failed_an_audit() { 1 } else { 0 }

  claim if only_prints_the_day() { day.play never called }

  // Each option reaches the setting that it names.
  claim before Plan.draw(asked, _) {
    last cli.read<Options> returned given and given.asks_for(asked)
  }

  claim before day.play(_, used_config, used_faults, _) {
    last cli.read<Options> returned given and given.sets(used_config, used_faults)
  }

  claim before day_file.parse(contents, bounds) {
    last cli.read<Options> returned given
      and given.allows(bounds)
      and last io.read returned whole_file
      and contents == whole_file
  }

  // Nothing is played or printed without a whole day, and both runs play just that day.
  claim before io.with_stdout(_) { read_or_draw_day returned _ }
  claim before day.play(played, _, _, _) {
    last read_or_draw_day returned chosen and played == chosen
  }

  // Their chance comes from the seed alone.
  claim before day.play(_, _, _, chance) {
    last cli.read<Options> returned given and identical(chance, random.new(given.seed))
  }

  // The report compares a run that may sleep with one that may not.
  claim before report.render(_, _, with_sleep, _) {
    any day.play(_, used, _, _) returned played { used.may_sleep and played == with_sleep }
  }

  claim before report.render(_, _, _, always_awake) {
    always_awake is none or any day.play(_, used, _, _) returned played {
      not used.may_sleep and played == always_awake
    }
  }

  options = cli.read<Options>("idle-groups") catch e { return cli.report(e) }
  today = read_or_draw_day(options) catch e {
    return match e {
      io.Error(reason) => io.report(2, "idle-groups: can't read the --day file: {reason}")
      Refusal(refusal) => io.report(2, "idle-groups: bad --day file: {refusal}")
    }
  }

  if options.print_day {
    io.with_stdout(add => add(day_file.print(today))) catch e {
      return io.report(3, "idle-groups: the printed day is incomplete: {e}")
    }

    return 0
  }

  config = Config {
    servers: options.servers,
    groups: options.scooters,
    replicas: options.replicas,
    wake_limit: options.wake_limit,
    unlocks_first: options.unlocks_first,
  }

  faults = Faults { loss: options.loss, late: options.late, repeat: options.repeat }

  // This starts afresh, so that the report depends on the day, and not on what it took to draw it.
  rng = random.new(options.seed)
  outcome = day.play(today, config, faults, rng)
  baseline: day.Outcome? = if options.no_baseline {
    none
  } else {
    day.play(today, Config { ..config, may_sleep: false }, faults, rng)
  }

  io.with_stdout(add => add(report.render(today, config, outcome, baseline))) catch e {
    return io.report(3, "idle-groups: the report is incomplete: {e}")
  }

  if outcome.damaged_log is none and baseline?.damaged_log is none { 0 } else { 1 }
}

fn read_or_draw_day(options: Options) -> Plan {
  claim if succeeds and options.day is not none {
    last day_file.parse returned parsed and result == parsed
  }

  length = options.length.seconds() * ticks.per_second
  bounds = Bounds { length, scooters: options.scooters, servers: options.servers }
  if options.day is some(file) { return day_file.parse(io.read(file.path()), bounds) }

  demand = Demand {
    bounds,
    rides: options.rides else default_rides,
    crashes: options.crashes else default_crashes,
    partitions: options.partitions else default_partitions,
  }

  var rng = random.new(options.seed)
  Plan.draw(demand, edit rng)
}
