import ./plan { Span }
import ./rough_days { Spacing, draw_spans }
import ./wire { ServerId }

const config = Config { servers: 3, groups: 4, wake_limit: 2 }

// One ride of 5 minutes, with a crash in the middle of it, and then an hour with nothing to do.
const quiet_plan = Plan.new(70 * ticks.per_minute, [
  Span { kind: :ride, who: 1, start: 2 * ticks.per_minute, end: 7 * ticks.per_minute },
  Span { kind: :outage(:crash), who: 0, start: 3 * ticks.per_minute, end: 4 * ticks.per_minute },
])

test "a plan's writes all commit, and its idle time costs only liveness signals" {
  outcome = play(quiet_plan, config, Faults {}, random.new(1))
  expect outcome.latencies.size == 21 and outcome.unconfirmed == 0 and outcome.damaged_log is none
  expect outcome.tally.woken(:own_restart) == 4 and outcome.tally.woken(:write) == 1
  expect outcome.hours.size == 2 and outcome.hours[0].tick_count == 18_000
  expect outcome.hours[1]
    == Hour { tick_count: 3000, active_group_ticks: 0, wake_ups: 0, messages: 600 * 6 }
  expect outcome.hours.sum(hour => hour.messages) == outcome.tally.total_sent()
}

test "without sleep, the same writes commit, and every group keeps up its heartbeats" {
  outcome = play(quiet_plan, Config { ..config, may_sleep: false }, Faults {}, random.new(1))
  expect outcome.latencies.size == 21 and outcome.tally.sent(:sleep) == 0

  // Each second has 2 heartbeats and their 2 answers for each group, and nothing else.
  expect outcome.hours[1]
    == Hour { tick_count: 3000, active_group_ticks: 3000 * 4, messages: 600 * 4 * 4 }
}

test "on any network, only sleep is charged for liveness signals" (seed: u32, faults: Faults) {
  var rng = random.new(seed)
  servers = 3 + rng.below(6)
  seconds = 1 + rng.below(90)
  drawn = Config { ..config, servers, may_sleep: each(true, false) }
  plan = Plan.new(seconds * ticks.per_second, [])
  signals = play(plan, drawn, faults, rng).tally.sent(:liveness)

  // With sleep, every pair of servers keeps them up, even if the two share no group.
  expect signals == if drawn.may_sleep { seconds * servers * (servers - 1) } else { 0 }
}

fn draw_plan(drawn: Config, length: Size, edit rng: random.Rng) -> Plan {
  spacing = Spacing { touch_chance: 0.3, gap_limit: length }
  Plan.new(length, draw_spans(drawn, length, spacing, edit rng))
}

// Plays the same day as `play`, but measures nothing, and shows the cluster at the end of each
// tick.
fn watch(plan: Plan, drawn: Config, faults: Faults, seed: Int, look: fn(Cluster)) {
  var cluster = Cluster.new(drawn, faults, random.new(seed)), fleet = Fleet.new(drawn)
  steps = plan.steps()
  for now in 0..plan.length {
    for step in steps.filter(due => due.at == now) {
      match step.action {
        :write(scooter, event) => fleet.record(scooter, event, now)
        :begin(failure, id) => cluster.begin(failure, id)
        :end(failure, id) => cluster.end(failure, id)
      }
    }

    fleet.tick(edit cluster)
    cluster.tick()
    look(cluster)
  }
}

const some_faults = Faults { loss: 5, late: 5, repeat: 5 }

test "each hour's awake share is the average over all of its ticks" (seed: u32) {
  set_time_limit(120s)
  var rng = random.stream(seed, 1)
  whole_hours = if rng.chance(0.1) { 1 } else { 0 }
  length = whole_hours * ticks.per_hour + 1 + rng.below(10 * ticks.per_minute)
  drawn = Config { servers: 4, groups: 4, replicas: 2 + rng.below(3), wake_limit: 1 }
  plan = draw_plan(drawn, length, edit rng)

  var active_by_tick = List<Int>()
  watch(plan, drawn, some_faults, seed, cluster => {
    var active = Set<GroupId>()
    for id, server in cluster.servers {
      for group, replica in server.replicas {
        if cluster.is_up[id] and replica.mode is not :asleep { active.add(group) }
      }
    }

    active_by_tick.push(active.size)
  })

  hours = play(plan, drawn, some_faults, random.new(seed)).hours
  expect hours.map(hour => (hour.active_group_ticks, hour.tick_count))
    == active_by_tick.chunks(ticks.per_hour).map(counts => (counts.sum(), Int(counts.size)))
}

test "the longest wait is the most ticks that any replica stayed queued, however that ended" (
  seed: u32,
) {
  set_time_limit(120s)
  var rng = random.stream(seed, 1)
  length = 1 + rng.below(if rng.chance(0.5) { 10 * ticks.per_second } else { 2 * ticks.per_minute })
  drawn = Config {
    servers: 3,
    groups: 1 + rng.below(40),
    wake_limit: 1,
    unlocks_first: rng.chance(0.5),
  }

  plan = draw_plan(drawn, length, edit rng)

  var waits = Map<(ServerId, GroupId), Int>(), longest = 0
  watch(plan, drawn, some_faults, seed, cluster => {
    var still_waiting = Map<(ServerId, GroupId), Int>()
    for server in cluster.servers {
      if not cluster.is_up[server.id] { continue }
      has_just_booted = server.uptime == 1
      for group, _ in server.replicas {
        if not server.queue.has(group) { continue }
        so_far = if has_just_booted { 0 } else { waits.get((server.id, group)) else 0 }
        still_waiting[(server.id, group)] = so_far + 1
        longest = max(longest, so_far + 1)
      }
    }

    waits = still_waiting
  })

  expect play(plan, drawn, some_faults, random.new(seed)).tally.longest_queue_wait == longest
}
