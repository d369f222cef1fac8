// Random writes, crashes and partitions on a bad network. After every tick, an observer who can see
// all the servers checks the rules in NOTES.md, without asking the code for its own opinion.
import random
import ./cluster { Cluster, Failure }
import ./cluster_config { Config }
import ./day_file
import ./fleet { Fleet }
import ./network { Faults }
import ./plan { Bounds, Span }
import ./replica { Replica }
import ./rough_days { Spacing, draw_pause, draw_spans }
import ./ticks
import ./times
import ./wire { Entry, GroupId, Packet, ServerId, Term }

type World {
  cluster: Cluster,
  fleet: Fleet,
  failures: List<List<Failure>>,  // Those that each server has now.
  silent_since: List<Size>,  // When each last failed, or had an old packet sent again.
  awake: Set<(ServerId, GroupId)> = Set(),  // As of the last tick.
  leaders: Map<(GroupId, Term), ServerId> = Map(),
  histories: List<List<Entry>>,  // For each group, every entry that anyone has ever committed.
}

fn World.new(config: Config, faults: Faults, seed: Int) -> World {
  World {
    cluster: Cluster.new(config, faults, random.new(seed)),
    fleet: Fleet.new(config),
    failures: List.filled(config.servers, List<Failure>()),
    silent_since: List.filled(config.servers, Size(0)),
    histories: List.filled(config.groups, List<Entry>()),
  }
}

fn World.break_server(edit self, id: ServerId, failure: Failure) {
  @mend_server(id)
  @begin(failure, id)
}

fn World.mend_server(edit self, id: ServerId) {
  while @failures[id].last() is some(failure) { @end(failure, id) }
}

fn World.begin(edit self, failure: Failure, id: ServerId) {
  @cluster.begin(failure, id)
  @failures[id].push(failure)
  @silent_since[id] = @cluster.now
}

fn World.end(edit self, failure: Failure, id: ServerId) {
  @cluster.end(failure, id)
  @failures[id].retain(other => other != failure)
  if failure is :crash { @awake.retain(pair => pair.0 != id) }
}

fn World.run(edit self, tick_count: Int) {
  for _ in 0..tick_count {
    @fleet.tick(edit @cluster)
    @cluster.tick()
    @check_pace()
    for server in @cluster.servers {
      for group, replica in server.replicas {
        node = replica.node
        if node.role is :leader {
          expect @leaders.get_or_insert((group, node.term), server.id) == server.id
        }

        committed = node.log.entries[..node.log.committed]
        if committed.size > @histories[group].size { @check_majority(group, committed) }
        check_history(edit @histories[group], committed)
        if replica.mode is :asleep { @check_sleeper(replica) }
      }
    }
  }

  // Recovery could hide a commit that only a minority held for a while.
  for group, history in @histories { @check_majority(group, history) }
  expect @fleet.find_damaged_log(@cluster) is none
}

fn World.check_majority(self, group: GroupId, committed: [Entry]) {
  members = @cluster.config.members(group)
  holders = members.count(id => {
    @cluster.replica(id, group).node.log.entries.first_items(committed.size) == committed
  })

  expect holders > members.size - holders
}

fn check_history(edit history: List<Entry>, committed: [Entry]) {
  if committed.size > history.size { history.extend(committed[history.size..]) }
  expect committed == history[..committed.size]
}

fn World.check_pace(edit self) {
  var awake = Set<(ServerId, GroupId)>()
  for server in @cluster.servers {
    var woken = 0
    for group, replica in server.replicas {
      if replica.mode is not :awake { continue }
      awake.add((server.id, group))
      if not @awake.has((server.id, group)) { woken += 1 }
    }

    expect woken <= @cluster.config.wake_limit
  }

  @awake = awake
}

// By this long after a crash, the last of the server's packets has arrived, and been followed by
// enough silence to raise suspicion.
const noticed = 20 * ticks.per_second

fn World.check_sleeper(self, sleeper: Replica) {
  node = sleeper.node
  expect node.log.committed == node.log.entries.size

  // It sleeps in the term of the leader that told it to, and every member has all its entries.
  leader = node.leader else panic("a sleeper has a leader")
  expect @leaders.get((node.group, node.term)) == leader and node.log.last_term() == node.term
  for member in @cluster.config.members(node.group) {
    entries = @cluster.replica(member, node.group).node.log.entries
    expect entries.first_items(node.log.entries.size) == node.log.entries[..]
  }

  is_long_gone = not @failures[leader].is_empty() and @cluster.now > @silent_since[leader] + noticed
  if is_long_gone and leader != node.id and @cluster.is_up[node.id] {
    expect @cluster.servers[node.id].queue.has(node.group)
  }
}

// Once the faults stop, everything commits, and all goes quiet under one leader for each group.
fn World.expect_recovery(edit self) {
  config = @cluster.config
  for id in 0..config.servers { @mend_server(id) }
  @cluster.network.faults = Faults {}
  @run(3 * ticks.per_minute)
  expect @fleet.unconfirmed() == 0 and @fleet.find_damaged_log(@cluster) is none
  for group in 0..config.groups {
    replicas = config.members(group).map(id => @cluster.replica(id, group))
    expect replicas.count(replica => replica.node.role is :leader) == 1
    expect replicas.all(replica => replica.mode is :asleep)
    expect replicas.all(replica => replica.node.log.entries == @histories[group])
  }

  sent = @cluster.tally.total_sent()
  @run(ticks.per_minute)
  expect @cluster.tally.total_sent() - sent == 60 * config.servers * (config.servers - 1)
}

table Weather | faults: Faults {
  clear       | Faults {}
  lossy       | Faults { loss: 15 }
  late        | Faults { late: 30, repeat: 30 }
  storm       | Faults { loss: 30, late: 30, repeat: 30 }
}

fn draw_config(groups: Size, edit rng: random.Rng) -> Config {
  servers = 3 + rng.below(3)
  replicas = 2 + rng.below(servers - 1)
  Config { servers, groups, replicas, wake_limit: 1 + rng.below(2), unlocks_first: rng.chance(0.5) }
}

fn World.disturb(edit self, edit rng: random.Rng) {
  id = rng.below(@cluster.config.servers)
  match rng.below(8) {
    0 => @break_server(id, :crash)
    1 => @break_server(id, :partition)
    2 => @fleet.record(rng.below(@cluster.config.groups), :position, @cluster.now)
    3 => @fleet.record(rng.below(@cluster.config.groups), :unlock, @cluster.now)
    else => @mend_server(id)
  }
}

test "the rules hold through any faults, and the cluster recovers" (seed: u32, weather: Weather) {
  set_time_limit(120s)
  var rng = random.stream(seed, 1)
  var world = World.new(draw_config(6, edit rng), weather.faults, seed)
  for _ in 0..60 {
    world.disturb(edit rng)
    world.run(draw_pause(edit rng))
  }

  world.expect_recovery()
}

test "the rules hold when a crowd of unlocks skips full queues" (seed: u32, weather: Weather) {
  set_time_limit(120s)
  var rng = random.stream(seed, 1)
  config = Config { ..draw_config(16, edit rng), unlocks_first: true }
  var world = World.new(config, weather.faults, seed)
  for _ in 0..8 {
    restarted = rng.below(config.servers)
    world.break_server(restarted, :crash)
    world.run(draw_pause(edit rng))
    world.mend_server(restarted)
    for scooter in 0..config.groups {
      if rng.chance(0.5) { world.fleet.record(scooter, :unlock, world.cluster.now) }
    }

    world.run(draw_pause(edit rng))
  }

  world.expect_recovery()
}

// The packets that the network will deliver in the next tick.
fn World.arriving(self) -> List<Packet> {
  var network = copy @cluster.network
  network.tick()
}

fn World.send_again(edit self, packet: Packet) {
  @cluster.network.send(packet)
  @silent_since[packet.from] = @cluster.now  // It may put off the suspicion of its sender.
}

// The network's own delays are shorter than the idle time, so they never carry a sleep message
// past the next one. These come from any earlier sleep, term or boot.
test "the rules hold if any old packet may arrive again" (seed: u32, weather: Weather) {
  set_time_limit(120s)
  var rng = random.stream(seed, 1)
  var world = World.new(draw_config(2, edit rng), weather.faults, seed)
  var sleeps = List<Packet>(), others = List<Packet>()
  for _ in 0..40 {
    world.disturb(edit rng)
    for _ in 0..draw_pause(edit rng) {
      for packet in take world.arriving() {
        if packet.payload is :sleep(_, _) { sleeps.push(packet) } else { others.push(packet) }
      }

      if rng.chance(0.2) and rng.choice(sleeps) is some(packet) { world.send_again(packet) }
      if rng.chance(0.2) and rng.choice(others) is some(packet) { world.send_again(packet) }
      world.run(1)
    }
  }

  world.expect_recovery()
}

test "a leader fails just as it sends its sleep messages, which arrive late" (seed: u32) {
  set_time_limit(120s)
  var world = World.new(Config { servers: 3, groups: 1, wake_limit: 1 }, Faults {}, seed)
  world.run(ticks.idle)
  world.cluster.network.faults = Faults { late: 100, repeat: 100 }
  while world.cluster.tally.sent(:sleep) == 0 { world.run(1) }
  world.cluster.network.faults = Faults {}
  leader = world.cluster.servers.find_where(server => {
    server.replicas[0].mode is :asleep and server.replicas[0].node.role is :leader
  })

  world.break_server(leader else panic("the sender is asleep"), :crash)

  // No write comes to the rescue: the followers have to notice by themselves.
  world.run(ticks.per_minute)
  expect world.cluster.servers.any(server => {
    server.id != leader and server.replicas[0].node.role is :leader
  })

  world.expect_recovery()
}

fn World.check_outages(self, spans: [Span]) {
  under_way = spans.filter(span => span.start <= @cluster.now < span.end)
  for id, failures in @failures {
    expect @cluster.is_up[id] == not failures.has(:crash)
    for failure in Failure.all {
      expect failures.has(failure)
        == under_way.any(span => span.kind == :outage(failure) and span.who == id)
    }
  }
}

test "a file's day is played as written, and the rules hold" (seed: u32, weather: Weather) {
  set_time_limit(120s)
  var rng = random.stream(seed, 1)
  config = draw_config(4, edit rng)
  length = 6 * ticks.per_minute
  spacing = Spacing { touch_chance: 0.4, gap_limit: 2 * length }
  var spans = draw_spans(config, length, spacing, edit rng)
  rng.shuffle(edit spans)
  lines = spans.map(span => {
    "{span.kind.word()} {span.who} {times.exact(span.start)} {times.exact(span.end)}"
  })

  bounds = Bounds { length, scooters: config.groups, servers: config.servers }
  steps = day_file.parse(lines.join("\n"), bounds).steps()

  var world = World.new(config, weather.faults, seed)
  for now in 0..length {
    for step in steps.filter(due => due.at == now) {
      match step.action {
        :write(scooter, event) => world.fleet.record(scooter, event, now)
        :begin(failure, server) => world.begin(failure, server)
        :end(failure, server) => world.end(failure, server)
      }
    }

    world.check_outages(spans)
    world.run(1)
  }

  world.expect_recovery()
  unlocks = world.fleet.unlocks(world.cluster.now)
  rides = spans.filter(span => span.kind is :ride and span.start < length)
  expect unlocks.map(unlock => (unlock.scooter, unlock.start)).sorted()
    == rides.map(ride => (ride.who, ride.start)).sorted()
}
