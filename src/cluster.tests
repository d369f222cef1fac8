import ./ticks
import ./wake_queue { Limit }
import ./wire { Packet }

fn Cluster.run(edit self, tick_count: Int) {
  for _ in 0..tick_count { @tick() }
}

fn Cluster.led_by(self, id: ServerId) -> List<GroupId> {
  @servers[id].replicas.filter((_, replica) => replica.node.role is :leader).keys()
}

fn Cluster.terms(self) -> List<Size> {
  @servers.flat_map(server => server.replicas.map((_, replica) => replica.node.term))
}

// A group is asleep if all its replicas on running servers are, and there's at least one.
fn Cluster.is_asleep(self, group: GroupId) -> Bool {
  running = @config.members(group).filter(id => @is_up[id])
  not running.is_empty() and running.all(id => @replica(id, group).mode is :asleep)
}

fn Cluster.sleeping_groups(self) -> Size {
  var count: Size = 0
  for group in 0..@config.groups {
    if @is_asleep(group) { count += 1 }
  }

  count
}

fn Cluster.counts_as_active(edit self, group: GroupId) -> Bool {
  _ = @count_active_groups()
  @census.active.has(group)
}

const groups = 30
const settle = 2 * ticks.per_minute

fn sleeping_cluster(seed: Int, wake_limit: Limit = 2) -> Cluster {
  var cluster = Cluster.new(Config { servers: 4, groups, wake_limit }, Faults {}, random.new(seed))
  cluster.run(settle)
  expect cluster.sleeping_groups() == groups
  cluster
}

test "an idle cluster goes quiet, apart from a signal each way between each pair" (seed: u32) {
  var cluster = sleeping_cluster(seed)
  expect cluster.tally.woken(:first_start) == 3 * groups and cluster.tally.most_woken_at_once == 2
  before = copy cluster.tally
  cluster.run(ticks.per_minute)
  expect cluster.tally.total_sent() - before.total_sent() == 60 * 4 * 3
  expect cluster.tally.sent(:liveness) - before.sent(:liveness) == 60 * 4 * 3
}

test "a failure wakes just the groups that the server led, and they find new leaders" (seed: u32) {
  var cluster = sleeping_cluster(seed)
  failure = each(Failure.all)
  led = cluster.led_by(0)
  cluster.begin(failure, 0)
  cluster.run(settle)
  for group in 0..groups {
    others = cluster.config.members(group).filter(id => id != 0)
    expect others.all(id => (cluster.replica(id, group).mode is :awake) == led.has(group))
    expect others.count(id => cluster.replica(id, group).node.role is :leader) == 1
  }

  if failure is :crash {
    expect cluster.tally.woken(:leader_suspected) == 2 * led.size
  }

  cluster.end(failure, 0)
  cluster.run(settle)
  expect cluster.sleeping_groups() == groups and cluster.led_by(0).is_empty()
}

test "a restart that nobody had time to suspect leaves no group without a leader" (seed: u32) {
  var cluster = sleeping_cluster(seed)
  led = cluster.led_by(0)
  cluster.begin(:crash, 0)
  cluster.end(:crash, 0)
  cluster.run(settle)
  expect cluster.tally.woken(:leader_restarted) == 2 * led.size
  expect cluster.tally.woken(:leader_suspected) == 0
  expect [0, 1, 2, 3].sum(id => cluster.led_by(ServerId(id)).size) == groups
  expect cluster.sleeping_groups() == groups
}

test "a group falls asleep without a follower that failed after it had caught up" (seed: u32) {
  config = Config { servers: 3, groups: 1, wake_limit: 1 }
  var cluster = Cluster.new(config, Faults {}, random.new(seed))
  while not [0, 1, 2].any(id => cluster.replica(ServerId(id), 0).node.is_caught_up()) {
    cluster.tick()
  }

  follower = cluster.servers.find_where(server => server.replicas[0].node.role is :follower)
    else panic("a leader has followers")
  failure = each(Failure.all)
  cluster.begin(failure, follower)
  cluster.run(settle)
  expect cluster.servers.all(server => server.id == follower or server.replicas[0].mode is :asleep)

  cluster.end(failure, follower)
  cluster.run(settle)
  expect cluster.is_asleep(0) and cluster.tally.woken(:election) == 1
}

test "a server's crash and partition each end at their own time" {
  var cluster = sleeping_cluster(1)
  (first, second) = each((Failure.crash, Failure.partition), (Failure.partition, Failure.crash))
  for failure in Failure.all { cluster.begin(failure, 0) }
  cluster.end(first, 0)
  cluster.run(settle)
  expect cluster.sleeping_groups() < groups and cluster.tally.woken(:leader_restarted) == 0

  cluster.end(second, 0)
  cluster.run(settle)
  expect cluster.sleeping_groups() == groups
}

test "a gap in the signals that's shorter than the suspicion time wakes nothing" {
  var cluster = sleeping_cluster(1)
  terms = cluster.terms()
  woken = cluster.tally.total_woken()
  cluster.begin(:partition, 0)
  cluster.run(2 * ticks.per_second)
  cluster.end(:partition, 0)
  cluster.run(settle)
  expect cluster.tally.total_woken() == woken and cluster.terms() == terms
}

test "groups go back to sleep even if the queue takes longer than the idle time" {
  set_time_limit(120s)
  config = Config { servers: 3, groups: 2 * ticks.idle, wake_limit: 1 }
  var cluster = Cluster.new(config, Faults {}, random.new(1))
  cluster.run(settle)
  cluster.begin(:crash, 0)
  cluster.end(:crash, 0)
  cluster.run(3 * settle)
  expect cluster.tally.most_woken_at_once == 1 and cluster.tally.longest_queue_wait > ticks.idle
  expect cluster.sleeping_groups() == config.groups
}

test "a group is active or asleep by its running replicas, and neither if it has none" {
  var cluster = sleeping_cluster(1)
  cluster.begin(:crash, 0)
  cluster.end(:crash, 0)
  expect not cluster.is_asleep(0) and cluster.counts_as_active(0)

  cluster.begin(:crash, 0)
  expect cluster.is_asleep(0) and not cluster.counts_as_active(0)

  for id in 1..=2 { cluster.begin(:crash, id) }
  expect not cluster.is_asleep(0) and not cluster.counts_as_active(0) and cluster.is_asleep(1)
}

test "an idle cluster sleeps through repeats of every append that it ever sent" (seed: u32) {
  config = Config { servers: 4, groups: 4, wake_limit: 2 }
  var cluster = Cluster.new(config, Faults {}, random.new(seed)), appends = List<Packet>()
  for _ in 0..settle {
    var network = copy cluster.network
    appends += network.tick().filter(packet => {
      packet.payload is :raft(_, message) and message.body is :append(_)
    })

    cluster.tick()
  }

  before = copy cluster.tally
  cluster.network.faults = Faults { late: 50, repeat: 50 }
  for packet in appends { cluster.network.send(packet) }
  cluster.network.faults = Faults {}
  cluster.run(ticks.per_minute)
  expect not appends.is_empty() and cluster.tally.total_woken() == before.total_woken()
  expect cluster.tally.total_sent() - before.total_sent() == 60 * 4 * 3
}
