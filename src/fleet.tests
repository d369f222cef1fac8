import random
import ./network { Faults }

const config = Config { servers: 3, groups: 6, wake_limit: 1 }

fn run(edit fleet: Fleet, edit cluster: Cluster, tick_count: Int) {
  for _ in 0..tick_count {
    fleet.tick(edit cluster)
    cluster.tick()
  }
}

fn parked(seed: Int) -> (Fleet, Cluster) {
  var fleet = Fleet.new(config), cluster = Cluster.new(config, Faults {}, random.new(seed))
  run(edit fleet, edit cluster, ticks.per_minute)
  expect cluster.count_active_groups() == 0
  (fleet, cluster)
}

test "a write wakes only its own group, and commits within two seconds" (seed: u32) {
  var (fleet, cluster) = parked(seed)
  fleet.record(4, :unlock, cluster.now)
  run(edit fleet, edit cluster, 2 * ticks.per_second + 1)
  expect fleet.unconfirmed() == 0 and fleet.latencies.size == 1
  expect cluster.count_active_groups() == 1 and cluster.census.active.has(4)
  expect cluster.tally.woken(:write) == 1 and cluster.tally.woken(:leader_message) == 2
}

test "every scooter writes at once, just as a server fails, and all commit" (seed: u32) {
  var (fleet, cluster) = parked(seed)
  cluster.begin(each(:crash, :partition), 0)
  for id in 0..6 {
    for event in Event.all { fleet.record(id, event, cluster.now) }
  }

  run(edit fleet, edit cluster, ticks.per_minute)
  expect fleet.unconfirmed() == 0 and fleet.latencies.size == 18
  expect fleet.find_damaged_log(cluster) is none
}

test "without a majority, a write waits" {
  var (fleet, cluster) = parked(1)
  for id in 0..2 { cluster.begin(:crash, id) }
  fleet.record(0, :unlock, cluster.now)
  run(edit fleet, edit cluster, ticks.per_minute)
  expect fleet.unconfirmed() == 1

  cluster.end(:crash, 0)
  run(edit fleet, edit cluster, ticks.per_minute)
  expect fleet.unconfirmed() == 0
}

test "an unlock's wait runs until it's confirmed, and includes the time behind earlier writes" {
  var (fleet, cluster) = parked(1)
  start = cluster.now
  for event in [Event.position, :lock, :unlock, :position] { fleet.record(3, event, start) }
  var wait = 0
  while fleet.unconfirmed() > 1 {
    wait = cluster.now - start
    expect fleet.unlocks(cluster.now) == [Unlock { scooter: 3, start, wait, is_committed: false }]
    run(edit fleet, edit cluster, 1)
  }

  run(edit fleet, edit cluster, ticks.per_minute)
  expect fleet.unlocks(cluster.now) == [Unlock { scooter: 3, start, wait, is_committed: true }]
  expect wait > fleet.latencies[1]
}

test "the audit notices a write that's lost, and one that the scooter never made" {
  var (fleet, cluster) = parked(1)
  before_the_write = copy cluster
  fleet.record(2, :unlock, cluster.now)
  run(edit fleet, edit cluster, ticks.patience)
  expect fleet.find_damaged_log(cluster) is none
  expect fleet.find_damaged_log(before_the_write) == 2

  fleet.scooters[2].made[0].write.event = :lock
  fleet.scooters[2].confirmed = 0
  expect fleet.find_damaged_log(cluster) == 2
}

test "the audit notices a confirmed write that only a minority holds" {
  var (fleet, cluster) = parked(1)
  id = GroupId(each(0..6))
  leader = cluster.replica(0, id).node.leader else panic("a sleeping group has a leader")
  cluster.begin(:partition, leader)
  fleet.record(id, :unlock, cluster.now)
  run(edit fleet, edit cluster, ticks.per_second)
  expect writes_in(cluster.replica(leader, id).node.log.entries).size == 1
  expect fleet.unconfirmed() == 1 and fleet.find_damaged_log(cluster) is none

  fleet.scooters[id].confirmed = 1
  expect fleet.find_damaged_log(cluster) == id
}

fn numbered(numbers: [Size]) -> List<Write> {
  numbers.map(number => Write { number, event: :position })
}

// The scooter made writes 1 to 3, and was told of 1 and 2. Each member has committed all it holds.
fn passes_audit(members: [List<Size>]) -> Bool {
  logs = members.map(numbers => {
    var log = Log.new()
    for write in numbered(numbers) { log.push(Entry { term: 1, write }) }
    log.commit(log.size())
    log
  })

  are_intact(logs, numbered([1, 2, 3]), numbered([1, 2]))
}

test passes_audit {
  [[1, 2], [1, 2, 3], []]     => true
  [[1, 2], [1], [1]]          => false  // A minority holds write 2.
  [[1, 2], [1, 2], [1], [1]]  => false  // Half isn't a majority.
  [[1, 2], [1, 2], [1, 2, 2]] => false  // Repeated.
  [[1, 2], [2, 1], [1, 2]]    => false  // Reordered.
  [[1, 3], [1, 2], [1, 2]]    => false  // Skipped.
}
