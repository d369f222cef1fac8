// Runs the servers on the simulated network, a tick at a time, and makes them fail.
import random
import ./cluster_config { Config }
import ./network { Faults, Network }
import ./replica { Answer, Replica }
import ./server { Server }
import ./tally { Tally }
import ./wake_queue { WakeUp }
import ./wire { GroupId, Packet, ServerId, Write }

pub type Failure =
  | crash      // The server stops, and later restarts from its disk.
  | partition  // The server runs on, and scooters can reach it, but other servers can't.

pub type Cluster {
  pub readonly config: Config,
  pub readonly servers: List<Server>,
  pub readonly is_up: List<Bool>,
  pub readonly active: Set<GroupId>,  // Finding these afresh in each tick would be too slow.
  pub readonly now: Size = 0,
  pub readonly tally: Tally = Tally.new(),
  pub network: Network,
}
  claim @is_up.size == @servers.size and every id, server in @servers { server.id == id }
  claim every server in @servers { server.config == @config }

  // A group is active just when a running server has a replica of it that isn't asleep.
  claim every group: GroupId { @active.has(group) == is_active(group, @servers, @is_up) }

spec fn is_active(group: GroupId, servers: [Server], is_up: [Bool]) -> Bool {
  any id, server in servers { is_up.get(id) == true and server.is_active(group) }
}

pub fn Cluster.new(config: Config, faults: Faults, take rng: random.Rng) -> Cluster {
  claim result.config == config

  var servers = List<Server>()
  for id in 0..config.servers { servers.push(Server.new(id, config, edit rng)) }
  is_up = List.filled(config.servers, true)
  all_groups = List.filled_by(config.groups, group => GroupId(group))
  var active = Set<GroupId>()
  recheck(edit active, all_groups, config, servers, is_up)
  Cluster { config, servers, is_up, active, network: Network.new(config.servers, faults, rng) }
}

pub fn Cluster.begin(edit self, failure: Failure, id: ServerId) {
  match failure {
    :crash => {
      @count_unfinished_waits(id)
      @is_up[id] = false
      recheck(edit @active, @servers[id].replicas.keys(), @config, @servers, @is_up)
    }
    :partition => @network.cut_off(id)
  }
}

pub fn Cluster.end(edit self, failure: Failure, id: ServerId) {
  claim if failure is :crash {
    @servers[id].boot_count() == (old @servers)[id].boot_count() + 1
  }

  match failure {
    :crash => {
      @is_up[id] = true
      @servers[id].restart()
      recheck(edit @active, @servers[id].replicas.keys(), @config, @servers, @is_up)
    }
    :partition => @network.reconnect(id)
  }
}

// Returns none if the server is down.
pub fn Cluster.submit(edit self, id: ServerId, group: GroupId, write: Write) -> Answer? {
  if @is_up[id] { @servers[id].submit(group, write) } else { none }
}

pub fn Cluster.tick(edit self) {
  claim @now == old @now + 1

  // A running server has just one tick, so its limit is also one for each of the cluster's ticks.
  claim every id, server in @servers {
    if @is_up[id] { server.uptime == (old @servers)[id].uptime + 1 }
  }

  // A server that's down does nothing, and nothing is sent in its name.
  claim every id, server in @servers {
    if not @is_up[id] { identical(server, (old @servers)[id]) }
  }

  claim before Network.send(_, packet) {
    (old @is_up).get(packet.from) == true
      and packet.boot == (old @servers)[packet.from].boot_count()
  }

  // A server is only given packets that the network has just delivered for it.
  claim before Server.receive(server, packet) {
    packet.to == server.id and last Network.tick returned arrived and arrived.has(packet)
  }

  // A replica only falls asleep as it sends or gets a sleep message.
  var may_have_changed = List<GroupId>()
  for packet in @network.tick() {
    invariant every at, other in @servers {
      every group: GroupId {
        other.is_active(group) == (old @servers)[at].is_active(group) or may_have_changed.has(group)
      }
    }

    if packet.payload is :sleep(group, _) { may_have_changed.push(group) }
    if @is_up[packet.to] { @servers[packet.to].receive(packet) }
  }

  for id, edit server in @servers {
    invariant every at, other in @servers {
      other.uptime == (old @servers)[at].uptime + Int(at < id and @is_up[at])
    }

    invariant every at, other in @servers {
      every group: GroupId {
        other.is_active(group) == (old @servers)[at].is_active(group) or may_have_changed.has(group)
      }
    }

    if not @is_up[id] { continue }
    uptime = server.uptime
    spec was = server
    woken = server.tick()
    packets = server.take_packets()
    note_changes(edit may_have_changed, woken, packets)

    // The proof is much slower without this step.
    prove every group: GroupId {
      server.is_active(group) == was.is_active(group) or may_have_changed.has(group)
    }

    @tally.count_wake_ups(woken, uptime)
    for packet in take packets {
      @tally.count_packet(packet.payload)
      @network.send(packet)
    }
  }

  recheck(edit @active, may_have_changed, @config, @servers, @is_up)
  @now += 1
}

// Ends the run. A server that's down has the queue and the uptime that it crashed with.
pub fn Cluster.finish(edit self) {
  for id in 0..@servers.size { @count_unfinished_waits(id) }
}

fn Cluster.count_unfinished_waits(edit self, id: ServerId) {
  @tally.count_waits(@servers[id].queue.list(), @servers[id].uptime)
}

pub fn Cluster.replica(self, id: ServerId, group: GroupId) -> read Replica {
  @servers[id].replicas.get(group) else panic("only a group's members have a replica of it")
}

// Adds the groups that a server has just woken, or sent sleep messages for.
fn note_changes(edit groups: List<GroupId>, woken: [WakeUp], sent: [Packet]) {
  claim every group in old groups { groups.has(group) }
  claim every wake_up in woken { groups.has(wake_up.group) }
  claim every packet in sent {
    if packet.payload is :sleep(group, _) { groups.has(group) }
  }

  for wake_up in woken { groups.push(wake_up.group) }
  for packet in sent {
    if packet.payload is :sleep(group, _) { groups.push(group) }
  }
}

// Brings `active` up to date for these groups.
fn recheck(
  edit active: Set<GroupId>,
  groups: [GroupId],
  config: Config,
  servers: [Server],
  is_up: [Bool],
) {
  proved require every id, server in servers { server.id == id and server.config == config }
  claim every group: GroupId {
    active.has(group)
      == if groups.has(group) { is_active(group, servers, is_up) } else { (old active).has(group) }
  }

  for at, group in groups {
    invariant every other: GroupId {
      active.has(other)
        == if groups[..at].has(other) {
          is_active(other, servers, is_up)
        } else {
          (old active).has(other)
        }
    }

    if config.members(group).any(id => is_up[id] and servers[id].is_active(group)) {
      active.add(group)
    } else {
      active.swap_remove(group)
    }
  }
}
