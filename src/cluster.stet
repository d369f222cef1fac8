// Runs the servers on the simulated network, a tick at a time, and makes them fail.
import random
import ./network { Faults, Network }
import ./replica { Answer, Replica }
import ./server { Config, Server }
import ./tally { Tally }
import ./wire { GroupId, ServerId, Write }

pub type Failure =
  | crash      // The server stops, and later restarts from its disk.
  | partition  // The server runs on, and scooters can reach it, but other servers can't.

pub type Cluster {
  pub readonly config: Config,
  pub readonly servers: List<Server>,
  pub readonly is_up: List<Bool>,
  pub readonly now: Size = 0,
  pub readonly tally: Tally = Tally.new(),
  pub network: Network,
}
  claim @is_up.size == @servers.size and every id, server in @servers { server.id == id }
  claim every server in @servers { server.config == @config }

pub fn Cluster.new(config: Config, faults: Faults, take rng: random.Rng) -> Cluster {
  claim result.config == config

  var servers = List<Server>()
  for id in 0..config.servers { servers.push(Server.new(id, config, edit rng)) }
  Cluster {
    config,
    servers,
    is_up: List.filled(config.servers, true),
    network: Network.new(config.servers, faults, rng),
  }
}

pub fn Cluster.begin(edit self, failure: Failure, id: ServerId) {
  match failure {
    :crash => @is_up[id] = false
    :partition => @network.cut_off(id)
  }
}

pub fn Cluster.end(edit self, failure: Failure, id: ServerId) {
  claim if failure is :crash {
    @servers[id].boot_count() == (old @servers)[id].boot_count() + 1
  }

  match failure {
    :crash => {
      @is_up[id] = true
      @servers[id].restart()
    }
    :partition => @network.reconnect(id)
  }
}

// Returns none if the server is down.
pub fn Cluster.submit(edit self, id: ServerId, group: GroupId, write: Write) -> Answer? {
  if @is_up[id] { @servers[id].submit(group, write) } else { none }
}

pub fn Cluster.tick(edit self) {
  // A running server has just one tick, so its limit is also one for each of the cluster's ticks.
  claim every id, server in @servers {
    if @is_up[id] { server.uptime == (old @servers)[id].uptime + 1 }
  }

  // A server that's down does nothing, and nothing is sent in its name.
  claim every id, server in @servers {
    if not @is_up[id] { identical(server, (old @servers)[id]) }
  }

  claim before Network.send(_, packet) {
    (old @is_up).get(packet.from) == true
      and packet.boot == (old @servers)[packet.from].boot_count()
  }

  // A server is only given packets that the network has just delivered for it.
  claim before Server.receive(server, packet) {
    packet.to == server.id and last Network.tick returned arrived and arrived.has(packet)
  }

  for packet in @network.tick() {
    if @is_up[packet.to] { @servers[packet.to].receive(packet) }
  }

  for id, edit server in @servers {
    invariant every at, other in @servers {
      other.uptime == (old @servers)[at].uptime + Int(at < id and @is_up[at])
    }

    if not @is_up[id] { continue }
    uptime = server.uptime
    @tally.count_wake_ups(server.tick(), uptime)
    for packet in take server.take_packets() {
      @tally.count_packet(packet.payload)
      @network.send(packet)
    }
  }

  @now += 1
}

pub fn Cluster.replica(self, id: ServerId, group: GroupId) -> read Replica {
  @servers[id].replicas.get(group) else panic("only a group's members have a replica of it")
}

// A group is awake if a running server has a replica of it that isn't asleep.
pub fn Cluster.is_awake(self, group: GroupId) -> Bool {
  @config.members(group).any(id => @is_up[id] and @replica(id, group).mode is not :asleep)
}

pub fn Cluster.awake_groups(self) -> Size {
  var count: Size = 0
  for group in 0..@config.groups {
    if @is_awake(group) { count += 1 }
  }

  count
}
