// Runs the servers on the simulated network, a tick at a time, and makes them fail.
import random
import ./census { Census, is_active }
import ./cluster_config { Config }
import ./network { Faults, Network }
import ./replica { Answer, Replica }
import ./server { Server }
import ./tally { Tally }
import ./wire { GroupId, ServerId, Write }

pub type Failure =
  | crash      // The server stops, and later restarts from its disk.
  | partition  // The server runs on, and scooters can reach it, but other servers can't.

pub type Cluster {
  pub readonly config: Config,
  pub readonly servers: List<Server>,
  pub readonly is_up: List<Bool>,
  pub readonly now: Size = 0,
  pub readonly tally: Tally = Tally.new(),
  pub readonly census: Census,
  pub network: Network,
}
  claim @is_up.size == @servers.size and every id, server in @servers { server.id == id }
  claim every server in @servers { server.config == @config }

  // The census has been told of every change.
  claim every group: GroupId {
    @census.stale.has(group) or @census.active.has(group) == is_active(group, @servers, @is_up)
  }

pub fn Cluster.new(config: Config, faults: Faults, take rng: random.Rng) -> Cluster {
  claim result.config == config

  var servers = List<Server>()
  for id in 0..config.servers { servers.push(Server.new(id, config, edit rng)) }
  is_up = List.filled(config.servers, true)
  network = Network.new(config.servers, faults, rng)
  Cluster { config, servers, is_up, census: Census.new(config.groups), network }
}

pub fn Cluster.begin(edit self, failure: Failure, id: ServerId) {
  match failure {
    :crash => {
      @count_waits_on(id)
      @is_up[id] = false
      @census.note_server(@servers[id])
    }
    :partition => @network.cut_off(id)
  }
}

pub fn Cluster.end(edit self, failure: Failure, id: ServerId) {
  claim if failure is :crash {
    @servers[id].boot_count() == (old @servers)[id].boot_count() + 1
  }

  match failure {
    :crash => {
      @is_up[id] = true
      @servers[id].restart()
      @census.note_server(@servers[id])
    }
    :partition => @network.reconnect(id)
  }
}

// Returns none if the server is down.
pub fn Cluster.submit(edit self, id: ServerId, group: GroupId, write: Write) -> Answer? {
  if @is_up[id] { @servers[id].submit(group, write) } else { none }
}

pub fn Cluster.tick(edit self) {
  claim @now == old @now + 1

  // A running server has just one tick, so its limit is also one for each of the cluster's ticks.
  claim every id, server in @servers {
    if @is_up[id] { server.uptime == (old @servers)[id].uptime + 1 }
  }

  // A server that's down does nothing, and nothing is sent in its name.
  claim every id, server in @servers {
    if not @is_up[id] { identical(server, (old @servers)[id]) }
  }

  claim before Network.send(_, packet) {
    (old @is_up).get(packet.from) == true
      and packet.boot == (old @servers)[packet.from].boot_count()
  }

  // A server is only given packets that the network has just delivered for it.
  claim before Server.receive(server, packet) {
    packet.to == server.id and last Network.tick returned arrived and arrived.has(packet)
  }

  @deliver_packets()
  @tick_servers()
  @now += 1
}

fn Cluster.deliver_packets(edit self) {
  for packet in @network.tick() {
    @census.note_packet(packet)
    if @is_up[packet.to] { @servers[packet.to].receive(packet) }
  }
}

fn Cluster.tick_servers(edit self) {
  claim every id, server in @servers {
    server.uptime == (old @servers)[id].uptime + Int(@is_up[id])
  }

  for id in 0..@servers.size {
    invariant every at, server in @servers {
      server.uptime == (old @servers)[at].uptime + Int(at < id and @is_up[at])
    }

    if @is_up[id] { @tick_server(id) }
  }
}

fn Cluster.tick_server(edit self, id: ServerId) {
  uptime = @servers[id].uptime
  woken = @servers[id].tick()
  packets = @servers[id].take_packets()
  @census.note_tick(woken, packets)

  // The census has been told of all that this tick changed.
  prove every group: GroupId {
    @servers[id].is_active(group) == (old @servers)[id].is_active(group) or @census.stale.has(group)
  }

  @tally.count_wake_ups(woken, uptime)
  for packet in take packets {
    @tally.count_packet(packet.payload)
    @network.send(packet)
  }
}

pub fn Cluster.replica(self, id: ServerId, group: GroupId) -> read Replica {
  @servers[id].replicas.get(group) else panic("only a group's members have a replica of it")
}

// For the report

// This edits nothing but the census, which it brings up to date.
pub fn Cluster.count_active_groups(edit self) -> Size {
  claim result == @census.active.size
  claim every group: GroupId {
    @census.active.has(group) == is_active(group, old @servers, old @is_up)
  }

  @census.recheck(@config, @servers, @is_up)
  @census.active.size
}

// Counts the waits that the run's end cuts short. A crashed server's were counted as it crashed.
pub fn Cluster.count_unfinished_waits(edit self) {
  for id in 0..@servers.size {
    if @is_up[id] { @count_waits_on(id) }
  }
}

fn Cluster.count_waits_on(edit self, id: ServerId) {
  @tally.count_waits(@servers[id].queue.list(), @servers[id].uptime)
}
