// The rules that each server follows. It holds a replica of many groups, watches the other servers,
// and decides which of its replicas wake in each tick. It only acts by adding to its outbox.
import random
import ./liveness { Liveness }
import ./raft { Node }
import ./replica { Answer, Replica }
import ./ticks
import ./wake_queue { Limit, Reason, WakeQueue, WakeUp }
import ./wire { GroupId, Outbox, Packet, ServerId, Write }

// What every server is told about the cluster.
pub data Config {
  servers: Size,
  groups: Size,
  replicas: Size = 3,
  wake_limit: Limit,
  may_sleep: Bool = true,
} where 2 <= replicas <= servers

// Groups are dealt round the servers, so each server holds about the same number.
pub fn Config.members(self, group: GroupId) -> List<ServerId> {
  List.filled_by(@replicas, offset => ServerId((group + offset) % @servers))
}

pub type Server {
  pub readonly id: ServerId,
  pub readonly config: Config,
  pub readonly replicas: Map<GroupId, Replica>,
  pub readonly queue: WakeQueue = WakeQueue.new(),
  pub readonly uptime: Size = 0,
  liveness: Liveness,
  out: Outbox,
}

pub fn Server.new(id: ServerId, config: Config, edit rng: random.Rng) -> Server {
  var replicas = Map<GroupId, Replica>()
  for group in 0..config.groups {
    members = config.members(group)
    if not members.has(id) { continue }
    node = Node.new(group, id, members, random.new(rng.next()))
    replicas[group] = Replica.new(node, config.may_sleep)
  }

  liveness = Liveness.new(config.servers)
  var server = Server { id, config, replicas, liveness, out: Outbox { from: id } }
  server.boot(:first_start)
  server
}

// Comes back after a crash with only what's on disk: the boot count, and each term, vote and log.
pub fn Server.restart(edit self) {
  @out = Outbox { from: @id, boot: @out.boot + 1 }
  @boot(:own_restart)
}

pub fn Server.take_packets(edit self) -> List<Packet> { replace(edit @out.packets, []) }

pub fn Server.submit(edit self, group: GroupId, write: Write) -> Answer {
  edit replica = @replicas.get(group) else panic("a scooter only writes to its own group's servers")
  answer = replica.submit(write, edit @out)
  if answer is :needs_waking {
    @queue.add(WakeUp { group, reason: :write, queued_at: @uptime })
  }

  answer
}

pub fn Server.receive(edit self, packet: Packet) {
  match @liveness.hear(packet.from, packet.boot) {
    :earlier_boot => return
    :restarted => @queue_groups_led_by(packet.from, :leader_restarted)
    :same_boot => {}
  }

  match packet.payload {
    :alive => {}
    :raft(group, message) => {
      edit replica = @replicas.get(group) else panic("only a group's members are sent its messages")
      if replica.receive(packet.from, message, edit @out) {
        reason: Reason = if message.body is :ask_vote(_) { :election } else { :leader_message }
        @queue.add(WakeUp { group, reason, queued_at: @uptime })
      }
    }
    :sleep(group, sleep) => {
      edit replica = @replicas.get(group) else panic("only a group's members are sent its messages")
      replica.receive_sleep(packet.from, sleep)
    }
  }
}

// Returns the wake-ups that it made. Nothing else ever wakes a replica.
pub fn Server.tick(edit self) -> List<WakeUp> {
  @watch_other_servers()
  for _, edit replica in @replicas { replica.tick(edit @out) }
  woken = @wake_next()
  @uptime += 1
  woken
}

fn Server.boot(edit self, reason: Reason) {
  @uptime = 0
  @liveness = Liveness.new(@config.servers)
  @queue = WakeQueue.new()
  for group, edit replica in @replicas {
    replica.restart()
    @queue.add(WakeUp { group, reason, queued_at: 0 })
  }
}

fn Server.watch_other_servers(edit self) {
  for other in 0..@config.servers {
    if other == @id { continue }
    if @uptime % ticks.liveness == 0 { @out.send(other, :alive) }
    if @liveness.miss(other) { @queue_groups_led_by(other, :leader_suspected) }
  }
}

fn Server.queue_groups_led_by(edit self, leader: ServerId, reason: Reason) {
  for group, replica in @replicas {
    if replica.sleeps_under(leader) { @queue.add(WakeUp { group, reason, queued_at: @uptime }) }
  }
}

fn Server.wake_next(edit self) -> List<WakeUp> {
  woken = @queue.release(@config.wake_limit)
  for wake_up in woken {
    edit replica = @replicas.get(wake_up.group) else panic("a server only queues its own groups")
    replica.wake(wake_up.reason.is_leader_lost, edit @out)
  }

  woken
}
