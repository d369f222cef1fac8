// The rules that each server follows. It holds a replica of many groups, watches the other servers,
// and decides which of its replicas wake in each tick. It only acts by adding to its outbox.
//
// Three calls drive it: `submit`, `receive` and `tick`. To read them without their claims, run
// `stet doc src/server.stet --code`.
import random
import ./cluster_config { Config }
import ./liveness { Liveness }
import ./raft { Node }
import ./replica { Answer, Replica }
import ./ticks
import ./wake_queue { Reason, WakeQueue, WakeUp }
import ./wire { Body, GroupId, Outbox, Packet, ServerId, Write }

pub type Server {
  pub readonly id: ServerId,
  pub readonly config: Config,
  pub readonly replicas: Map<GroupId, Replica>,
  pub readonly queue: WakeQueue = WakeQueue.new(),
  pub readonly uptime: Size = 0,
  liveness: Liveness,
  out: Outbox,
}
  claim @liveness.contacts.size == @config.servers and @out.from == @id
  claim every group, replica in @replicas { replica.node.group == group and replica.node.id == @id }

  // It only has replicas of its own groups, and each has another member to send a sleep message to.
  claim every group, _ in @replicas { group < @config.groups and @config.members(group).has(@id) }
  claim every _, replica in @replicas { not replica.node.peers.is_empty() }

  // It never gains a replica.
  claim every method {
    every group, _ in @replicas { (old @replicas).has(group) }
  }

  // No group is left asleep under a suspected leader without being queued.
  claim every other, contact in @liveness.contacts {
    if contact.silent_ticks >= ticks.suspect { has_queued_groups_of(@replicas, @queue, other) }
  }

  // Nor is one left that has yet to start or holds a message, and one that's awake is never queued.
  claim every group, replica in @replicas {
    if replica.needs_waking() { @queue.has(group) }
  }

  claim every group, replica in @replicas {
    if replica.mode is :awake { not @queue.has(group) }
  }

  // A queued group stays queued until it wakes.
  claim every method {
    every group, replica in @replicas {
      if (old @queue).has(group) { @queue.has(group) or replica.mode is :awake }
    }
  }

  // Unless unlocks go first, nobody jumps the queue: outside a tick or a restart, it only grows at
  // the back.
  claim every pub method except [tick, restart] {
    @config.unlocks_first or (old @queue.waiting()).is_prefix_of(@queue.waiting())
  }

  // No group is hurried unless they do, and only one that's hurried passes any other.
  claim @config.unlocks_first or @queue.hurried.is_empty()
  claim every pub method except [tick, restart] { @queue.keeps_order_of(old @queue) }

  claim every method { @id == old @id and @config == old @config }
  claim every method except [restart] { @boot_count() == (old self).boot_count() }

  // What it believes about other servers only changes with a packet, a tick or its own restart.
  claim every pub method except [receive, tick, restart] { @liveness == old @liveness }

  // Sleep messages are only sent in a tick.
  claim every pub method except [tick] {
    @out.packets.is_empty() or @out.sleep_packets() == (old @out).sleep_packets()
  }

  // Nothing, not even a restart, makes a replica go back on a term, a vote or a commit.
  claim every method {
    every group, was in old @replicas {
      @replicas.get(group) is some(replica) and replica.node.keeps_promises_of(was.node)
    }
  }

  // Only a restart makes one forget a term that it has heard of.
  claim every pub method except [restart] {
    every group, was in old @replicas {
      @replicas.get(group) is some(replica) and replica.remembers_terms_of(was)
    }
  }

spec fn has_queued_groups_of(
  replicas: Map<GroupId, Replica>,
  queue: WakeQueue,
  leader: ServerId,
) -> Bool {
  every group, replica in replicas {
    is_its_follower = replica.node.role is not :leader and replica.node.leader == leader
    if replica.mode is :asleep and is_its_follower { queue.has(group) }
  }
}

pub spec fn Server.boot_count(self) -> Int { @out.boot }

spec fn Server.is_awake(self, group: GroupId) -> Bool {
  @replicas.get(group) is some(replica) and replica.mode is :awake
}

// A replica is active unless it's asleep, so one that has yet to start is active but not awake.
pub fn Server.is_active(self, group: GroupId) -> Bool {
  claim result == (@replicas.has(group) and @replicas[group].mode is :awake | :unstarted)

  @replicas.get(group) is some(replica) and replica.mode is not :asleep
}

// Starting and restarting

pub fn Server.new(id: ServerId, config: Config, edit rng: random.Rng) -> Server {
  claim result.id == id and result.config == config

  var replicas = Map<GroupId, Replica>()
  for group in 0..config.groups {
    members = config.members(group)
    if not members.has(id) { continue }
    node = Node.new(group, id, members, random.new(rng.next()))
    replicas[group] = Replica.new(node, config.may_sleep)
  }

  liveness = Liveness.new(config.servers)
  queue = boot_replicas(edit replicas, :first_start)
  Server { id, config, replicas, queue, liveness, out: Outbox.new(id) }
}

// Comes back after a crash with only what's on disk: the boot count, and each term, vote and log.
pub fn Server.restart(edit self) {
  claim @boot_count() == (old self).boot_count() + 1
  claim @liveness == Liveness.new(@config.servers) and @out.packets.is_empty()
  claim every group, replica in @replicas { replica.mode is :unstarted and @queue.has(group) }
  claim every group, was in old @replicas {
    @replicas.get(group) is some(replica) and replica.is_restart_of(was)
  }

  @out = Outbox.new(@id, @out.boot + 1)
  @uptime = 0
  @liveness = Liveness.new(@config.servers)
  @queue = boot_replicas(edit @replicas, :own_restart)
}

fn boot_replicas(edit replicas: Map<GroupId, Replica>, reason: Reason) -> WakeQueue {
  claim every group, replica in replicas { replica.mode is :unstarted and result.has(group) }

  var queue = WakeQueue.new()
  for group, edit replica in replicas {
    replica.restart()
    queue.add(WakeUp { group, reason, queued_at: 0 })
  }

  queue
}

// Scooters' writes

pub fn Server.submit(edit self, group: GroupId, write: Write) -> Answer {
  claim every any_group: GroupId { @is_awake(any_group) == (old self).is_awake(any_group) }
  claim every other: GroupId { @is_active(other) == (old self).is_active(other) }
  claim if result is :needs_waking { @queue.has(group) }
  claim before WakeQueue.add(_, wake_up) { wake_up.group == group and wake_up.reason is :write }

  // A scooter is only told that its write is committed if its own group's log says so.
  claim if result is :committed {
    @replicas.get(group) is some(replica) and replica.node.log.has_committed(write)
  }

  // It only queues a leader, whatever the write.
  claim if @queue.has(group) and not (old @queue).has(group) {
    @replicas.get(group) is some(replica) and replica.node.role is :leader
  }

  // An unlock hurries its group if that's queued, whatever the answer. Nothing else is hurried.
  claim every other: GroupId {
    is_reached = @config.unlocks_first and write.event is :unlock and other == group
    @queue.hurried.has(other)
      == ((old @queue.hurried).has(other) or (is_reached and @queue.has(other)))
  }

  edit replica = @replicas.get(group) else panic("a scooter only writes to its own group's servers")
  answer = replica.submit(write, edit @out)
  if answer is :needs_waking {
    @queue.add(WakeUp { group, reason: :write, queued_at: @uptime })
  }

  if @config.unlocks_first and write.event is :unlock { @queue.hurry(group) }
  answer
}

// Packets

pub fn Server.take_packets(edit self) -> List<Packet> {
  claim result == old @out.packets and @out.packets.is_empty()

  // Every packet names this server, and its latest boot.
  claim every packet in result { packet.from == @id and packet.boot == @boot_count() }

  @out.take_packets()
}

pub fn Server.receive(edit self, packet: Packet) {
  // Delivery. A message only reaches its own group's replica, as it came, under its real sender.
  claim before Replica.receive(replica, from, message, _) {
    from == packet.from and packet.payload == :raft(replica.node.group, message)
  }

  claim before Replica.receive_sleep(replica, from, sleep) {
    from == packet.from and packet.payload == :sleep(replica.node.group, sleep)
  }

  // Liveness
  claim @hears_only_the_sender(old self, packet)
  claim @queues_groups_of_restarted_sender(old self, packet)

  // Falling asleep
  claim @sleeps_just_as_told(old self, packet)
  claim @silences_no_newer_term(old self, packet)

  // `sleeps_just_as_told` covers this, but the proof of the cluster's census needs it in this form.
  claim every group: GroupId {
    @is_active(group) == (old self).is_active(group) or packet.is_sleep_for(group)
  }

  // Waking
  claim @heeds_every_term(old self, packet)
  claim @sleeps_through_just_late_appends(old self, packet)
  claim before WakeQueue.add(_, wake_up) { (old self).has_cause(wake_up, packet) }

  // Hurrying
  claim @hurries_just_for_unlocks(old self, packet)

  match @liveness.hear(packet.from, packet.boot) {
    :earlier_boot => return
    :restarted => queue_groups_of(packet.from, @replicas, edit @queue, :leader_restarted, @uptime)
    :same_boot => {}
  }

  match packet.payload {
    :alive => {}
    :raft(group, message) => {
      edit replica = @replicas.get(group) else panic("only a group's members are sent its messages")
      if replica.receive(packet.from, message, edit @out) is :held {
        @queue.add(WakeUp { group, reason: reason_to_wake(message.body), queued_at: @uptime })
        if @config.unlocks_first and message.body.has_unlock() { @queue.hurry(group) }
      }
    }
    :sleep(group, sleep) => {
      edit replica = @replicas.get(group) else panic("only a group's members are sent its messages")
      replica.receive_sleep(packet.from, sleep)
    }
  }
}

fn reason_to_wake(body: Body) -> Reason {
  match body {
    :append(_) => :leader_message
    :ask_vote(_) => :election
    :vote(_) | :accepted(_) | :refused(_) | :outdated => :newer_term  // No other answer is held.
  }
}

// The claims of `receive`, in the same order. `earlier` is the server before it got the packet.

// Whether the packet is from its sender's latest known boot, or a newer one.
spec fn Server.is_current(self, packet: Packet) -> Bool {
  packet.boot >= @liveness.contacts[packet.from].boot
}

spec fn Server.is_news_of_restart(self, packet: Packet) -> Bool {
  packet.boot > @liveness.contacts[packet.from].boot
}

// A packet ends the silence of its sender alone, and only if it isn't from an earlier boot.
spec fn Server.hears_only_the_sender(self, earlier: Server, packet: Packet) -> Bool {
  every other, contact in @liveness.contacts {
    if other == packet.from and earlier.is_current(packet) {
      contact.silent_ticks == 0 and contact.boot == packet.boot
    } else {
      contact == earlier.liveness.contacts[other]
    }
  }
}

// News of a restart queues every group that was asleep under that server.
spec fn Server.queues_groups_of_restarted_sender(self, earlier: Server, packet: Packet) -> Bool {
  not earlier.is_news_of_restart(packet)
    or has_queued_groups_of(earlier.replicas, @queue, packet.from)
}

// A packet wakes no replica. It only puts one to sleep if it's a current sleep message for that
// group, and describes the replica. Any other sleep message leaves it as it was.
spec fn Server.sleeps_just_as_told(self, earlier: Server, packet: Packet) -> Bool {
  every group, was in earlier.replicas {
    if packet.payload is :sleep(addressed, sleep) {
      if earlier.is_current(packet)
          and addressed == group
          and was.is_described_by(packet.from, sleep) {
        @replicas[group].mode is :asleep
      } else {
        identical(@replicas[group], was)
      }
    } else {
      @replicas[group].mode == was.mode
    }
  }
}

// A delayed sleep message can't silence a newer term, even one that's only been heard of. The claim
// above covers this, but it's SPEC.md's promise, and so mustn't rest on `is_described_by`.
spec fn Server.silences_no_newer_term(self, earlier: Server, packet: Packet) -> Bool {
  :sleep(_, sleep) = packet.payload else return true
  every group, was in earlier.replicas {
    if was.has_heard_of(sleep.term + 1) { identical(@replicas[group], was) }
  }
}

// A current Raft message's term is always heard, and a newer one queues a replica that isn't awake.
spec fn Server.heeds_every_term(self, earlier: Server, packet: Packet) -> Bool {
  :raft(group, message) = packet.payload else return true
  if not earlier.is_current(packet) { return true }
  must_wake = earlier.replicas.get(group) is some(was)
    and was.mode is not :awake
    and message.term > was.node.term
  @replicas.get(group) is some(replica)
    and replica.has_heard_of(message.term)
    and (@queue.has(group) or not must_wake)
}

// An append from before a follower's sleep is neither held nor answered. Nor does it queue
// anything, unless it's also news of a restart. One from a leader that has woken since queues it.
spec fn Server.sleeps_through_just_late_appends(self, earlier: Server, packet: Packet) -> Bool {
  :raft(group, message) = packet.payload else return true
  was = earlier.replicas.get(group) else return true
  if was.slept_after(packet.from, message) {
    identical(@replicas[group], was)
      and @out == earlier.out
      and (earlier.is_news_of_restart(packet) or @queue == earlier.queue)
  } else if earlier.is_current(packet) and was.slept_before(packet.from, message) {
    @queue.has(group)
  } else {
    true
  }
}

// Whether the reason for a wake-up is true of the packet that caused it.
spec fn Server.has_cause(self, wake_up: WakeUp, packet: Packet) -> Bool {
  replica = @replicas.get(wake_up.group) else return false
  if wake_up.reason is :leader_restarted {
    return @is_news_of_restart(packet) and replica.sleeps_under(packet.from)
  }

  :raft(group, message) = packet.payload else return false
  group == wake_up.group and match wake_up.reason {
    :leader_message => message.body is :append(_)
    :election => message.body is :ask_vote(_)
    :newer_term => message.term > replica.node.term
    else => false
  }
}

// An unlock among a leader's entries hurries its group, unless they're late. Nothing else does.
spec fn Server.hurries_just_for_unlocks(self, earlier: Server, packet: Packet) -> Bool {
  every group: GroupId {
    is_reached = @config.unlocks_first
      and earlier.is_current(packet)
      and earlier.must_wake_for_unlock(group, packet)
    @queue.hurried.has(group) == (earlier.queue.hurried.has(group) or is_reached)
  }
}

// Whether the packet has an unlock for that group, among entries that its replica must wake for.
spec fn Server.must_wake_for_unlock(self, group: GroupId, packet: Packet) -> Bool {
  packet.payload is :raft(addressed, message)
    and addressed == group
    and @replicas.get(group) is some(replica)
    and replica.must_wake_for(packet.from, message)
    and message.body is :append(append)
    and any entry in append.entries { entry.write is some(write) and write.event is :unlock }
}

// Ticks

// Returns the wake-ups that it made. Nothing else ever wakes a replica.
pub fn Server.tick(edit self) -> List<WakeUp> {
  claim @uptime == old @uptime + 1
  claim result.size <= old @config.wake_limit
  claim every group: GroupId {
    if @is_awake(group) and not (old self).is_awake(group) {
      any wake_up in result { wake_up.group == group }
    }
  }

  claim every wake_up in result { @is_awake(wake_up.group) }
  claim result.size >= min(old @config.wake_limit, old @queue.waiting().size)

  // A replica that wakes is in the result, and one that falls asleep sends a sleep message.
  claim every group: GroupId {
    @is_active(group) == (old self).is_active(group)
      or any wake_up in result { wake_up.group == group }
      or any packet in @out.sleep_packets() { packet.is_sleep_for(group) }
  }

  // Nobody jumps the queue.
  claim (old @queue.waiting()).is_prefix_of(result + @queue.waiting())

  // A hurried group wakes now, unless hurried ones use up the whole limit. Then it stays hurried.
  claim every group in old @queue.hurried {
    @is_awake(group)
      or (@queue.hurried.has(group)
        and result.size == @config.wake_limit
        and every wake_up in result { (old @queue.hurried).has(wake_up.group) })
  }

  claim every group in @queue.hurried { (old @queue.hurried).has(group) }

  // Each sleep message that it sends is true of that group's replica here.
  claim every packet in @out.sleep_packets() {
    (old @out).sleep_packets().has(packet)
      or any _, replica in old @replicas { replica.may_announce(packet.payload) }
  }

  // Liveness signals are a cost of sleep, so a server whose groups can't sleep sends none.
  claim before Outbox.send_alive(_, _) { old @config.may_sleep }

  // Each tick of silence counts once toward suspicion, and no boot count is forgotten.
  claim every other, contact in @liveness.contacts {
    was = (old @liveness.contacts)[other]
    if other != @id {
      contact.boot == was.boot
        and contact.silent_ticks
          == if was.silent_ticks < ticks.suspect { was.silent_ticks + 1 } else { was.silent_ticks }
    }
  }

  // A tick only queues a group whose leader has been silent for too long.
  claim before WakeQueue.add(_, wake_up) {
    wake_up.reason is :leader_suspected
      and (old @replicas).get(wake_up.group) is some(replica)
      and any other, contact in old @liveness.contacts {
        replica.sleeps_under(other) and contact.silent_ticks + 1 >= ticks.suspect
      }
  }

  @watch_other_servers()
  @tick_replicas()
  woken = @wake_next()
  @uptime += 1
  woken
}

fn Server.watch_other_servers(edit self) {
  for other in 0..@config.servers {
    invariant (old @queue.waiting()).is_prefix_of(@queue.waiting())
    invariant @out.sleep_packets() == (old @out).sleep_packets()
    invariant every watched, contact in @liveness.contacts {
      was = (old @liveness.contacts)[watched]
      is_missed = watched < other and watched != @id and was.silent_ticks < ticks.suspect
      contact.boot == was.boot and contact.silent_ticks == was.silent_ticks + Int(is_missed)
    }

    if other == @id { continue }
    if @config.may_sleep and @uptime % ticks.liveness == 0 { @out.send_alive(other) }
    if @liveness.miss(other) {
      queue_groups_of(other, @replicas, edit @queue, :leader_suspected, @uptime)
    }
  }
}

fn queue_groups_of(
  leader: ServerId,
  replicas: Map<GroupId, Replica>,
  edit queue: WakeQueue,
  reason: Reason,
  now: Size,
) {
  claim has_queued_groups_of(replicas, queue, leader)
  claim (old queue.waiting()).is_prefix_of(queue.waiting())
  claim every group: GroupId {
    if (old queue).has(group) { queue.has(group) }
  }

  claim every group, replica in replicas {
    if not replica.sleeps_under(leader) { queue.has(group) == (old queue).has(group) }
  }

  for group, replica in replicas {
    invariant (old queue.waiting()).is_prefix_of(queue.waiting())

    if replica.sleeps_under(leader) { queue.add(WakeUp { group, reason, queued_at: now }) }
  }
}

fn Server.tick_replicas(edit self) {
  claim every group, was in old @replicas {
    @replicas.get(group) is some(replica) and replica.remembers_terms_of(was)
  }

  // None wakes, and one that falls asleep sends a sleep message.
  claim every group, replica in @replicas {
    (old @replicas).get(group) is some(was)
      and (replica.mode == was.mode
        or (replica.mode is :asleep
          and any packet in @out.sleep_packets() { packet.is_sleep_for(group) }))
  }

  claim every packet in @out.sleep_packets() {
    (old @out).sleep_packets().has(packet)
      or any _, replica in old @replicas { replica.may_announce(packet.payload) }
  }

  for _, edit replica in @replicas {
    invariant every group, other in @replicas {
      other.mode == (old @replicas)[group].mode
        or (other.mode is :asleep
          and any packet in @out.sleep_packets() { packet.is_sleep_for(group) })
    }

    invariant every packet in @out.sleep_packets() {
      (old @out).sleep_packets().has(packet)
        or any _, other in old @replicas { other.may_announce(packet.payload) }
    }

    spec mode = replica.mode
    spec sent = @out.sleep_packets()
    replica.tick(edit @out)
    prove every packet in sent { @out.sleep_packets().has(packet) }
    prove replica.mode == mode
      or (@out.packets.last() is some(packet)
        and packet.is_sleep_for(replica.node.group)
        and @out.sleep_packets().has(packet))
  }
}

fn Server.wake_next(edit self) -> List<WakeUp> {
  claim result.size == min(@config.wake_limit, old @queue.waiting().size)
  claim result + @queue.waiting() == old @queue.waiting()
  claim @out.sleep_packets() == (old @out).sleep_packets()
  claim every wake_up in result { @is_awake(wake_up.group) }
  claim every group, replica in @replicas {
    (old @replicas).get(group) is some(was)
      and replica.remembers_terms_of(was)
      and (replica.mode == was.mode or any wake_up in result { wake_up.group == group })
  }

  claim every group in @queue.hurried { (old @queue.hurried).has(group) }
  claim every group in old @queue.hurried { @is_awake(group) or @queue.hurried.has(group) }
  claim @queue.hurried.is_empty()
    or (result.size == @config.wake_limit
      and every wake_up in result { (old @queue.hurried).has(wake_up.group) })

  woken = @queue.release(@config.wake_limit)
  for at, wake_up in woken {
    invariant @out.sleep_packets() == (old @out).sleep_packets()
    invariant every group, replica in @replicas {
      replica.mode == (old @replicas)[group].mode or any done in woken { done.group == group }
    }

    invariant every group, replica in @replicas {
      if replica.needs_waking() { replica.mode is not :awake and (old @queue).has(group) }
    }

    invariant every done in woken[..at] { @is_awake(done.group) }
    invariant every group, replica in @replicas {
      replica.mode is :awake or (old @replicas).get(group) is some(was) and identical(replica, was)
    }

    edit replica = @replicas.get(wake_up.group) else panic("a server only queues its own groups")
    replica.wake(wake_up.reason.is_leader_lost, edit @out)
  }

  woken
}
