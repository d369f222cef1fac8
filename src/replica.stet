// The rules for sleep, for one server's member of one group.
//
// A replica that isn't awake is frozen: it has no timers, sends nothing, and leaves its Raft node
// alone. It never wakes itself. It says when it needs to, and its server chooses the tick.
import ./raft { Node }
import ./ticks
import ./wire { Message, Outbox, Payload, ServerId, Sleep, WakeCount, Write }

pub type Mode =
  | awake
  | asleep
  | unstarted  // Its server has booted, and hasn't yet got to it. Its log may be in any state.

// The answer to a scooter, which repeats its write until it hears `committed`.
pub type Answer = committed | replicating | needs_waking | not_leader(ServerId?)

// What a replica did with a Raft message.
pub type Receipt =
  | handled     // It was awake, and acted on the message at once.
  | held        // It will act on the message when it wakes, and so it needs waking.
  | superseded  // It dropped the message, since it holds one of a newer term from the same sender.
  | ignored     // The message isn't worth waking for.

pub type Replica {
  pub readonly node: Node,
  pub readonly mode: Mode = :unstarted,
  may_sleep: Bool,  // This is only false in the run that measures what sleep saves.
  idle_ticks: Size = 0,
  leader_wakes: WakeCount = 0,  // As of the sleep message that it last obeyed.

  // For each peer, the latest message of its newest term that's waiting for this replica to wake.
  // Dropping the others is no worse than the network losing them.
  held: Map<ServerId, Message> = Map(),
}
  // Nothing sleeps with an uncommitted entry.
  claim if @mode is :asleep { @node.log.committed == @node.log.entries.size }

  // A leader only sleeps once every follower has acknowledged all of its log.
  claim if @mode is :asleep and @node.role is :leader {
    every peer in @node.peers { peer.matched == @node.log.entries.size }
  }

  claim every method { @node.keeps_promises_of(old @node) }

  // Only a crash makes it forget a term that it has heard of. Once awake, it has acted on each.
  claim every method except [restart] { @remembers_terms_of(old self) }
  claim if @mode is :awake { @held.is_empty() }

  // A sleeping follower knows its leader, so there's always a server whose failure will wake it.
  claim if @mode is :asleep and @node.role is not :leader { @node.leader is not none }

  // One that isn't awake stays just as it is, under the same leader, until it wakes or restarts.
  claim every pub method except [wake, restart] {
    if old @mode is not :awake { @mode == old @mode and identical(@node, old @node) }
  }

  // There's no other way to fall asleep.
  claim every method except [tick, receive_sleep] {
    if @mode is :asleep { old @mode is :asleep }
  }

  // Only waking or a restart changes its wake count, and only a sleep message its leader's.
  claim every method except [wake, restart] { @node.wakes == old @node.wakes }
  claim every method except [receive_sleep] { @leader_wakes == old @leader_wakes }

pub fn Replica.new(take node: Node, may_sleep: Bool) -> Replica { Replica { node, may_sleep } }

pub fn Replica.sleeps_under(self, leader: ServerId) -> Bool {
  @mode is :asleep and @node.role is not :leader and @node.leader == leader
}

// Whether this is a sleeping follower, and the message is an append from before the sleep message
// that it obeyed, in that term or an older one.
pub spec fn Replica.slept_after(self, from: ServerId, message: Message) -> Bool {
  @sleeps_under(from)
    and message.body is :append(append)
    and (message.term, append.wakes) <= (@node.term, @leader_wakes)
}

// The same, for an append that its leader sent after waking again, or in a newer term.
pub spec fn Replica.slept_before(self, from: ServerId, message: Message) -> Bool {
  @sleeps_under(from)
    and message.body is :append(append)
    and (message.term, append.wakes) > (@node.term, @leader_wakes)
}

// Whether this is an append that it isn't awake for, and that isn't late: not from before its
// sleep, nor from an older term than its own, or than a message that it holds from the same sender.
pub spec fn Replica.must_wake_for(self, from: ServerId, message: Message) -> Bool {
  @mode is not :awake
    and message.body is :append(_)
    and not @slept_after(from, message)
    and message.term >= @node.term
    and not (@held.get(from) is some(waiting) and waiting.term > message.term)
}

pub spec fn Replica.needs_waking(self) -> Bool { @mode is :unstarted or not @held.is_empty() }

// Whether it has reached that term or a later one, or holds a message that will take it there.
pub spec fn Replica.has_heard_of(self, term: Int) -> Bool {
  @node.term >= term or any _, message in @held { message.term >= term }
}

pub spec fn Replica.remembers_terms_of(self, earlier: Replica) -> Bool {
  @has_heard_of(earlier.node.term)
    and every _, message in earlier.held { @has_heard_of(message.term) }
}

// Only what was on disk survives a crash, and held messages were only in memory.
pub spec fn Replica.is_restart_of(self, earlier: Replica) -> Bool {
  @mode is :unstarted and @held.is_empty() and @node.is_restart_of(earlier.node)
}

pub fn Replica.restart(edit self) {
  claim @is_restart_of(old self)

  @mode = :unstarted
  @node.restart()
  @held.clear()
}

pub fn Replica.wake(edit self, is_leader_lost: Bool, edit out: Outbox) {
  claim @mode is :awake and not @needs_waking()
  claim out.sleep_packets() == (old out).sleep_packets()
  claim before Node.receive(_, from, message, _) { (old @held).get(from) == message }

  // Nothing that it sends from now on can be taken for an append from before it slept.
  claim @node.wakes > old @node.wakes
  claim before Node.send(sender, _, _, _) { sender.wakes > old @node.wakes }

  @mode = :awake
  @idle_ticks = 0
  if is_leader_lost { @node.forget_leader() }
  @node.resume(edit out)
  for from, message in @held { @node.receive(from, message, edit out) }
  @held.clear()
}

// Whether this is a sleep message with this leader's group, term, wake count and log size, when all
// of that log is committed, ends in that term, and has been acknowledged by every follower.
pub spec fn Replica.may_announce(self, payload: Payload) -> Bool {
  log = @node.log
  payload is :sleep(group, sleep)
    and group == @node.group
    and @node.role is :leader
    and sleep.term == @node.term
    and sleep.wakes == @node.wakes
    and log.entries.last()?.term == sleep.term
    and sleep.log_size == log.entries.size
    and sleep.log_size == log.committed
    and every peer in @node.peers { peer.matched == sleep.log_size }
}

pub fn Replica.tick(edit self, edit out: Outbox) {
  claim if old @mode is not :awake { identical(self, old self) and out == old out }

  // Only a leader decides to sleep.
  claim if @mode != old @mode { @mode is :asleep and @node.role is :leader }

  // As it falls asleep, and at no other time, it tells each follower its real term and log size.
  claim if @mode == old @mode {
    out.sleep_packets() == (old out).sleep_packets()
  } else {
    sent = out.packets.last_items(@node.peers.size)
    out.packets == old out.packets + sent
      and sent.size == @node.peers.size
      and every at, packet in sent {
        packet.to == @node.peers[at].server and (old self).may_announce(packet.payload)
      }
  }

  if @mode is not :awake { return }
  @idle_ticks = if @may_sleep and @node.is_caught_up() { @idle_ticks + 1 } else { 0 }

  // The sleep message takes a heartbeat's place, so that it seldom overtakes the one before.
  if @idle_ticks >= ticks.idle and @node.is_heartbeat_due() {
    @mode = :asleep
    sleep = Sleep { term: @node.term, log_size: @node.log.size(), wakes: @node.wakes }
    for peer in @node.peers { out.send_sleep(peer.server, @node.group, sleep) }
  } else {
    @node.tick(edit out)
  }
}

pub fn Replica.receive(edit self, from: ServerId, message: Message, edit out: Outbox) -> Receipt {
  claim @mode == old @mode
  claim if @mode is not :awake { identical(@node, old @node) and out == old out }
  claim out.sleep_packets() == (old out).sleep_packets()

  // The message is passed on or held just as it came, under its real sender.
  claim before Node.receive(_, sender, passed, _) { sender == from and passed == message }
  claim every sender, kept in @held {
    (old @held).get(sender) == kept or (sender == from and kept == message)
  }

  // The receipt is true.
  claim (result is :handled) == (@mode is :awake)
  claim if result is :held { @held.get(from) == message } else { identical(@held, old @held) }
  claim if result is :superseded { @held.get(from) is some(kept) and kept.term > message.term }

  // A sleeper never ignores a newer term.
  claim @has_heard_of(message.term)
  claim if @mode is not :awake and message.term > @node.term { result is :held | :superseded }

  // A follower sleeps through its leader's appends from before the sleep message, and no others.
  claim if (old self).slept_after(from, message) {
    result is :ignored and identical(self, old self)
  }

  claim if (old self).slept_before(from, message) {
    result is :held | :superseded and @needs_waking()
  }

  // It holds just those appends that it must wake for.
  claim if message.body is :append(_) {
    (result is :held) == (old self).must_wake_for(from, message)
  }

  if @mode is :awake {
    @node.receive(from, message, edit out)
    return :handled
  }

  if not @is_worth_waking_for(from, message) { return :ignored }
  if @held.get(from) is some(waiting) and waiting.term > message.term { return :superseded }
  @held[from] = message
  :held
}

fn Replica.is_worth_waking_for(self, from: ServerId, message: Message) -> Bool {
  if message.term != @node.term { return message.term > @node.term }

  // Unless the leader has woken since its sleep message, its append is only late or repeated.
  if message.body is :append(append) and @sleeps_under(from) { return append.wakes > @leader_wakes }

  // The liveness signal vouches for a sleeping follower's leader, so it would refuse a trial. If it
  // woke and the leader didn't, it would soon miss the heartbeats, and unseat a healthy leader.
  if message.body is :ask_vote(candidacy) and candidacy.round is :trial {
    return not (@mode is :asleep and @node.role is :follower)
  }

  message.body.is_request()  // Answers to the last heartbeats may still be arriving.
}

// Whether this is an awake follower that a sleep message describes exactly: the sender is its
// leader in that term, and its log has that size and ends with an entry from that term.
pub spec fn Replica.is_described_by(self, from: ServerId, sleep: Sleep) -> Bool {
  entries = @node.log.entries
  @mode is :awake
    and @node.role is :follower
    and @node.leader == from
    and @node.term == sleep.term
    and entries.size == sleep.log_size
    and (entries.last()?.term else 0) == sleep.term
}

// The message may have been delayed, so it only counts if it still describes this replica. One
// that's lost or ignored does no harm: the follower's call for an election wakes the leader.
pub fn Replica.receive_sleep(edit self, from: ServerId, sleep: Sleep) {
  // It's obeyed if it describes this replica, and only then.
  claim if (old self).is_described_by(from, sleep) {
    @mode is :asleep and @leader_wakes == sleep.wakes
  } else {
    identical(self, old self)
  }

  // One from an older term, or from before the latest entry, changes nothing. The claim above
  // covers this, but `is_described_by` mirrors the code, and could share a mistake with it.
  claim if sleep.term < old @node.term or sleep.log_size < old @node.log.entries.size {
    identical(self, old self)
  }

  // Whatever the message, the most that it can do is put its sender's follower to sleep.
  claim identical(self, old self) or (old @mode is :awake and @sleeps_under(from))
  claim @node.term == old @node.term and @node.log.entries == old @node.log.entries

  is_from_leader = @node.role is :follower and @node.leader == from and @node.term == sleep.term
  has_same_log = @node.log.size() == sleep.log_size and @node.log.last_term() == sleep.term
  if @mode is :awake and is_from_leader and has_same_log {
    @node.commit_all()
    @leader_wakes = sleep.wakes
    @mode = :asleep
  }
}

pub fn Replica.submit(edit self, write: Write, edit out: Outbox) -> Answer {
  claim (result is :committed) == (old @node.log).has_committed(write)
  claim @mode == old @mode
  claim if @mode is not :awake { identical(self, old self) and out == old out }
  claim out.sleep_packets() == (old out).sleep_packets()

  if @node.log.has_committed(write) { return :committed }
  if @node.role is not :leader { return :not_leader(@node.leader) }
  if @mode is not :awake { return :needs_waking }
  @idle_ticks = 0
  @node.propose(write, edit out)
  :replicating
}
