// One member of one Raft group. When it runs and when it sleeps is decided in the replica module.
import random
import ./log { Log }
import ./ticks
import ./wire {
  Append, Body, Candidacy, Entry, GroupId, Message, Outbox, Round, ServerId, Term, WakeCount, Write,
}

pub type Role = follower | candidate(Round) | leader

// What this member knows about another.
pub data Peer {
  server: ServerId,
  has_voted: Bool = false,
  send_after: Size = 0,  // How many of the leader's entries it's thought to have.
  matched: Size = 0,     // How many it has acknowledged.
}

pub type Node {
  pub readonly group: GroupId,
  pub readonly id: ServerId,
  pub readonly peers: List<Peer>,

  // These are on disk, and survive a restart.
  pub readonly term: Term = 0,
  voted_for: ServerId? = none,
  pub readonly log: Log = Log.new(),

  pub readonly role: Role = :follower,
  pub readonly leader: ServerId? = none,
  pub readonly wakes: WakeCount = 0,
  elapsed: Size = 0,  // Ticks since the last heartbeat, vote or change of role.

  // With a Size here, a server's replicas are exactly 256 bytes apart, which slows each tick.
  timeout: u16 = 0,
  rng: random.Rng,
}
  claim every method { @keeps_promises_of(old self) }

  // The members never change.
  claim every method { @id == old @id and @others() == (old self).others() }

  // One that stands in a real election has used its own vote.
  claim if @role is :candidate(:real) { @voted_for == @id }

  // A leader only adds to its log.
  claim every method {
    if @role is :leader { (old @log.entries).is_prefix_of(@log.entries) }
  }

  // A leader's log ends with an entry from its own term.
  claim if @role is :leader { @log.entries.last()?.term == @term }

  // It takes a message to count a vote, lead, commit, or count a follower as holding more.
  claim every pub method except [receive] {
    if @role is :leader { old @role is :leader and @term == old @term }
  }

  claim every pub method except [receive, commit_all] { @log.committed == old @log.committed }
  claim every pub method except [receive] {
    every at, peer in @peers {
      was = (old @peers)[at]
      peer.matched <= was.matched and (was.has_voted or not peer.has_voted)
    }
  }

  // No vote is carried over into another round or term.
  claim every pub method except [receive] {
    if @role is :candidate(_) and (@role != old @role or @term != old @term) {
      every peer in @peers { not peer.has_voted }
    }
  }

  // Only waking or a restart changes the wake count.
  claim every method except [resume, restart] { @wakes == old @wakes }

  // It stands for real just once in a term, so a leader that restarts can't lead that term again
  // with a lower wake count.
  claim every pub method {
    if @role is :candidate(:real) and @role != old @role { @term > old @term }
  }

pub spec fn Node.others(self) -> [ServerId] { @peers.map(peer => peer.server) }

// A member never goes back to an older term, changes its vote within a term, or takes back or
// rewrites a committed entry.
pub spec fn Node.keeps_promises_of(self, earlier: Node) -> Bool {
  keeps_vote = earlier.voted_for is none or @voted_for == earlier.voted_for
  @log.keeps_committed(earlier.log)
    and (@term > earlier.term or (@term == earlier.term and keeps_vote))
}

// A restart keeps the term, the vote and the log, and forgets who leads.
pub spec fn Node.is_restart_of(self, earlier: Node) -> Bool {
  @term == earlier.term
    and @voted_for == earlier.voted_for
    and @log == earlier.log
    and @role is :follower
    and @leader is none
}

pub fn Node.new(group: GroupId, id: ServerId, members: [ServerId], take rng: random.Rng) -> Node {
  claim result.others() == members.filter(server => server != id)

  peers = members.filter(server => server != id).map(server => Peer { server })
  var node = Node { group, id, peers, rng }
  node.reset_timer()
  node
}

// Forgets what isn't on disk.
pub fn Node.restart(edit self) {
  @role = :follower
  @wakes = 0
  @forget_leader()
}

// Frees a follower to vote for a new leader at once.
pub fn Node.forget_leader(edit self) {
  @leader = none
  @reset_timer()
}

// Carries on after a pause. A leader then waits to hear from each follower again before it counts
// that one as caught up, so it can't go back to sleep while a follower is still queued to wake.
pub fn Node.resume(edit self, edit out: Outbox) {
  claim before Node.send(_, _, body, _) { body is :append(_) }

  @wakes += 1
  @reset_timer()
  if @role is :leader {
    for edit peer in @peers { peer.matched = 0 }
    @send_appends(edit out)
  }
}

// For a follower whose leader has said, outside an append, that all of this log is committed.
pub fn Node.commit_all(edit self) {
  proved require @role is :follower

  @log.commit(@log.size())
}

// Whether this is a leader with nothing left to replicate or commit.
pub fn Node.is_caught_up(self) -> Bool {
  @role is :leader and @log.is_all_committed() and @peers.all(peer => peer.matched == @log.size())
}

pub fn Node.is_heartbeat_due(self) -> Bool { @elapsed + 1 >= ticks.heartbeat }

pub fn Node.tick(edit self, edit out: Outbox) {
  claim before Node.send(_, _, body, _) { body is :append(_) | :ask_vote(_) }
  claim out.sleep_packets() == (old out).sleep_packets()

  if @role is :leader {
    if @is_heartbeat_due() { @send_appends(edit out) } else { @elapsed += 1 }
  } else {
    @elapsed += 1
    if @elapsed >= @timeout { @campaign(:trial, edit out) }
  }
}

// Whether this log has the same term as the append's sender at each place that the append names.
spec fn Node.agrees_with(self, append: Append) -> Bool {
  entries = @log.entries
  append.after + append.entries.size <= entries.size
    and (append.after == 0 or entries[append.after - 1].term == append.after_term)
    and every offset, entry in append.entries { entries[append.after + offset].term == entry.term }
}

pub fn Node.receive(edit self, from: ServerId, message: Message, edit out: Outbox) {
  claim @term >= message.term
  claim out.sleep_packets() == (old out).sleep_packets()

  // A vote only counts if that member cast it, in this round of this term.
  claim if @role is :candidate(round) {
    was_standing = old @role == @role and @term == old @term
    every at, peer in @peers {
      if peer.has_voted and not (was_standing and (old @peers)[at].has_voted) {
        peer.server == from and message == Message { term: @term, body: :vote(round) }
      }
    }
  }

  // It only comes to lead when more members have given it a real vote than haven't.
  claim if @role is :leader and (old @role is not :leader or @term != old @term) {
    voters = 1 + (old @peers).count(peer => peer.has_voted or peer.server == from)
    old @role == :candidate(:real)
      and @term == old @term
      and message == Message { term: @term, body: :vote(:real) }
      and voters > @peers.size + 1 - voters
  }

  // A follower only counts as holding more when it has said so itself, in the leader's term. A new
  // leader starts with nothing on record.
  claim if @role is :leader {
    was_leader = old @role is :leader and @term == old @term
    every at, peer in @peers {
      if peer.matched > (if was_leader { (old @peers)[at].matched } else { 0 }) {
        peer.server == from and message == Message { term: @term, body: :accepted(peer.matched) }
      }
    }
  }

  // A leader only commits up to an entry of its own term, which more members hold than don't.
  claim if @log.committed > old @log.committed and @role is :leader {
    holders = 1 + @peers.count(peer => peer.matched >= @log.committed)
    holders > @peers.size + 1 - holders and @log.entries[@log.committed - 1].term == @term
  }

  // A follower only commits what an append in its term both covers and says is committed.
  claim if @log.committed > old @log.committed and @role is not :leader {
    message.term == @term
      and message.body is :append(append)
      and @agrees_with(append)
      and @log.committed <= min(append.committed, append.after + append.entries.size)
  }

  // It only votes for a member that asks in this term, and whose log is no older than its own.
  claim before Node.send(sender, to, body, _) {
    own_term = sender.log.entries.last()?.term else 0
    if body is :vote(round) {
      to == from
        and message.term == sender.term
        and message.body is :ask_vote(asked)
        and asked.round == round
        and (asked.last_term > own_term
          or (asked.last_term == own_term and asked.log_size >= sender.log.entries.size))
    }
  }

  // It only acknowledges an append in its term, to the sender, once its own log agrees with that.
  claim before Node.send(sender, to, body, _) {
    if body is :accepted(size) {
      to == from
        and message.term == sender.term
        and message.body is :append(append)
        and sender.agrees_with(append)
        and size == append.after + append.entries.size
    }
  }

  // What it stores is the append's own entries, writes and all, at the place that the append names.
  claim before Log.merge(_, after, entries) {
    message.body is :append(append) and after == append.after and entries == append.entries
  }

  if message.term < @term {
    if message.body.is_request() { @send(from, :outdated, edit out) }
    return
  }

  if message.term > @term { @enter_term(message.term) }
  match message.body {
    :ask_vote(candidacy) => @consider_vote(from, candidacy, edit out)
    :vote(round) => @count_vote(from, round, edit out)
    :append(append) => @follow(from, append, edit out)
    :accepted(size) => if @role is :leader { @note_accepted(from, size) }
    :refused(size) => if @role is :leader { @note_refused(from, size, edit out) }
    :outdated => {}  // Only its term matters.
  }
}

// Starts to replicate a write, unless it's a retry of one that the log already has.
pub fn Node.propose(edit self, write: Write, edit out: Outbox) {
  require @role is :leader
  claim before Node.send(_, _, body, _) { body is :append(_) }

  if @log.has_write(write) { return }
  @log.push(Entry { term: @term, write })
  @send_appends(edit out)
}

// Whether a message tells the truth about its sender.
spec fn Node.may_say(self, to: ServerId, body: Body) -> Bool {
  match body {
    :ask_vote(candidacy) => @role == :candidate(candidacy.round)
      and candidacy.log_size == @log.entries.size
      and candidacy.last_term == (@log.entries.last()?.term else 0)
    :vote(round) => round is :trial or @voted_for == to
    :append(append) => @role is :leader
      and @agrees_with(append)
      and append.entries == @log.entries[append.after..]
      and append.committed == @log.committed
      and append.wakes == @wakes
    :accepted(size) => size <= @log.entries.size
    :refused(size) => size == @log.committed
    :outdated => true
  }
}

fn Node.send(self, to: ServerId, take body: Body, edit out: Outbox) {
  proved require @may_say(to, body)
  claim out.packets.last() is some(packet)
    and packet.to == to
    and out.packets == old out.packets + [packet]
    and packet.payload == :raft(@group, Message { term: @term, body })

  out.send_raft(to, @group, Message { term: @term, body })
}

fn Node.peer_index(self, server: ServerId) -> Size {
  @peers.find_where(peer => peer.server == server) else panic("only members write to a group")
}

// Whether this member and that many others are more than half of the group.
fn Node.is_majority_with(self, others: Int) -> Bool { 2 * (others + 1) > @peers.size + 1 }

fn Node.reset_timer(edit self) {
  @elapsed = 0
  @timeout = u16(ticks.election + @rng.below(ticks.election))
}

// Elections

fn Node.enter_term(edit self, term: Term) {
  require term > @term

  @term = term
  @voted_for = none
  @role = :follower
  @leader = none
}

fn Node.campaign(edit self, round: Round, edit out: Outbox) {
  claim out.sleep_packets() == (old out).sleep_packets()

  if round is :real {
    @enter_term(@term + 1)
    @voted_for = @id
  }

  @role = :candidate(round)
  @leader = none
  @reset_timer()
  for edit peer in @peers { peer.has_voted = false }
  candidacy = Candidacy { round, log_size: @log.size(), last_term: @log.last_term() }
  for peer in @peers { @send(peer.server, :ask_vote(candidacy), edit out) }
}

fn Node.has_live_leader(self) -> Bool {
  @role is :leader or (@leader is not none and @elapsed < ticks.election)
}

fn Node.consider_vote(edit self, from: ServerId, candidacy: Candidacy, edit out: Outbox) {
  if (candidacy.last_term, candidacy.log_size) < (@log.last_term(), @log.size()) { return }
  match candidacy.round {
    :trial => {
      if @has_live_leader() { return }

      // Two members that both passed their trials would split the vote, so one gives way.
      if @role is :candidate(:trial) and from < @id { @role = :follower }
      @forget_leader()
    }
    :real => {
      if @voted_for is some(chosen) and chosen != from { return }
      @voted_for = from
      @reset_timer()
    }
  }

  @send(from, :vote(candidacy.round), edit out)
}

fn Node.count_vote(edit self, from: ServerId, round: Round, edit out: Outbox) {
  if @role != :candidate(round) { return }
  at = @peer_index(from)
  @peers[at].has_voted = true
  if not @is_majority_with(@peers.count(peer => peer.has_voted)) { return }
  match round {
    :trial => @campaign(:real, edit out)
    :real => @lead(edit out)
  }
}

fn Node.lead(edit self, edit out: Outbox) {
  @role = :leader
  @leader = @id
  for edit peer in @peers { peer = Peer { server: peer.server, send_after: @log.size() } }

  // Entries from older terms can only commit behind one from this term.
  @log.push(Entry { term: @term })
  @send_appends(edit out)
}

// Replication

fn Node.send_appends(edit self, edit out: Outbox) {
  proved require @role is :leader
  claim out.sleep_packets() == (old out).sleep_packets()

  @elapsed = 0
  for peer in @peers { @send_append(peer, edit out) }
}

fn Node.send_append(self, peer: Peer, edit out: Outbox) {
  proved require @role is :leader

  append = Append {
    after: peer.send_after,
    after_term: @log.term_before(peer.send_after),
    entries: copy @log.entries[peer.send_after..],
    committed: @log.committed,
    wakes: @wakes,
  }

  @send(peer.server, :append(append), edit out)
}

fn Node.follow(edit self, leader: ServerId, append: Append, edit out: Outbox) {
  @role = :follower
  @leader = leader
  @elapsed = 0
  if not @log.matches(append.after, append.after_term) {
    // Committed entries are the same everywhere, so one more try from there is sure to fit.
    @send(leader, :refused(@log.committed), edit out)
    return
  }

  @log.merge(append.after, append.entries)
  matched = append.after + append.entries.size
  @log.commit(min(append.committed, matched))
  @send(leader, :accepted(matched), edit out)
}

fn Node.note_accepted(edit self, from: ServerId, size: Size) {
  at = @peer_index(from)
  edit sender = @peers[at]
  sender.matched = max(sender.matched, size)
  sender.send_after = max(sender.send_after, size)

  holders = @peers.count(peer => peer.matched >= size)
  if @is_majority_with(holders) and @log.term_before(size) == @term { @log.commit(size) }
}

fn Node.note_refused(edit self, from: ServerId, size: Size, edit out: Outbox) {
  proved require @role is :leader

  at = @peer_index(from)
  resend_after = max(size, @peers[at].matched)
  if resend_after >= @peers[at].send_after { return }  // This refusal is old news.
  @peers[at].send_after = resend_after
  @send_append(@peers[at], edit out)
}
