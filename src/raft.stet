// One member of one Raft group. It knows nothing about sleep.
import random
import ./ticks
import ./wire { Body, GroupId, Message, Outbox, Round, ServerId, Term }

pub type Role = follower | candidate(Round) | leader

// What this member knows about another.
pub data Peer { server: ServerId, has_voted: Bool = false }

pub type Node {
  pub readonly group: GroupId,
  pub readonly id: ServerId,
  pub readonly peers: List<Peer>,

  // These are on disk, and survive a restart.
  pub readonly term: Term = 0,
  voted_for: ServerId? = none,

  pub readonly role: Role = :follower,
  pub readonly leader: ServerId? = none,
  elapsed: Size = 0,  // Ticks since the last heartbeat, vote or change of role.
  timeout: Size = 0,
  rng: random.Rng,
}

pub fn Node.new(group: GroupId, id: ServerId, members: [ServerId], take rng: random.Rng) -> Node {
  peers = members.filter(server => server != id).map(server => Peer { server })
  var node = Node { group, id, peers, rng }
  node.reset_timer()
  node
}

// Forgets what isn't on disk.
pub fn Node.restart(edit self) {
  @role = :follower
  @leader = none
  @reset_timer()
}

pub fn Node.tick(edit self, edit out: Outbox) {
  @elapsed += 1
  if @role is :leader {
    if @elapsed >= ticks.heartbeat { @send_heartbeats(edit out) }
  } else if @elapsed >= @timeout {
    @campaign(:trial, edit out)
  }
}

pub fn Node.receive(edit self, from: ServerId, message: Message, edit out: Outbox) {
  if message.term < @term {
    if message.body.is_request() { @send(from, :outdated, edit out) }
    return
  }

  if message.term > @term { @enter_term(message.term) }
  match message.body {
    :ask_vote(round) => @consider_vote(from, round, edit out)
    :vote(round) => @count_vote(from, round, edit out)
    :heartbeat => @follow(from)
    :outdated => {}  // Only its term matters.
  }
}

fn Node.send(self, to: ServerId, take body: Body, edit out: Outbox) {
  out.send(to, :raft(@group, Message { term: @term, body }))
}

fn Node.peer_index(self, server: ServerId) -> Size {
  @peers.find_where(peer => peer.server == server) else panic("only members write to a group")
}

// Whether this member and that many others are more than half of the group.
fn Node.is_majority_with(self, others: Int) -> Bool { 2 * (others + 1) > @peers.size + 1 }

fn Node.reset_timer(edit self) {
  @elapsed = 0
  @timeout = ticks.election + @rng.below(ticks.election)
}

// Elections

fn Node.enter_term(edit self, term: Term) {
  @term = term
  @voted_for = none
  @role = :follower
  @leader = none
}

fn Node.campaign(edit self, round: Round, edit out: Outbox) {
  if round is :real {
    @enter_term(@term + 1)
    @voted_for = @id
  }

  @role = :candidate(round)
  @leader = none
  @reset_timer()
  for edit peer in @peers { peer.has_voted = false }
  for peer in @peers { @send(peer.server, :ask_vote(round), edit out) }
}

fn Node.has_live_leader(self) -> Bool {
  @role is :leader or (@leader is not none and @elapsed < ticks.election)
}

fn Node.consider_vote(edit self, from: ServerId, round: Round, edit out: Outbox) {
  match round {
    :trial => if @has_live_leader() { return }
    :real => {
      if @voted_for is some(chosen) and chosen != from { return }
      @voted_for = from
      @reset_timer()
    }
  }

  @send(from, :vote(round), edit out)
}

fn Node.count_vote(edit self, from: ServerId, round: Round, edit out: Outbox) {
  if @role != :candidate(round) { return }
  at = @peer_index(from)
  @peers[at].has_voted = true
  if not @is_majority_with(@peers.count(peer => peer.has_voted)) { return }
  match round {
    :trial => @campaign(:real, edit out)
    :real => @lead(edit out)
  }
}

fn Node.lead(edit self, edit out: Outbox) {
  @role = :leader
  @leader = @id
  @send_heartbeats(edit out)
}

fn Node.follow(edit self, leader: ServerId) {
  @role = :follower
  @leader = leader
  @elapsed = 0
}

fn Node.send_heartbeats(edit self, edit out: Outbox) {
  @elapsed = 0
  for peer in @peers { @send(peer.server, :heartbeat, edit out) }
}
