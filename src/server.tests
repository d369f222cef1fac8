import ./sample_messages { first_sleep, heartbeat, unlock, vote_request }
import ./wire { Append, Entry, Event, Message, Payload, Sleep }

// These tests play servers 1 and 2 to a real server 0. Server 1 leads the even groups of the ten,
// and server 2 the odd ones.
const config = Config { servers: 3, groups: 10, wake_limit: 2 }

fn Server.hear(edit self, from: ServerId, take payload: Payload, boot: Size = 0) {
  @receive(Packet { from, to: 0, boot, payload })
}

// Returns the groups woken in each tick that woke any. Only the servers in `alive` send signals.
fn Server.run(edit self, tick_count: Int, alive: [ServerId], reason: Reason) -> List<List<Size>> {
  var batches = List<List<Size>>()
  for _ in 0..tick_count {
    for other in alive { @hear(other, :alive) }
    woken = @tick()
    expect woken.all(wake_up => wake_up.reason == reason)
    if not woken.is_empty() { batches.push(woken.map(wake_up => wake_up.group)) }
  }

  batches
}

fn Server.queued(self) -> List<GroupId> { @replicas.keys().filter(group => @queue.has(group)) }

fn first_append() -> Message {
  append = Append { after: 0, after_term: 0, entries: [Entry { term: 1 }], committed: 0, wakes: 1 }
  Message { term: 1, body: :append(append) }
}

// Every group follows its leader, and those from `first_asleep` on are asleep.
fn follower(first_asleep: GroupId = 0, unlocks_first: Bool = false) -> Server {
  var rng = random.new(1)
  var server = Server.new(0, Config { ..config, unlocks_first }, edit rng)
  expect server.run(5, [1, 2], :first_start).size == 5
  for group in 0..10 {
    leader = 1 + group % 2
    server.hear(leader, :raft(group, first_append()))
    if group >= first_asleep { server.hear(leader, :sleep(group, first_sleep)) }
  }

  _ = server.take_packets()
  server
}

test "groups are dealt round the servers" {
  five = Config { ..config, servers: 5 }
  expect five.members(0) == [0, 1, 2] and five.members(9) == [4, 0, 1]

  var rng = random.new(1)
  server = Server.new(0, five, edit rng)
  expect server.replicas.keys() == [0, 3, 4, 5, 8, 9]
  expect server.replicas[9].node.peers.map(peer => peer.server) == [4, 1]
}

test "with every group asleep, a server only sends one signal a second to each other server" {
  var server = follower()
  expect server.run(ticks.per_minute, [1, 2], :write).is_empty()
  packets = server.take_packets()
  expect packets.all(packet => packet.payload is :alive)
  expect packets.count(packet => packet.to == 1) == 60 and packets.size == 120
}

test "a silent server's sleeping groups wake at the limited pace, and no others do" {
  var server = follower()
  expect server.run(ticks.suspect - 1, [2], :leader_suspected).is_empty()
  expect server.run(3, [2], :leader_suspected) == [[0, 2], [4, 6], [8]]
  expect server.replicas.all((group, replica) => (replica.mode is :awake) == (group % 2 == 0))
}

test "a restart that's too quick to be suspected still queues that server's groups" {
  var server = follower()
  server.hear(2, :alive, boot: 1)
  expect server.queued() == [1, 3, 5, 7, 9]
  expect server.run(3, [], :leader_restarted) == [[1, 3], [5, 7], [9]]
}

test "a sleep message from before the leader's restart is ignored" {
  var server = follower(first_asleep: 1)
  server.hear(1, :alive, boot: 1)
  server.hear(1, :sleep(0, first_sleep), boot: 0)
  expect server.replicas[0].mode is :awake
}

test "a sleep message that outlives its leader doesn't leave the group asleep" {
  var server = follower(first_asleep: 10)
  expect server.run(ticks.suspect, [2], :leader_suspected).is_empty()
  expect server.liveness.suspects(1)

  even: List<GroupId> = [0, 2, 4, 6, 8]
  group = even.first_where(id => server.replicas[id].node.leader == 1)
    else panic("some election timeouts are longer than the suspicion time")
  server.hear(1, :sleep(group, first_sleep))
  expect server.replicas[group].mode is :asleep
  expect server.run(ticks.suspect, [2], :leader_suspected) == [[group]]
}

test "a flood of messages wakes groups no faster than the limit" {
  var server = follower()
  for group in [9, 1, 9, 5] {
    server.hear(1, :raft(GroupId(group), vote_request(:real, term: 2)))
  }

  expect server.replicas.all((_, replica) => replica.mode is :asleep)
  expect server.run(2, [1, 2], :election) == [[9, 1], [5]]
  expect server.take_packets().count(packet => packet.payload is :raft(_, _)) == 3
}

test "after its own restart, a server keeps its logs and wakes every group at the limited pace" {
  var server = follower()
  server.restart()
  expect server.run(6, [1, 2], :own_restart) == [[0, 1], [2, 3], [4, 5], [6, 7], [8, 9]]
  expect server.replicas.all((_, replica) => replica.node.log.committed == 1)
  expect server.take_packets().all(packet => packet.boot == 1)
}

test "a message that was held for a sleeper doesn't survive a crash" {
  var server = follower()
  server.hear(1, :raft(3, vote_request(:real, term: 2)))
  server.restart()
  expect server.run(5, [1, 2], :own_restart).size == 5
  expect server.replicas[3].node.term == 1
  expect server.take_packets().all(packet => packet.payload is :alive)
}

// Group 0 follows server 1 in term 2, with two uncommitted entries, the last from `last_term`.
fn obeys(from: ServerId, term: Size, log_size: Size, last_term: Size) -> Bool {
  var server = follower(first_asleep: 10)
  append = Append {
    after: 1,
    after_term: 1,
    entries: [Entry { term: last_term }],
    committed: 0,
    wakes: 1,
  }

  server.hear(1, :raft(0, Message { term: 2, body: :append(append) }))
  server.hear(from, :sleep(0, Sleep { term, log_size, wakes: 1 }))

  is_asleep = server.replicas[0].mode is :asleep
  expect server.replicas[0].node.log.committed == if is_asleep { 2 } else { 0 }
  is_asleep
}

test obeys {
  1, 2, 2, 2 => true
  1, 1, 2, 1 => false  // From an older term, though the log is the same.
  1, 3, 2, 2 => false  // From a term that the follower hasn't reached.
  1, 2, 1, 2 => false  // About a shorter log.
  1, 2, 3, 2 => false  // About a longer log.
  1, 2, 2, 1 => false  // The follower's last entry is from another term.
  2, 2, 2, 2 => false  // Not from its leader.
}

test "each restart raises the boot count, and loses the packets that hadn't left" {
  var server = follower()
  for boot in 1..=3 {
    _ = server.tick()
    server.restart()
    expect server.take_packets().is_empty()
    _ = server.tick()
    expect server.out.packets.map(packet => Int(packet.boot)) == [boot, boot]
  }
}

test "a follower that wakes for a failed leader forgets it, and so may vote at once" {
  var server = follower()
  has_restarted = each(true, false)
  if has_restarted {
    server.hear(1, :alive, boot: 1)
    expect server.run(1, [2], :leader_restarted) == [[0, 2]]
  } else {
    expect server.run(ticks.suspect, [2], :leader_suspected) == [[0, 2]]
  }

  server.hear(2, :raft(0, vote_request(:trial, term: 1)))
  expect server.out.packets.last()?.payload == :raft(0, Message { term: 1, body: :vote(:trial) })
}

// Like `follower`, but it has won group 0, and put that to sleep.
fn sleeping_leader(unlocks_first: Bool = false) -> Server {
  var server = follower(first_asleep: 1, unlocks_first: unlocks_first)
  while server.replicas[0].node.role is :follower { _ = server.run(1, [1, 2], :write) }
  server.hear(1, :raft(0, Message { term: 1, body: :vote(:trial) }))
  server.hear(1, :raft(0, Message { term: 2, body: :vote(:real) }))
  for peer in 1..=2 {
    server.hear(peer, :raft(0, Message { term: 2, body: :accepted(2) }))
  }

  expect server.run(2 * ticks.idle, [1, 2], :write).is_empty()
  server
}

test "a write, a message and a restart share one queue, which notes when each joined it" {
  var server = sleeping_leader()
  now = server.uptime
  expect server.submit(0, Write { number: 1, event: :unlock }) == :needs_waking
  server.hear(1, :raft(2, heartbeat(wakes: 2)))
  server.hear(2, :alive, boot: 1)
  expect server.queue.list().first_items(3) == [
    WakeUp { group: 0, reason: :write, queued_at: now },
    WakeUp { group: 2, reason: :leader_message, queued_at: now },
    WakeUp { group: 1, reason: :leader_restarted, queued_at: now },
  ]
}

test "a delayed sleep message doesn't silence a newer term that arrived during the sleep" {
  var server = follower()
  server.hear(1, :raft(0, heartbeat(wakes: 2, term: 3)))

  // Two packets that server 1 sent earlier arrive late, one before the group wakes and one after.
  server.hear(1, :raft(0, heartbeat(wakes: each(1, 2), term: each(1, 2))))
  expect server.run(1, [1, 2], :leader_message) == [[0]]
  server.hear(1, :sleep(0, first_sleep))
  expect server.replicas[0].mode is :awake
  expect server.replicas[0].node.term == 3
}

test "a sleeper that's told its term is over wakes for that reason, and enters the new term" {
  var server = follower()

  // Server 2 doesn't lead group 0. It's answering a request that this server sent before it slept.
  server.hear(2, :raft(0, Message { term: 2, body: :outdated }))
  expect server.run(1, [1, 2], :newer_term) == [[0]]
  expect server.replicas[0].node.term == 2
}

test "an append from before the sleep wakes nothing and gets no answer, but is a sign of life" {
  var server = follower()
  late = each(first_append(), heartbeat(wakes: 1))
  for _ in 0..3 {
    server.hear(1, :raft(0, late))
    expect server.run(ticks.suspect - 1, [2], :leader_message).is_empty()
  }

  expect server.take_packets().all(packet => packet.payload is :alive)
  expect server.run(1, [2], :leader_suspected) == [[0, 2]]
}

// Group 0 gets these from its leader, and so falls asleep, before one last heartbeat.
fn wakes_for(earlier: [Payload], last: Message) -> Bool {
  var server = follower(first_asleep: 1)
  for payload in earlier { server.hear(1, payload) }
  expect server.replicas[0].mode is :asleep and not server.queue.has(0)
  server.hear(1, :raft(0, last))
  server.queue.has(0)
}

fn slept(wakes: Size) -> Payload { :sleep(0, Sleep { ..first_sleep, wakes }) }

test wakes_for {
  [slept(2)], heartbeat(2)                         => false
  [slept(2)], heartbeat(1)                         => false  // From before an earlier sleep.
  [slept(2)], heartbeat(3)                         => true
  [slept(2)], heartbeat(1, term: 2)                => true
  [slept(2), slept(3)], heartbeat(3)               => true  // It only obeyed the first.
  [:raft(0, heartbeat(3)), slept(2)], heartbeat(3) => true  // The sleep message came late.
}

test "a follower that has woken or restarted answers a heartbeat from before its sleep" {
  var server = follower()
  if each(true, false) {
    server.restart()
  } else {
    _ = server.run(ticks.suspect, [2], :leader_suspected)
  }

  server.hear(1, :raft(0, heartbeat(wakes: 1)))
  _ = server.tick()
  answer: Payload = :raft(0, Message { term: 1, body: :accepted(1) })
  expect server.take_packets().any(packet => packet.payload == answer)
}

// An append whose write is already committed, and is neither its first entry nor its last.
fn entries_with(event: Event, wakes: Size = 2, term: Size = 1) -> Message {
  entries: List<Entry> = [
    Entry { term: 1 },
    Entry { term, write: Write { number: 1, event } },
    Entry { term, write: Write { number: 2, event: :position } },
  ]

  Message { term, body: :append(Append { after: 0, after_term: 0, entries, committed: 3, wakes }) }
}

fn Server.line(self) -> List<GroupId> { @queue.list().map(wake_up => wake_up.group) }

test "only an unlock hurries, from a scooter or a leader, and only if unlocks go first" {
  unlocks_first = each(true, false)
  event = each(Event.all)
  var server = follower(unlocks_first: unlocks_first)
  server.restart()
  if each(true, false) {
    expect server.submit(8, Write { number: 1, event }) == :not_leader(none)
  } else {
    server.hear(1, :raft(8, entries_with(event)))
  }

  expected: List<GroupId> = if unlocks_first and event is :unlock { [8, 0] } else { [0, 1] }
  expect server.run(1, [], :own_restart) == [expected]
}

test "an unlock hurries the leader or follower that it queues" {
  var server = sleeping_leader(unlocks_first: true)
  server.hear(2, :alive, boot: 1)
  server.hear(1, :raft(4, entries_with(:unlock)))
  expect server.submit(0, unlock) == :needs_waking
  expect server.line() == [4, 0, 1, 3, 5, 7, 9]
  expect server.tick().map(wake_up => wake_up.reason) == [:leader_message, :write]
}

test "more unlocks than the limit wake at the limited pace, ahead of everything else" {
  var server = follower(unlocks_first: true)
  server.restart()
  for group in [9, 4, 7, 6, 5] { _ = server.submit(GroupId(group), unlock) }
  expect server.run(1, [], :own_restart) == [[9, 4]]
  for group in [3, 5, 6, 9] { _ = server.submit(GroupId(group), unlock) }
  expect server.run(5, [], :own_restart) == [[7, 6], [5, 3], [0, 1], [2, 8]]
}

test "a sleeping follower that isn't queued only points an unlock to its leader" {
  var server = follower(unlocks_first: true)
  expect server.submit(9, unlock) == :not_leader(2) and server.line().is_empty()
  server.hear(2, :alive, boot: 1)
  expect server.line() == [1, 3, 5, 7, 9]
  expect server.submit(9, unlock) == :not_leader(2) and server.line() == [9, 1, 3, 5, 7]
}

test "a scooter's unlock hurries a replica that has already committed it" {
  var server = follower(first_asleep: 10, unlocks_first: true)
  server.hear(1, :raft(8, entries_with(:unlock)))
  server.restart()
  expect server.submit(8, unlock) == :committed and server.line().first() == 8
}

test "a heartbeat or a call for an election neither hurries a replica nor undoes its hurry" {
  message = each(heartbeat(wakes: 2), vote_request(:real, term: 2))
  var server = follower(unlocks_first: true)
  server.hear(2, :alive, boot: 1)
  server.hear(1, :raft(2, message))
  server.hear(1, :raft(4, entries_with(:unlock)))
  server.hear(1, :raft(4, message))
  expect server.line() == [4, 1, 3, 5, 7, 9, 2]
}

test "late entries that a queued replica ignores hurry nothing" {
  var server = follower(unlocks_first: true)
  server.hear(2, :alive, boot: 1)
  server.hear(1, :raft(2, heartbeat(wakes: 2)))
  server.hear(1, :raft(4, heartbeat(wakes: 2, term: 2)))

  server.hear(1, :raft(2, entries_with(:unlock, wakes: 1)))  // From before the sleep.
  server.hear(1, :raft(2, entries_with(:unlock, term: 0)))  // From an older term than its own.
  server.hear(1, :raft(4, entries_with(:unlock)))  // From an older term than the held message.
  server.hear(2, :raft(9, entries_with(:unlock)), boot: 0)  // From an earlier boot.
  expect server.line() == [1, 3, 5, 7, 9, 2, 4]
}
