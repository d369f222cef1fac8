import ./network { Faults, Network }
import ./sample_messages { vote_request }

// One group that never sleeps, on a network of its own.
type Group {
  nodes: List<Node>,
  network: Network,
  leaders: Map<Term, ServerId> = Map(),  // Everyone who has ever led.
  history: List<Entry> = [],             // Every entry that anyone has ever committed.
}

fn Group.new(size: Size, seed: Int, faults: Faults = Faults {}) -> Group {
  members = List.filled_by(size, id => ServerId(id))
  Group {
    nodes: members.map(id => Node.new(0, id, members, random.stream(seed, id))),
    network: Network.new(size, faults, random.stream(seed, size)),
  }
}

fn Group.post(edit self, take out: Outbox) {
  for packet in take out.take_packets() { @network.send(packet) }
}

// Checks Raft's safety rules after every step that a node takes.
fn Group.run(edit self, tick_count: Int) {
  for _ in 0..tick_count {
    for packet in @network.tick() {
      :raft(_, message) = packet.payload else panic("nodes only send Raft messages")
      var out = Outbox.new(packet.to)
      @nodes[packet.to].receive(packet.from, message, edit out)
      @post(out)
      @check(packet.to)
    }

    for id in 0..@nodes.size {
      var out = Outbox.new(id)
      @nodes[id].tick(edit out)
      @post(out)
      @check(id)
    }
  }
}

fn Group.check(edit self, id: ServerId) {
  node = @nodes[id]
  if node.role is :leader { expect @leaders.get_or_insert(node.term, id) == id }
  committed = node.log.entries[..node.log.committed]
  if committed.size > @history.size { @history.extend(committed[@history.size..]) }
  expect committed == @history[..committed.size]
}

fn Group.written(self) -> List<Size> { @history.filter_map(entry => entry.write?.number) }

// Offers the next write to every node that thinks it leads.
fn Group.write(edit self) {
  write = Write { number: @written().size + 1, event: :position }
  for id in 0..@nodes.size {
    var out = Outbox.new(id)
    if @nodes[id].role is :leader { @nodes[id].propose(write, edit out) }
    @post(out)
  }
}

// The leader of the newest term that has one.
fn Group.leader(self) -> ServerId {
  leading = @nodes.filter(node => node.role is :leader)
  leading.max_by(node => node.term)?.id else panic("nobody leads")
}

const settle = 30 * ticks.per_second

test "a group elects one leader, and keeps it" (seed: u32) {
  var group = Group.new(each(2, 3, 5), seed)
  group.run(settle)
  leader = group.leader()
  term = group.nodes[leader].term
  group.run(settle)
  expect group.nodes.all(node => node.leader == leader and node.term == term)
}

test "two members that call elections together don't keep splitting the vote" {
  var group = Group.new(2, 3282792370)
  group.run(settle)
  expect group.nodes[group.leader()].term == 1
}

test "a leader that's cut off is replaced, and follows when it returns" (seed: u32) {
  var group = Group.new(3, seed)
  group.run(settle)
  first = group.leader()
  group.network.cut_off(first)
  group.run(settle)
  second = group.leader()
  expect second != first

  group.network.reconnect(first)
  group.run(settle)
  expect group.nodes.all(node => node.leader == second)
}

test "a follower that was cut off or restarted doesn't unseat the leader" (seed: u32) {
  var group = Group.new(3, seed)
  group.run(settle)
  leader = group.leader()
  term = group.nodes[leader].term
  follower = (leader + 1) % 3
  group.network.cut_off(follower)
  group.nodes[follower].restart()
  group.run(settle)
  group.network.reconnect(follower)
  group.run(settle)
  expect group.nodes.all(node => node.leader == leader and node.term == term)
}

test "a restart doesn't give a member a second vote in a term" {
  var node = Node.new(0, 0, [0, 1, 2], random.new(1)), out = Outbox.new(0)
  request = vote_request(:real, term: 1, log_size: 0, last_term: 0)
  node.receive(1, request, edit out)
  node.restart()
  node.receive(2, request, edit out)
  expect out.packets.map(packet => packet.to) == [1]
}

test "a write commits once, and only with a majority" (seed: u32) {
  var group = Group.new(3, seed)
  group.run(settle)
  leader = group.leader()
  for step in [1, 2] { group.network.cut_off((leader + step) % 3) }
  group.write()
  group.write()
  group.run(settle)
  expect group.written().is_empty()

  group.network.reconnect((leader + 1) % 3)
  group.run(settle)
  expect group.written() == [1]
}

test "a majority for an older term's entry doesn't commit it" {
  var node = Node.new(0, 0, [0, 1, 2], random.new(1)), out = Outbox.new(0)
  node.log.push(Entry { term: 1 })
  node.term = 3
  node.lead(edit out)
  node.receive(1, Message { term: 3, body: :accepted(1) }, edit out)
  expect node.log.committed == 0
  node.receive(1, Message { term: 3, body: :accepted(2) }, edit out)
  expect node.log.committed == 2
}

test "late answers don't undo what a follower has acknowledged" {
  var node = Node.new(0, 0, [0, 1], random.new(1)), out = Outbox.new(0)
  node.term = 1
  node.lead(edit out)
  node.propose(Write { number: 1, event: :unlock }, edit out)
  node.receive(1, Message { term: 1, body: :accepted(2) }, edit out)
  _ = out.take_packets()

  node.receive(1, Message { term: 1, body: each(:accepted(1), :refused(0)) }, edit out)
  expect node.is_caught_up() and out.packets.is_empty()
}

test "a follower commits only what the append shows to be the leader's" {
  var node = Node.new(0, 0, [0, 1, 2], random.new(1)), out = Outbox.new(0)
  for _ in 0..2 { node.log.push(Entry { term: 1 }) }
  append = Append { after: 1, after_term: 1, entries: [], committed: 2, wakes: 1 }
  node.receive(1, Message { term: 2, body: :append(append) }, edit out)
  expect node.log.committed == 1
}

test "Raft's rules hold through restarts and cuts on a bad network" (seed: u32) {
  size = each(3, 4, 5)
  var group = Group.new(size, seed, Faults { loss: 20, late: 20, repeat: 20 })
  var rng = random.new(seed)
  for _ in 0..100 {
    id = rng.below(size)
    match rng.below(4) {
      0 => group.nodes[id].restart()
      1 => group.network.cut_off(id)
      else => group.network.reconnect(id)
    }

    group.write()
    group.run(rng.below(ticks.election))
  }

  group.network.faults = Faults {}
  for id in 0..size { group.network.reconnect(id) }
  group.run(2 * settle)
  expect group.nodes.all(node => node.leader == group.leader())
  expect group.nodes.all(node => node.log.entries == group.history)
  expect group.written() == List.filled_by(group.written().size, at => Size(at + 1))
}
