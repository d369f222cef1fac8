import random
import ./sample_messages { first_sleep, heartbeat, unlock, vote_request }
import ./wire { Packet }

// Three replicas that wake as soon as they ask to, on a network that takes no time.
type Trio {
  replicas: List<Replica>,
  deaf: ServerId? = none,  // Packets to this one are lost.
  sent: List<Packet> = [],
}

fn Trio.post(edit self, take out: Outbox) {
  for packet in take out.take_packets() {
    @sent.push(packet)
    if packet.to == @deaf { continue }
    var replies = Outbox.new(packet.to)
    edit replica = @replicas[packet.to]
    match packet.payload {
      :raft(_, message) => if replica.receive(packet.from, message, edit replies) is :held {
        replica.wake(false, edit replies)
      }
      :sleep(_, sleep) => replica.receive_sleep(packet.from, sleep)
      :alive => panic("replicas don't send liveness signals")
    }

    @post(replies)
  }
}

fn Trio.act(edit self, id: ServerId, action: fn(edit Replica, edit Outbox)) {
  var out = Outbox.new(id)
  action(edit @replicas[id], edit out)
  @post(out)
}

fn Trio.run(edit self, tick_count: Int) {
  for _ in 0..tick_count {
    for id in 0..3 { @act(id, (edit replica, edit out) => replica.tick(edit out)) }
  }
}

fn Trio.wake(edit self, id: ServerId) {
  @act(id, (edit replica, edit out) => replica.wake(false, edit out))
}

fn Trio.write(edit self, expected: Answer) {
  @act(0, (edit replica, edit out) => { expect replica.submit(unlock, edit out) == expected })
}

fn Trio.modes(self) -> List<Mode> { @replicas.map(replica => replica.mode) }

const until_asleep = ticks.idle + ticks.heartbeat

// Replica 0 leads in term 1, and all three are awake, with one committed entry.
fn awake_trio(may_sleep: Bool = true) -> Trio {
  var trio = Trio {
    replicas: List.filled_by(3, id => {
      Replica.new(Node.new(0, id, [0, 1, 2], random.new(id)), may_sleep)
    }),
  }

  trio.wake(0)
  trio.run(2 * ticks.election + ticks.heartbeat)
  expect trio.replicas.all(replica => replica.node.leader == 0 and replica.node.log.committed == 1)
  trio
}

fn sleeping_trio() -> Trio {
  var trio = awake_trio()
  trio.run(until_asleep)
  expect trio.modes() == [:asleep, :asleep, :asleep]
  trio
}

test "an idle group sleeps, and then sends nothing" {
  var trio = sleeping_trio()
  trio.sent.clear()
  trio.run(ticks.per_hour)
  expect trio.sent.is_empty()
}

test "a group that may not sleep stays awake" {
  var trio = awake_trio(may_sleep: false)
  trio.run(2 * until_asleep)
  expect trio.modes() == [:awake, :awake, :awake]
}

test "a write wakes the group, commits without an election, and the group sleeps again" {
  var trio = sleeping_trio()
  trio.write(:needs_waking)
  trio.wake(0)
  trio.write(:replicating)
  trio.write(:committed)
  trio.run(ticks.idle - 1)
  expect trio.modes() == [:awake, :awake, :awake]

  trio.run(ticks.heartbeat + 1)
  expect trio.modes() == [:asleep, :asleep, :asleep]
  expect trio.replicas.all(replica => replica.node.term == 1 and replica.node.log.committed == 2)
}

test "a write starts the idle time again" {
  var trio = awake_trio()
  trio.run(ticks.idle / 2)
  trio.write(:replicating)
  trio.run(ticks.idle - 1)
  expect trio.modes() == [:awake, :awake, :awake]
}

test "waking starts the idle time again" {
  var trio = sleeping_trio()
  trio.wake(0)
  trio.run(ticks.idle - 1)
  expect trio.modes() == [:awake, :awake, :awake]
}

test "a message from an older term doesn't wake a sleeper" {
  var sleeper = copy sleeping_trio().replicas[each(0, 1)]
  var out = Outbox.new(sleeper.node.id)
  request = vote_request(:real, term: 0, log_size: 0, last_term: 0)
  expect sleeper.receive(2, request, edit out) == :ignored
  expect sleeper.held.is_empty()
}

test "a sleeping follower names its leader without waking" {
  var trio = sleeping_trio(), out = Outbox.new(1)
  expect trio.replicas[1].submit(unlock, edit out) == :not_leader(0)
  expect trio.replicas[1].mode is :asleep and out.packets.is_empty()
}

test "a leader stays awake until the last follower has caught up" {
  var trio = awake_trio()
  trio.deaf = 2
  trio.write(:replicating)
  trio.write(:committed)
  trio.run(3 * until_asleep)
  expect trio.replicas[0].mode is :awake

  trio.deaf = none
  trio.run(ticks.heartbeat + until_asleep)
  expect trio.modes() == [:asleep, :asleep, :asleep]
}

test "a leader that has woken doesn't sleep until it has heard from every follower" {
  var trio = sleeping_trio()
  trio.deaf = 2
  trio.wake(0)
  trio.run(3 * until_asleep)
  expect trio.modes() == [:awake, :awake, :asleep]
}

test "a follower that misses the sleep message wakes the group, which keeps its leader" {
  var trio = awake_trio()
  trio.deaf = 2
  while trio.replicas[0].mode is :awake { trio.run(1) }
  expect trio.modes() == [:asleep, :asleep, :awake]

  trio.deaf = none
  trio.run(2 * ticks.election + until_asleep)
  expect trio.modes() == [:asleep, :asleep, :asleep]
  expect trio.replicas.all(replica => replica.node.leader == 0 and replica.node.term == 1)
}

test "a trial election that the sleeping leader doesn't hear can't unseat it" {
  var trio = sleeping_trio()
  trio.deaf = 0
  trio.wake(2)
  trio.run(until_asleep)
  expect trio.modes() == [:asleep, :asleep, :awake]
  expect trio.replicas.all(replica => replica.node.term == 1)
}

test "a delayed sleep message doesn't silence a newer term, even under the same leader" {
  var follower = copy awake_trio().replicas[1], out = Outbox.new(1)
  _ = follower.receive(each(0, 2), heartbeat(wakes: 1, term: 2), edit out)
  follower.receive_sleep(0, first_sleep)
  expect follower.mode is :awake and follower.node.term == 2
}

test "a delayed sleep message doesn't hide a later write in the same term" {
  var trio = awake_trio()
  trio.write(:replicating)
  trio.replicas[1].receive_sleep(0, first_sleep)
  expect trio.replicas[1].mode is :awake and not trio.replicas[1].node.log.is_all_committed()
}

test "a sleep message doesn't commit a log of the right size from the wrong term" {
  var trio = awake_trio(), out = Outbox.new(1)
  trio.write(:replicating)
  edit follower = trio.replicas[1]
  _ = follower.receive(2, heartbeat(wakes: 1, term: 2), edit out)
  follower.receive_sleep(2, Sleep { term: 2, log_size: 2, wakes: 1 })
  expect follower.mode is :awake and follower.node.log.committed == 1
}

test "a sleeper ignores late answers, and holds a newer term until it's woken" {
  var leader = copy sleeping_trio().replicas[0], out = Outbox.new(0)
  expect leader.receive(1, Message { term: 1, body: :accepted(1) }, edit out) == :ignored

  expect leader.receive(1, vote_request(:real, term: 2), edit out) == :held
  expect leader.mode is :asleep and out.packets.is_empty()

  leader.wake(false, edit out)
  expect out.packets.last()?.payload == :raft(0, Message { term: 2, body: :vote(:real) })
}

test "a sleeper drops a message for one of a newer term that it holds from the same sender" {
  var follower = copy sleeping_trio().replicas[1], out = Outbox.new(1)
  older = Message { term: 2, body: :outdated }
  newer = Message { term: 3, body: :outdated }
  expect follower.receive(2, newer, edit out) == :held
  expect follower.receive(2, older, edit out) == :superseded and follower.held[2] == newer
  expect follower.receive(0, older, edit out) == :held

  follower.wake(false, edit out)
  expect follower.node.term == 3 and follower.receive(2, older, edit out) == :handled
}

type Step = idle | write | wake_leader | restart_follower | new_term
type Steps = List<Step> where it.size <= 8

// Replica 0 leads afterward, even in a new term.
fn Trio.take_step(edit self, step: Step) {
  match step {
    :idle => @run(until_asleep)
    :write => {
      if @replicas[0].mode is :asleep { @wake(0) }
      write = Write { number: @replicas[0].node.log.size(), event: :position }
      @act(0, (edit replica, edit out) => {
        expect replica.submit(write, edit out) is :replicating
      })
    }
    :wake_leader => {
      @run(until_asleep)
      @wake(0)
    }
    :restart_follower => {
      @replicas[1].restart()
      @wake(1)
    }
    :new_term => {
      for edit replica in @replicas { replica.restart() }
      @wake(0)
    }
  }

  @run(2 * ticks.election + ticks.heartbeat)
}

// What the sleeper would do with each append among those packets. None gets an answer as it sleeps.
fn receipts_for_appends(sleeper: Replica, packets: [Packet]) -> List<Receipt> {
  var receipts = List<Receipt>()
  for packet in packets {
    :raft(_, message) = packet.payload else continue
    if message.body is not :append(_) { continue }
    var replica = copy sleeper, out = Outbox.new(sleeper.node.id)
    receipt = replica.receive(packet.from, message, edit out)
    expect out.packets.is_empty() and replica.held.is_empty() == (receipt is :ignored)
    receipts.push(receipt)
  }

  receipts
}

// This goes by the order in which the packets were really sent, and not by what they say.
test "a sleeper wakes for just the appends that were sent after its sleep message" (steps: Steps) {
  var trio = awake_trio(), snapshots = List<Replica>()
  for step in steps + [:wake_leader, :idle] {
    snapshots.push(trio.replicas[1])
    trio.take_step(step)
  }

  // The follower, as it was at any time, wakes and gets any of its sleep messages.
  packets = trio.sent.filter(packet => packet.to == 1)
  for snapshot in snapshots {
    for at, packet in packets {
      :sleep(_, sleep) = packet.payload else continue
      var follower = copy snapshot, out = Outbox.new(1)
      follower.wake(false, edit out)
      follower.receive_sleep(packet.from, sleep)
      if follower.mode is :awake { continue }
      expect receipts_for_appends(follower, packets[..at]).all(receipt => receipt is :ignored)
      expect receipts_for_appends(follower, packets[at..]).all(receipt => receipt is :held)
    }
  }
}
