// The scooters. Each sends its writes one at a time, and repeats each until it's committed.
import ./cluster { Cluster }
import ./cluster_config { Config }
import ./log { Log }
import ./ticks
import ./wire { Entry, Event, GroupId, ServerId, Write }

data Made { write: Write, at: Size }

// How long a rider waited for an unlock, or has waited so far if it isn't committed.
pub data Unlock { scooter: GroupId, start: Size, wait: Int, is_committed: Bool }

type Scooter {
  members: List<ServerId>,
  target: Size = 0,  // The position in `members` of the server to try next.
  waited: Size = 0,
  made: List<Made> = [],
  confirmed: Size = 0,  // How many of those it's been told are committed.
}

// Scooter n writes to group n.
pub type Fleet {
  scooters: List<Scooter>,
  pub readonly latencies: List<Int> = [],  // For each confirmed write, the ticks that it took.
  confirmed_unlocks: List<Unlock> = [],
}

pub fn Fleet.new(config: Config) -> Fleet {
  Fleet { scooters: List.filled_by(config.groups, id => Scooter { members: config.members(id) }) }
}

pub fn Fleet.record(edit self, id: GroupId, event: Event, now: Size) {
  edit scooter = @scooters[id]
  write = Write { number: scooter.made.size + 1, event }
  scooter.made.push(Made { write, at: now })
}

pub fn Fleet.unconfirmed(self) -> Int {
  @scooters.sum(scooter => scooter.made.size - scooter.confirmed)
}

// One for each ride that has started.
pub fn Fleet.unlocks(self, now: Size) -> List<Unlock> {
  var unlocks = @confirmed_unlocks
  for id, scooter in @scooters {
    for made in scooter.made[scooter.confirmed..] {
      if made.write.event is :unlock { unlocks.push(made.as_unlock(id, now, is_committed: false)) }
    }
  }

  unlocks
}

fn Made.as_unlock(self, scooter: GroupId, now: Size, is_committed: Bool) -> Unlock {
  Unlock { scooter, start: @at, wait: now - @at, is_committed }
}

pub fn Fleet.tick(edit self, edit cluster: Cluster) {
  for id, edit scooter in @scooters {
    made = scooter.made.get(scooter.confirmed) else continue
    answer = cluster.submit(scooter.members[scooter.target], id, made.write)
    match answer else :not_leader(none) {
      :committed => {
        @latencies.push(cluster.now - made.at)
        if made.write.event is :unlock {
          @confirmed_unlocks.push(made.as_unlock(id, cluster.now, is_committed: true))
        }

        scooter.confirmed += 1
        scooter.waited = 0
      }
      :replicating | :needs_waking => {
        scooter.waited += 1
        if scooter.waited >= ticks.patience { scooter.turn_to(none) }
      }
      :not_leader(leader) => scooter.turn_to(leader)
    }
  }
}

// With no leader to go to, it tries the next member.
fn Scooter.turn_to(edit self, leader: ServerId?) {
  @waited = 0
  @target = match leader {
    some(server) => @members.find(server) else panic("a group's leader is one of its members")
    none => (@target + 1) % @members.size
  }
}

// Returns the first scooter whose replicas have lost, repeated or reordered a write, if any has.
pub fn Fleet.find_damaged_log(self, cluster: Cluster) -> GroupId? {
  for id, scooter in @scooters {
    logs = scooter.members.map(server => cluster.replica(server, id).node.log)
    made = scooter.made.map(each_made => each_made.write)
    if not are_intact(logs, made, made[..scooter.confirmed]) { return id }
  }

  none
}

fn are_intact(logs: [Log], made: [Write], confirmed: [Write]) -> Bool {
  spec holders =
    logs.count(log => confirmed.is_prefix_of(log.entries.filter_map(entry => entry.write)))

  // The audit passes just when more members hold every confirmed write than don't, and each has
  // committed only the scooter's writes, once each and in order.
  claim result
    == (holders > logs.size - holders and every log in logs {
      log.entries[..log.committed].filter_map(entry => entry.write).is_prefix_of(made)
    })

  logs.all(log => is_prefix(writes_in(log.entries[..log.committed]), made))
    and 2 * logs.count(log => is_prefix(confirmed, writes_in(log.entries))) > logs.size
}

fn writes_in(entries: [Entry]) -> List<Write> { entries.filter_map(entry => entry.write) }

fn is_prefix(part: [Write], whole: [Write]) -> Bool { whole.first_items(part.size) == part }
