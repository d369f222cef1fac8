// The groups that one server has yet to wake. It's first come, first served, except that those
// that have been hurried go ahead of the rest.
import ./wire { GroupId }

pub table Reason   | label: Str                  | is_leader_lost: Bool {
  write            | "a scooter's write"         | false
  leader_message   | "a message from the leader" | false
  election         | "a call for an election"    | false
  newer_term       | "news of a newer term"      | false
  leader_suspected | "leader's server suspected" | true
  leader_restarted | "leader's server restarted" | true
  own_restart      | "own server restarted"      | false
  first_start      | "first start"               | false
}

pub type Limit = Int where it >= 1

pub data WakeUp { group: GroupId, reason: Reason, queued_at: Size }

pub type WakeQueue {
  front: Deque<WakeUp> = Deque(),
  pub readonly hurried: Set<GroupId> = Set(),  // The groups in `front`.

  // A group that's hurried leaves a gap here, so that none of the others has to move.
  back: Deque<WakeUp?> = Deque(),
  tickets: Map<GroupId, Size> = Map(),  // The groups in `back`, numbered as they joined it.
  first_ticket: Size = 0,               // The number of the first place in `back`.
}
  // `hurried` is an index of the front, where no group is twice.
  claim every group in @hurried {
    any wake_up in @front.items() { wake_up.group == group }
  }

  claim every at, wake_up in @front.items() {
    @hurried.has(wake_up.group)
      and every ahead in 0..at { @front.items()[ahead].group != wake_up.group }
  }

  // Each group at the back has the ticket for its place, and no other group has one.
  claim every group, ticket in @tickets {
    0 <= ticket - @first_ticket < @back.size
      and @back.items()[ticket - @first_ticket]?.group == group
      and not @hurried.has(group)
  }

  claim every at, place in @back.items() {
    if place is some(wake_up) {
      @tickets.get(wake_up.group) is some(ticket) and ticket == @first_ticket + at
    }
  }

  // So every group that's said to be waiting really has a place in the line.
  claim every group: GroupId {
    if @has(group) {
      any wake_up in @waiting() { wake_up.group == group }
    }
  }

  // Every group in the line is said to be waiting, and none is in the line twice.
  claim every at, wake_up in @waiting() {
    @has(wake_up.group) and every ahead in 0..at { @waiting()[ahead].group != wake_up.group }
  }

  // A hurried group is never behind one that isn't hurried.
  claim every at, wake_up in @waiting() { @hurried.has(wake_up.group) == (at < @front.size) }

// The whole line, in the order that it will wake.
pub spec fn WakeQueue.waiting(self) -> [WakeUp] { @front.items() + without_gaps(@back.items()) }

spec fn without_gaps(places: [WakeUp?]) -> [WakeUp] { places.filter_map(place => place) }

// Each group that was waiting `earlier` still is, with the same reason and time of joining. Any
// that has got ahead of it since is hurried, and then it isn't itself.
pub spec fn WakeQueue.keeps_order_of(self, earlier: WakeQueue) -> Bool {
  every was_at, waiter in earlier.waiting() {
    @waiting().has(waiter) and every at, wake_up in @waiting() {
      every ahead in 0..at {
        if wake_up == waiter and not earlier.waiting()[..was_at].has(@waiting()[ahead]) {
          @hurried.has(@waiting()[ahead].group) and not @hurried.has(waiter.group)
        }
      }
    }
  }
}

pub fn WakeQueue.new() -> WakeQueue { WakeQueue {} }

pub fn WakeQueue.has(self, group: GroupId) -> Bool { @tickets.has(group) or @hurried.has(group) }

pub fn WakeQueue.list(self) -> List<WakeUp> {
  claim result == @waiting()

  @front.map(wake_up => wake_up) + @back.filter_map(place => place)
}

// A group that's already waiting keeps its place and its first reason.
pub fn WakeQueue.add(edit self, wake_up: WakeUp) {
  claim every group: GroupId {
    @has(group) == ((old self).has(group) or group == wake_up.group)
  }

  claim @waiting()
    == if (old self).has(wake_up.group) { old @waiting() } else { old @waiting() + [wake_up] }

  if @has(wake_up.group) { return }
  @tickets[wake_up.group] = @first_ticket + @back.size
  @back.push_back(wake_up)
}

// Moves a waiting group ahead of all that aren't hurried. One that's already hurried keeps its
// place.
pub fn WakeQueue.hurry(edit self, group: GroupId) {
  claim @keeps_order_of(old self)
  claim every other: GroupId { @has(other) == (old self).has(other) }
  claim every other: GroupId {
    @hurried.has(other) == ((old @hurried).has(other) or (other == group and @has(group)))
  }

  ticket = @tickets.swap_remove(group) else return
  at = ticket - @first_ticket
  moved = @back[at] else panic("a ticket's place isn't a gap")
  spec front = @front.items()
  spec back = @back.items()
  spec passed = without_gaps(back[..at])
  spec behind = without_gaps(back[at + 1..])
  proof gaps_split(back, at)
  @back.set(at, none)
  @front.push_back(moved)
  @hurried.add(group)
  proof gaps_split(@back.items(), at)
  proof moving_up(front, passed, moved, behind)
}

proof fn gaps_split(places: [WakeUp?], at: Int) {
  require 0 <= at < places.size
  claim without_gaps(places)
    == without_gaps(places[..at]) + without_gaps([places[at]]) + without_gaps(places[at + 1..])
}

// Says which place each group came from, when one has moved ahead of those in `passed`.
proof fn moving_up(front: [WakeUp], passed: [WakeUp], moved: WakeUp, behind: [WakeUp]) {
  claim every at, wake_up in front + [moved] + passed + behind {
    moved_from = front.size + passed.size
    was_at = if at == front.size { moved_from } else { at - Int(front.size < at <= moved_from) }
    wake_up == (front + passed + [moved] + behind)[was_at]
  }
}

// Removes and returns the groups at the front of the line.
pub fn WakeQueue.release(edit self, limit: Limit) -> List<WakeUp> {
  claim result.size == min(limit, old @waiting().size)
  claim result + @waiting() == old @waiting()

  // No group drops out without being released.
  claim every group: GroupId {
    if (old self).has(group) {
      @has(group) or any wake_up in result { wake_up.group == group }
    }
  }

  // A released group can be queued again.
  claim every group: GroupId {
    if @has(group) {
      (old self).has(group) and every wake_up in result { wake_up.group != group }
    }
  }

  // One that the limit holds back is still hurried.
  claim every group: GroupId {
    @hurried.has(group) == ((old @hurried).has(group) and @has(group))
  }

  var released = List<WakeUp>()
  while released.size < limit {
    wake_up = @pop() else break
    released.push(wake_up)
  }

  released
}

fn WakeQueue.pop(edit self) -> WakeUp? {
  claim match result {
    some(first) => [first] + @waiting() == old @waiting()
    none => @waiting().is_empty() and (old self).waiting().is_empty()
  }

  claim every group: GroupId {
    is_left = result?.group != group
    @has(group) == (is_left and (old self).has(group))
      and @hurried.has(group) == (is_left and (old @hurried).has(group))
  }

  if @front.pop_front() is some(wake_up) {
    @hurried.swap_remove(wake_up.group)
    return wake_up
  }

  while @back.pop_front() is some(place) {
    @first_ticket += 1
    if place is some(wake_up) {
      @tickets.swap_remove(wake_up.group)
      return wake_up
    }
  }

  none
}
