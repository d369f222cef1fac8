// The groups that one server has yet to wake. It's first come, first served, except that those
// that have been hurried go ahead of the rest.
import ./wire { GroupId }

pub table Reason   | label: Str                  | is_leader_lost: Bool {
  write            | "a scooter's write"         | false
  leader_message   | "a message from the leader" | false
  election         | "a call for an election"    | false
  newer_term       | "news of a newer term"      | false
  leader_suspected | "leader's server suspected" | true
  leader_restarted | "leader's server restarted" | true
  own_restart      | "own server restarted"      | false
  first_start      | "first start"               | false
}

pub type Limit = Int where it >= 1

pub data WakeUp { group: GroupId, reason: Reason, queued_at: Size }

pub type WakeQueue {
  pub readonly waiting: List<WakeUp> = [],
  groups: Set<GroupId> = Set(),
  pub readonly hurried: Set<GroupId> = Set(),  // These are at the front of the line.
}
  // `groups` is an index, and every group in it really has a place in the line.
  claim every group in @groups {
    any wake_up in @waiting { wake_up.group == group }
  }

  // Every group in the line is in the index, and none is in the line twice.
  claim every at, wake_up in @waiting {
    @groups.has(wake_up.group) and every ahead in 0..at { @waiting[ahead].group != wake_up.group }
  }

  // A hurried group is waiting, and never behind one that isn't hurried.
  claim every group in @hurried { @groups.has(group) }
  claim @hurried.size <= @waiting.size
  claim every at, wake_up in @waiting { @hurried.has(wake_up.group) == (at < @hurried.size) }

// Each group that was waiting `earlier` still is, with the same reason and time of joining. Any
// that has got ahead of it since is hurried, and then it isn't itself.
pub spec fn WakeQueue.keeps_order_of(self, earlier: WakeQueue) -> Bool {
  every was_at, waiter in earlier.waiting {
    @waiting.has(waiter) and every at, wake_up in @waiting {
      every ahead in 0..at {
        if wake_up == waiter and not earlier.waiting[..was_at].has(@waiting[ahead]) {
          @hurried.has(@waiting[ahead].group) and not @hurried.has(waiter.group)
        }
      }
    }
  }
}

pub fn WakeQueue.new() -> WakeQueue { WakeQueue {} }

pub fn WakeQueue.has(self, group: GroupId) -> Bool { @groups.has(group) }

// A group that's already waiting keeps its place and its first reason.
pub fn WakeQueue.add(edit self, wake_up: WakeUp) {
  claim every group: GroupId {
    @has(group) == ((old self).has(group) or group == wake_up.group)
  }

  claim @waiting
    == if (old self).has(wake_up.group) { old @waiting } else { old @waiting + [wake_up] }

  if @groups.has(wake_up.group) { return }
  @groups.add(wake_up.group)
  @waiting.push(wake_up)
}

// Moves a waiting group ahead of all that aren't hurried. One that's already hurried keeps its
// place.
pub fn WakeQueue.hurry(edit self, group: GroupId) {
  claim @keeps_order_of(old self) and @groups == old @groups
  claim every other: GroupId {
    @hurried.has(other) == ((old @hurried).has(other) or (other == group and @has(group)))
  }

  if not @groups.has(group) or @hurried.has(group) { return }
  at = @waiting.find_where(wake_up => wake_up.group == group)
    else panic("every group in the index has a place in the line")
  moved = @waiting.remove(at)
  @waiting.insert(@hurried.size, moved)
  @hurried.add(group)
}

// Removes and returns the groups at the front of the line.
pub fn WakeQueue.release(edit self, limit: Limit) -> List<WakeUp> {
  claim result.size == min(limit, old @waiting.size)
  claim result + @waiting == old @waiting

  // No group drops out without being released.
  claim every group: GroupId {
    if (old self).has(group) {
      @has(group) or any wake_up in result { wake_up.group == group }
    }
  }

  // A released group can be queued again.
  claim every group: GroupId {
    if @has(group) {
      (old self).has(group) and every wake_up in result { wake_up.group != group }
    }
  }

  // One that the limit holds back is still hurried.
  claim every group: GroupId {
    @hurried.has(group) == ((old @hurried).has(group) and @has(group))
  }

  count = min(limit, @waiting.size)
  released = copy @waiting[..count]
  @waiting.remove_range(0, count)
  for at, wake_up in released {
    invariant @hurried.size == max(old @hurried.size - at, 0)
    invariant every group: GroupId {
      @hurried.has(group) == ((old @hurried).has(group) and @groups.has(group))
    }

    invariant every group: GroupId {
      @groups.has(group)
        == ((old @groups).has(group) and every done in released[..at] { done.group != group })
    }

    @groups.swap_remove(wake_up.group)
    @hurried.swap_remove(wake_up.group)
  }

  released
}
