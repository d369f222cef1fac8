fn for_write(group: GroupId) -> WakeUp { WakeUp { group, reason: :write, queued_at: 0 } }

test "groups are released in order, no more than the limit at a time" {
  var queue = WakeQueue.new()
  for group in [7, 3, 5] { queue.add(for_write(GroupId(group))) }
  expect queue.release(2) == [for_write(7), for_write(3)]
  expect queue.has(5) and not queue.has(7)
  expect queue.release(2) == [for_write(5)]
  expect queue.release(2).is_empty()
}

test "a group waits once, with its first reason, and can be queued again afterward" {
  var queue = WakeQueue.new()
  again = WakeUp { group: 1, reason: :election, queued_at: 4 }
  queue.add(for_write(1))
  queue.add(again)
  expect queue.release(9) == [for_write(1)]
  queue.add(again)
  expect queue.release(9) == [again]
}

fn WakeQueue.release_groups(edit self, limit: Limit) -> List<GroupId> {
  @release(limit).map(wake_up => wake_up.group)
}

test "hurried groups go first, in the order that they were first hurried, and within the limit" {
  var queue = WakeQueue.new()
  for group in 0..7 { queue.add(for_write(group)) }
  for group in [5, 2, 4, 5] { queue.hurry(GroupId(group)) }
  expect queue.release_groups(2) == [5, 2]
  queue.hurry(6)
  queue.hurry(4)
  expect queue.release_groups(9) == [4, 6, 0, 1, 3]
}

test "a hurried group keeps its first reason, and the time that it joined" {
  var queue = WakeQueue.new()
  first = WakeUp { group: 2, reason: :election, queued_at: 4 }
  queue.add(for_write(1))
  queue.add(first)
  queue.hurry(2)
  queue.add(for_write(2))
  expect queue.release(9) == [first, for_write(1)]
}

test "hurrying queues nothing, and doesn't carry over to a group's next wait" {
  var queue = WakeQueue.new()
  queue.add(for_write(2))
  queue.hurry(2)
  queue.hurry(3)
  expect queue.release_groups(9) == [2]
  for group in 1..=3 { queue.add(for_write(group)) }
  expect queue.release_groups(9) == [1, 2, 3]
}

type FewGroups = Int where 0 <= it < 5
type SmallLimit = Int where 1 <= it <= 3
type Call = add(FewGroups, Reason) | hurry(FewGroups) | release(SmallLimit)

test "a queue agrees with a plain list" (calls: List<Call>) {
  var queue = WakeQueue.new(), model = List<WakeUp>(), hurried_count = 0
  for now, call in calls {
    match call {
      :add(group, reason) => {
        wake_up = WakeUp { group, reason, queued_at: now }
        queue.add(wake_up)
        if not model.any(other => other.group == group) { model.push(wake_up) }
      }
      :hurry(group) => {
        queue.hurry(group)
        if model.find_where(other => other.group == group) is some(at) and at >= hurried_count {
          moved = model.remove(at)
          model.insert(hurried_count, moved)
          hurried_count += 1
        }
      }
      :release(limit) => {
        expect queue.release(limit) == model.first_items(limit)
        model.remove_range(0, min(limit, model.size))
        hurried_count = max(hurried_count - limit, 0)
      }
    }

    for group in 0..5 {
      expect queue.has(group) == model.any(other => other.group == group)
    }
  }

  expect queue.release(9) == model
}
