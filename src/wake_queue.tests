fn for_write(group: GroupId) -> WakeUp { WakeUp { group, reason: :write, queued_at: 0 } }

test "groups are released in order, no more than the limit at a time" {
  var queue = WakeQueue.new()
  for group in [7, 3, 5] { queue.add(for_write(GroupId(group))) }
  expect queue.release(2) == [for_write(7), for_write(3)]
  expect queue.has(5) and not queue.has(7)
  expect queue.release(2) == [for_write(5)]
  expect queue.release(2).is_empty()
}

test "a group waits once, with its first reason, and can be queued again afterward" {
  var queue = WakeQueue.new()
  again = WakeUp { group: 1, reason: :election, queued_at: 4 }
  queue.add(for_write(1))
  queue.add(again)
  expect queue.release(9) == [for_write(1)]
  queue.add(again)
  expect queue.release(9) == [again]
}
