// The ticks, out of the next 100, on which server 1 becomes a suspect.
fn alarms(edit liveness: Liveness) -> List<Int> {
  var raised = List<Int>()
  for tick in 1..=100 {
    if liveness.miss(1) { raised.push(tick) }
  }

  raised
}

test "four seconds of silence raise one alarm, and a packet arms it again" {
  var liveness = Liveness.new(2)
  expect alarms(edit liveness) == [20]
  expect liveness.suspects(1) and not liveness.suspects(0)

  expect liveness.hear(1, 0) == :same_boot
  expect not liveness.suspects(1)
  expect alarms(edit liveness) == [20]
}

test "a restart is reported once, and packets from before it are no sign of life" {
  var liveness = Liveness.new(2)
  expect liveness.hear(1, 2) == :restarted
  expect liveness.hear(1, 2) == :same_boot

  _ = alarms(edit liveness)
  expect liveness.hear(1, 1) == :earlier_boot
  expect liveness.suspects(1)
}
