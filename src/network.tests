fn signal(from: ServerId, to: ServerId) -> Packet { Packet { from, to, boot: 0, payload: :alive } }

// Sends 1,000 packets at once, and returns how many arrive in each of the next 100 ticks.
fn arrivals(faults: Faults) -> List<Int> {
  var network = Network.new(2, faults, random.new(1)), counts = List<Int>()
  for _ in 0..1000 { network.send(signal(0, 1)) }
  for _ in 0..100 { counts.push(network.tick().size) }
  counts
}

test "a healthy network delivers each packet once, within two ticks" {
  counts = arrivals(Faults {})
  expect counts[0] > 0 and counts[1] > 0
  expect counts[..2].sum() == 1000 and counts.sum() == 1000
}

test "packets are lost and repeated as often as asked" {
  expect arrivals(Faults { loss: 100 }).sum() == 0
  expect 750 <= arrivals(Faults { loss: 20 }).sum() <= 850
  expect arrivals(Faults { repeat: 100 }).sum() == 2000
}

test "a late packet still arrives, within 15 seconds" {
  counts = arrivals(Faults { late: 100 })
  expect counts[..2].sum() < 100
  expect counts[..75].sum() == 1000
}

test "a server that's cut off neither sends nor receives, until it's reconnected" {
  var network = Network.new(3, Faults {}, random.new(1))
  network.cut_off(0)
  for packet in [signal(0, 1), signal(1, 0), signal(1, 2)] { network.send(packet) }
  expect network.tick() + network.tick() == [signal(1, 2)]

  network.reconnect(0)
  network.send(signal(0, 1))
  expect network.tick() + network.tick() == [signal(0, 1)]
}

test "a packet gets through if its sender is reconnected by the time that it's due" {
  var network = Network.new(2, Faults {}, random.new(1))
  network.cut_off(0)
  network.send(signal(0, 1))
  network.reconnect(0)
  expect network.tick() + network.tick() == [signal(0, 1)]
}
