// A simulated network, which loses, delays, reorders and repeats packets, and can cut a server off.
import random
import ./ticks
import ./wire { Packet, ServerId }

pub type Percent = Int where 0 <= it <= 100

// How often each fault strikes a packet.
pub data Faults { loss: Percent = 0, late: Percent = 0, repeat: Percent = 0 }

pub const max_usual_delay = 2

// This is longer than an election takes, so a late packet can arrive in a newer term.
pub const max_late_delay = 15 * ticks.per_second

pub type Network {
  pub faults: Faults,
  rng: random.Rng,
  in_flight: Deque<List<Packet>>,  // The packets for each tick to come, soonest first.
  is_cut_off: List<Bool>,
}

pub fn Network.new(servers: Size, faults: Faults, take rng: random.Rng) -> Network {
  Network {
    faults,
    rng,
    in_flight: Deque.of(List.filled(max_late_delay, List<Packet>())),
    is_cut_off: List.filled(servers, false),
  }
}

// A server that's cut off keeps running, but a packet to or from it that's due meanwhile is lost.
pub fn Network.cut_off(edit self, server: ServerId) { @is_cut_off[server] = true }

pub fn Network.reconnect(edit self, server: ServerId) { @is_cut_off[server] = false }

pub fn Network.send(edit self, take packet: Packet) {
  if @strikes(@faults.loss) { return }
  if @strikes(@faults.repeat) { @schedule(packet) }
  @schedule(packet)
}

// Moves on by one tick, and returns the packets that arrive in it.
pub fn Network.tick(edit self) -> List<Packet> {
  var arrived = @in_flight.pop_front() else panic("each tick puts back the list that it takes")
  @in_flight.push_back([])
  arrived.retain(packet => not @is_cut_off[packet.from] and not @is_cut_off[packet.to])
  arrived
}

fn Network.strikes(edit self, chance: Percent) -> Bool { chance > 0 and @rng.below(100) < chance }

fn Network.schedule(edit self, take packet: Packet) {
  longest = if @strikes(@faults.late) { max_late_delay } else { max_usual_delay }
  slot = @rng.below(longest)
  @in_flight[slot].push(packet)
}
