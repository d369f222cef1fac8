// What one server believes about the others. This stands in for the heartbeats of sleeping groups.
import ./ticks
import ./wire { ServerId }

pub type Sender =
  | same_boot
  | restarted     // It has restarted since we last heard from it, so it no longer leads anything.
  | earlier_boot  // The packet was sent before a restart that we already know of.

pub data Contact { boot: Size = 0, silent_ticks: Size = 0 }

pub type Liveness { pub readonly contacts: List<Contact> }

pub fn Liveness.new(servers: Size) -> Liveness {
  Liveness { contacts: List.filled(servers, Contact {}) }
}

pub fn Liveness.suspects(self, server: ServerId) -> Bool {
  @contacts[server].silent_ticks >= ticks.suspect
}

// Any packet counts as a sign of life. So if a delayed sleep message puts a group to sleep under a
// dead leader, it also clears the suspicion, which then comes back and wakes that group again.
pub fn Liveness.hear(edit self, from: ServerId, boot: Size) -> Sender {
  known_boot = @contacts[from].boot
  if boot < known_boot { return :earlier_boot }
  @contacts[from] = Contact { boot }
  if boot > known_boot { :restarted } else { :same_boot }
}

// Counts a tick of silence, and returns true if that's the one that makes the server a suspect.
pub fn Liveness.miss(edit self, server: ServerId) -> Bool {
  if @suspects(server) { return false }
  @contacts[server].silent_ticks += 1
  @suspects(server)
}
