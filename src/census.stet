// Which groups are active, for the report. Looking at them all in each tick would be too slow, so
// the census is told of whatever may change one, and only looks again at those.
import ./cluster_config { Config }
import ./server { Server }
import ./wake_queue { WakeUp }
import ./wire { GroupId, Packet }

// A group is active just when a running server has a replica of it that isn't asleep.
pub spec fn is_active(group: GroupId, servers: [Server], is_up: [Bool]) -> Bool {
  any id, server in servers { is_up.get(id) == true and server.is_active(group) }
}

pub type Census {
  pub readonly active: Set<GroupId> = Set(),
  pub readonly stale: List<GroupId>,  // The groups that `active` may be wrong about.
}

pub fn Census.new(groups: Size) -> Census {
  Census { stale: List.filled_by(groups, group => GroupId(group)) }
}

// Takes a server that has crashed or restarted.
pub fn Census.note_server(edit self, server: Server) { @stale += server.replicas.keys() }

// Takes what a server has just woken and sent.
pub fn Census.note_tick(edit self, woken: [WakeUp], sent: [Packet]) {
  claim every group in old @stale { @stale.has(group) }
  claim every wake_up in woken { @stale.has(wake_up.group) }
  claim every packet in sent {
    if packet.payload is :sleep(group, _) { @stale.has(group) }
  }

  for wake_up in woken { @stale.push(wake_up.group) }
  for packet in sent { @note_packet(packet) }
}

// A replica only falls asleep as it sends or gets a sleep message.
pub fn Census.note_packet(edit self, packet: Packet) {
  if packet.payload is :sleep(group, _) { @stale.push(group) }
}

// Brings `active` up to date for the stale groups.
pub fn Census.recheck(edit self, config: Config, servers: [Server], is_up: [Bool]) {
  proved require every id, server in servers { server.id == id and server.config == config }
  claim every group: GroupId {
    @active.has(group)
      == if (old @stale).has(group) {
        is_active(group, servers, is_up)
      } else {
        (old @active).has(group)
      }
  }

  for at, group in @stale {
    invariant every other: GroupId {
      @active.has(other)
        == if @stale[..at].has(other) {
          is_active(other, servers, is_up)
        } else {
          (old @active).has(other)
        }
    }

    if config.members(group).any(id => is_up[id] and servers[id].is_active(group)) {
      @active.add(group)
    } else {
      @active.swap_remove(group)
    }
  }

  @stale.clear()
}
