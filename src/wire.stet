// What servers say to each other.

pub type ServerId = Size
pub type GroupId = Size
pub type Term = Size

pub type Payload =
  | alive  // The liveness signal, which all the groups on a pair of servers share.

// `boot` counts the sender's restarts, so that even one too quick to be missed gets noticed.
pub data Packet { from: ServerId, to: ServerId, boot: Size, payload: Payload }

// The packets that a server has produced, and the network hasn't yet taken.
pub data Outbox { from: ServerId, boot: Size = 0, packets: List<Packet> = [] }

pub fn Outbox.send(edit self, to: ServerId, take payload: Payload) {
  @packets.push(Packet { from: @from, to, boot: @boot, payload })
}
