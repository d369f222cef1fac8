// What servers say to each other.

pub type ServerId = Size
pub type GroupId = Size
pub type Term = Size

pub type Event = unlock | position | lock

// Each scooter numbers its writes from 1, so that a retry can be recognized.
pub data Write { number: Size, event: Event }

// A new leader begins its term with an entry that has no write.
pub data Entry { term: Term, write: Write? = none }

// A trial asks whether the candidate would win, before it disturbs the group with a new term.
pub type Round = trial | real

pub data Candidacy { round: Round, log_size: Size, last_term: Term }

// How many times a replica has woken since its server booted. A leader puts this on its appends and
// sleep messages, so within a term, an append was sent after a sleep just if its count is higher.
pub type WakeCount = Size

// The leader's entries that follow its first `after`, the last of which is from `after_term`.
pub data Append {
  after: Size,
  after_term: Term,
  entries: List<Entry>,
  committed: Size,
  wakes: WakeCount,
}

pub type Body =
  | ask_vote(Candidacy)
  | vote(Round)
  | append(Append)  // With no entries, this is a heartbeat.
  | accepted(Size)  // The follower's log matches the leader's for this many entries.
  | refused(Size)   // The append didn't fit, and the leader should resend from here.
  | outdated        // The answer to a request from an older term.

// Whether the sender is waiting for the receiver to act, rather than answering it.
pub fn Body.is_request(self) -> Bool {
  match self {
    :ask_vote(_) | :append(_) => true
    :vote(_) | :accepted(_) | :refused(_) | :outdated => false
  }
}

pub fn Body.has_unlock(self) -> Bool {
  self is :append(append) and append.entries.any(entry => entry.write?.event == :unlock)
}

// A Raft message from one replica of a group to another.
pub data Message { term: Term, body: Body }

// From the leader of `term`: every member has all of its log, and all of that is committed.
pub data Sleep { term: Term, log_size: Size, wakes: WakeCount }

pub type Payload =
  | alive  // The liveness signal, which all the groups on a pair of servers share.
  | raft(GroupId, Message)
  | sleep(GroupId, Sleep)

// `boot` counts the sender's restarts, so that even one too quick to be missed gets noticed.
pub data Packet { from: ServerId, to: ServerId, boot: Size, payload: Payload }

pub spec fn Packet.is_sleep_for(self, group: GroupId) -> Bool {
  @payload is :sleep(addressed, _) and addressed == group
}

// The packets that a server has produced, and the network hasn't yet taken.
pub type Outbox {
  pub readonly from: ServerId,
  pub readonly boot: Size = 0,
  pub readonly packets: List<Packet> = [],
}
  claim every packet in @packets { packet.from == @from and packet.boot == @boot }

pub fn Outbox.new(from: ServerId, boot: Size = 0) -> Outbox { Outbox { from, boot } }

pub fn Outbox.send_alive(edit self, to: ServerId) { @send(to, :alive) }

pub fn Outbox.send_raft(edit self, to: ServerId, group: GroupId, take message: Message) {
  @send(to, :raft(group, message))
}

pub fn Outbox.send_sleep(edit self, to: ServerId, group: GroupId, sleep: Sleep) {
  @send(to, :sleep(group, sleep))
}

fn Outbox.send(edit self, to: ServerId, take payload: Payload) {
  @packets.push(Packet { from: @from, to, boot: @boot, payload })
}

pub fn Outbox.take_packets(edit self) -> List<Packet> { replace(edit @packets, []) }

pub spec fn Outbox.sleep_packets(self) -> [Packet] {
  @packets.filter(packet => packet.payload is :sleep(_, _))
}
