// Counts of what the servers have sent and woken. Nothing here affects what they do.
import ./wake_queue { Reason, WakeUp }
import ./wire { Payload }

pub table Traffic | label: Str {
  heartbeat       | "heartbeats"
  entries         | "log entries"
  answer          | "acknowledgments"
  election        | "elections"
  sleep           | "sleep messages"
  liveness        | "liveness signals"
}

fn traffic_of(payload: Payload) -> Traffic {
  match payload {
    :alive => :liveness
    :sleep(_, _) => :sleep
    :raft(_, message) => match message.body {
      :append(append) => if append.entries.is_empty() { :heartbeat } else { :entries }
      :accepted(_) | :refused(_) | :outdated => :answer
      :ask_vote(_) | :vote(_) => :election
    }
  }
}

pub type Tally {
  sent_by_kind: List<Int> = List.filled(Traffic.all.size, 0),
  woken_by_reason: List<Int> = List.filled(Reason.all.size, 0),
  pub readonly most_woken_at_once: Size = 0,  // By one server in one tick.
  pub readonly longest_queue_wait: Int = 0,
}

pub fn Tally.new() -> Tally { Tally {} }

pub fn Tally.sent(self, kind: Traffic) -> Int { @sent_by_kind[Int(kind)] }

pub fn Tally.total_sent(self) -> Int { @sent_by_kind.sum() }

pub fn Tally.woken(self, reason: Reason) -> Int { @woken_by_reason[Int(reason)] }

pub fn Tally.total_woken(self) -> Int { @woken_by_reason.sum() }

pub fn Tally.count_packet(edit self, payload: Payload) {
  @sent_by_kind[Int(traffic_of(payload))] += 1
}

// Takes one server's wake-ups for one tick, and that server's uptime.
pub fn Tally.count_wake_ups(edit self, woken: [WakeUp], uptime: Size) {
  @most_woken_at_once = max(@most_woken_at_once, woken.size)
  for wake_up in woken { @woken_by_reason[Int(wake_up.reason)] += 1 }
  @count_waits(woken, uptime)
}

// Takes waits that end at that uptime of their server, with or without waking.
pub fn Tally.count_waits(edit self, ended: [WakeUp], uptime: Size) {
  for wake_up in ended {
    @longest_queue_wait = max(@longest_queue_wait, uptime - wake_up.queued_at)
  }
}
