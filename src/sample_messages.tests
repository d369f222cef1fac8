// Messages for other tests. Unless one says otherwise, its sender's log is one entry from term 1.
import ./wire { Append, Candidacy, Message, Round, Sleep, Term, WakeCount, Write }

pub const unlock = Write { number: 1, event: :unlock }

// The first leader's, when it has only woken to start.
pub const first_sleep = Sleep { term: 1, log_size: 1, wakes: 1 }

pub fn heartbeat(wakes: WakeCount, term: Term = 1) -> Message {
  append = Append { after: 1, after_term: 1, entries: [], committed: 1, wakes }
  Message { term, body: :append(append) }
}

pub fn vote_request(round: Round, term: Term, log_size: Size = 1, last_term: Term = 1) -> Message {
  Message { term, body: :ask_vote(Candidacy { round, log_size, last_term }) }
}
