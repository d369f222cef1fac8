// A replica's copy of one scooter's log. A position in it is given as the size of the part before.
import ./wire { Entry, Term, Write }

pub type Log { pub readonly entries: List<Entry> = [], pub readonly committed: Size = 0 }
  where committed <= entries.size
  // What's committed is never taken back or rewritten.
  claim every method { @keeps_committed(old self) }

pub spec fn Log.keeps_committed(self, earlier: Log) -> Bool {
  @committed >= earlier.committed
    and every at in 0..earlier.committed { @entries[at] == earlier.entries[at] }
}

pub fn Log.new() -> Log { Log {} }

pub fn Log.size(self) -> Size { @entries.size }

pub fn Log.is_all_committed(self) -> Bool { @committed == @entries.size }

// The term of the last of the first `size` entries, or 0 if that's none of them.
pub fn Log.term_before(self, size: Size) -> Term {
  require size <= @entries.size

  if size == 0 { 0 } else { @entries[size - 1].term }
}

pub fn Log.last_term(self) -> Term { @term_before(@entries.size) }

// By Raft's log matching rule, this means that the first `size` entries are the leader's.
pub fn Log.matches(self, size: Size, term: Term) -> Bool {
  size <= @entries.size and @term_before(size) == term
}

// A scooter numbers its writes in order, so a later one implies this one.
pub fn Log.has_write(self, write: Write) -> Bool { reaches(@entries, write) }

pub fn Log.has_committed(self, write: Write) -> Bool {
  claim if result {
    any entry in @entries[..@committed] {
      entry.write is some(held) and held.number >= write.number
    }
  }

  reaches(@entries[..@committed], write)
}

fn reaches(entries: [Entry], write: Write) -> Bool {
  for entry in reverse entries {
    if entry.write is some(last) { return last.number >= write.number }
  }

  false
}

pub fn Log.push(edit self, entry: Entry) { @entries.push(entry) }

// Puts the leader's entries after the first `after`. Later entries are only dropped if they
// conflict, since this may be an old message that has fewer than we've already acknowledged.
pub fn Log.merge(edit self, after: Size, entries: [Entry]) {
  require after <= @entries.size
  claim @committed == old @committed and @entries.size >= after + entries.size
  claim @entries[..after] == (old @entries)[..after]
  claim every offset, entry in entries { @entries[after + offset].term == entry.term }

  // An entry is stored whole, unless one from its term is already there.
  claim every offset, entry in entries {
    stored = @entries[after + offset]
    stored == entry or (old @entries).get(after + offset) == stored
  }

  // Nothing is dropped without a conflict.
  claim (old @entries).is_prefix_of(@entries) or any offset, entry in entries {
    (old @entries).get(after + offset) is some(own) and own.term != entry.term
  }

  for offset, entry in entries {
    invariant every place, stored in @entries {
      (old @entries).get(place) == stored or entries.get(place - after) == stored
    }

    at = after + offset
    if at < @entries.size {
      if @entries[at].term == entry.term { continue }
      if at < @committed { panic("no leader disagrees with a committed entry") }
      @entries.truncate(at)
    }

    @entries.push(entry)
  }
}

// News of a commit may be old, and then it changes nothing.
pub fn Log.commit(edit self, size: Size) {
  require size <= @entries.size

  @committed = max(@committed, size)
}
