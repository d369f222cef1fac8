# Notes

## Open questions about the spec
None.

## Rules that must always hold
These hold for any day, whether it's drawn or read from a file.

1. A group never sleeps with an uncommitted entry, and its leader only puts it to sleep once every
   follower has acknowledged the whole log, whether or not that follower is still up.
2. A delayed sleep message can't silence a newer term.
3. When a server fails, every sleeping group that it led is queued for waking.
4. No server wakes more replicas in a tick than the limit.
5. A write that a scooter was told is committed is never lost, repeated or reordered.
6. Once the faults stop, every write commits, and every idle group goes back to sleep, leaving only
   the liveness signals.
7. Only the run with sleep sends liveness signals, and it sends them between every pair of servers.
8. A sleeping follower wakes for a newer term, and for just those heartbeats and log entries that
   its leader sent after the sleep message, however late or often any of them arrives. An earlier
   one isn't answered, but is still a sign of life from its server.
9. A day's file is played as written, in both runs, or refused whole. A printed day, replayed with
   the same seed and remaining options, gives the same report, however its lines are reordered.
10. A replica stays queued until it wakes or its server crashes, and waking is first come, first
    served, with one exception. With `--unlocks-first`, in both runs, an unlock hurries a replica
    that it finds queued or puts in the queue. Hurried replicas wake before all others, in the order
    that their unlocks first reached the server, and in the same tick if the limit allows.
11. The awake share leaves out no tick: each hour's "Groups awake" is the average over the ends of
    all its ticks that were played.
12. "Longest wait in a queue" leaves out no replica, even one whose wait was cut short by its
    server's crash or the run's end.

The owner doesn't require proofs of agreement between servers, or of recovery.

## Other rules that a user would notice

### Waking
- A group that wakes or is written to during a follower's outage stays awake until that server is
  back. One that's already asleep stays asleep when a follower's server fails.
- A new or restarted server wakes all its replicas, since it can't know what it missed.
- A follower that's awake under a sleeping leader calls an election, which wakes the leader. That's
  counted as "a call for an election", even if it had only restarted or missed the sleep message.
- A sleeper that's told its term is over, in answer to an old request, is counted as "news of a
  newer term".
- An unlock reaches a replica from its scooter, at any server that it tries, or among a leader's log
  entries, and hurries it even if it's already committed. A scooter's write never queues a follower.
- Log entries that a replica ignores hurry nothing. Nor do those that it drops because it holds a
  message of a newer term from the same server.

### Failures
- A crash keeps each term, vote, log and commit point, and the count of restarts. It loses the wake
  queue, messages held for sleepers, unsent packets and what the server knew of the others.
- A server whose crash starts just as another ends restarts in between, but sends nothing.
- A partition loses the packets that are due during it. One that's sent during it may arrive later.
- Scooters reach any running server directly, even one that's cut off.

### The day and its file
- A ride writes an unlock, a position every 15 seconds and a lock. Drawn rides last 3 to 25 minutes,
  and peak at 08:00 and 17:00.
- A drawn outage lasts from 1 second to 10 minutes. Those of different servers may overlap, and a
  write with no majority waits.
- A drawn ride is left out if every scooter is taken, and a drawn outage if every server has one.
- A file's lines have spaces or tabs between their parts, end in LF or CRLF, and are counted by LF.
  Blank lines are ignored. Hours have two to nine digits, and a number may have leading zeros.
- A line with a lone CR, even in a comment, is refused for that, whatever else is wrong with it. A
  comment may hold any other bytes. Elsewhere, a byte order mark makes its line bad.
- A line may start just as another ends. One that starts at or after `--length` is checked, even for
  overlaps, but left out of the day.
- A refusal names the first bad line, or else two that overlap. Overlaps of rides come first, then
  of crashes, then of partitions, and within a kind they go by number and then start.
- A printed day and the report's outages are sorted by start, then kind (crash, partition, ride),
  then number. `--print-day` simulates nothing.

### The report
- A wake-up is one server waking one replica, so a write to a sleeping group of three costs three.
  Each is counted once, under its first reason, and its wait runs from when it was first queued.
- A group counts as awake just when a running server has a replica of it that isn't asleep. A
  cut-off server is running, and a replica that hasn't woken since its server started isn't asleep.
- An outage is shown with its whole length, even if the run ends first.
- Packets between servers are counted when sent, even if they're lost. Scooters' requests aren't.
- The share that sleep saved or added is of the always-awake total. It may pass 100%, and is left
  out if that total is 0.
- An unlock's wait runs from the ride's start until the scooter is told that it's committed. One
  that's still waiting at the end shows `over` and its wait so far.
- The five slowest unlocks with sleep are listed, with ties to the earlier start and then the lower
  scooter. A run's median is of its committed unlocks, and is the longer if two are in the middle.

### Options
- The run stops at `--length`, rounded down to a second. Writes still under way are reported as
  waiting.
- A group needs at least 2 replicas. A count has to fit in 32 bits, and has no other maximum. A run
  that's refused the memory it needs exits with 102, though the system may kill it first.
