# Notes

## Open questions about the spec
None.

## Rules that must always hold
1. A group never sleeps with an uncommitted entry, and its leader only puts it to sleep once every
   follower has acknowledged the whole log, whether or not that follower is still up. A majority
   isn't enough.
2. A delayed sleep message can't silence a newer term.
3. When a server fails, every sleeping group that it led is queued for waking.
4. No server wakes more groups in a tick than the limit. The limit is for each server, so five
   servers with a limit of 8 can make 40 wake-ups in a tick.
5. A write that a scooter was told is committed is never lost, repeated or reordered.
6. Once the faults stop, every write commits, and every idle group goes back to sleep, leaving only
   the liveness signals.
7. Liveness signals are only charged to the run with sleep, which sends them between every pair of
   servers. The always-awake run sends none.
8. No heartbeat or log entries sent before a sleep message wake a follower that's asleep by that
   message, however late or often they arrive. It isn't queued and sends no answer, but the packet
   is still a sign of life from its server.
9. A follower never sleeps through a leader that has really woken, or through a newer term. A
   heartbeat or log entries sent after the sleep message wake it, even if the term and the log are
   unchanged, and even if the sleep message itself came late.
10. A printed day, replayed with the same seed and remaining options, gives exactly the same report,
    however its lines are reordered. So chance in the servers and the network starts from the seed
    alone, whether the day was drawn or read.
11. A day's file is played as written, in both runs, or refused whole. No ride or outage is lost to
    its line ends.
12. Every rule on sleeping, waking and confirmed writes holds for any accepted file.
13. A hurried replica never waits behind one that isn't hurried.
14. A replica that's passed stays queued until it wakes or its server crashes.
15. Without `--unlocks-first`, nothing is hurried, and waking is first come, first served.
16. The awake share leaves out no tick, and the longest wait leaves out no replica that was ever
    queued.

The owner doesn't require proofs of agreement between servers, or of recovery.

## Other rules that a user would notice
- A wake-up is one server waking its replica of one group, whatever the reason, so a write to a
  sleeping group of three costs three wake-ups, one on each server.
- A group that wakes or is written to during a follower's outage stays awake until that server is
  back. One that's already asleep stays asleep when a follower's server fails.
- A crash loses nothing that was on disk: each term, vote, log and commit point, and the boot count.
  It loses the wake queue, messages held for sleepers, and what the server knew of the others.
- A restarted server wakes all its replicas, since it can't know what it missed. So does a new one,
  which the report counts as "first start".
- A group that's already queued keeps its place unless it's hurried. Either way it's counted once,
  under its first reason, and its wait runs from when it first joined.
- A write that hurries nothing waits its turn in the same queue as everything else, so a low limit
  slows writes after a restart.
- With `--unlocks-first`, in both runs, an unlock hurries a replica that it finds queued or puts in
  the queue. Nothing else hurries one, and hurrying queues nothing.
- Hurried replicas wake first, in the order that their unlocks first reached the server, and so in
  the same tick if the limit allows. Any beyond it stay at the front, in order, even though that can
  delay a crowd's first riders. Those that they pass keep their order.
- An unlock reaches a replica from its scooter, at any server that it tries, or among a leader's log
  entries. Either way it hurries even if it's already committed. One that's behind an earlier write
  of its scooter isn't sent yet.
- Log entries that a replica ignores hurry nothing. That includes those that it drops because it
  already holds a message of a newer term from the same server.
- A follower that's awake under a sleeping leader calls an election, which wakes the leader. That's
  counted as "a call for an election", even if the follower had only restarted or missed the sleep
  message.
- A sleeper that's told its term is over, in answer to an old request, is counted as "news of a
  newer term".
- "Groups awake" and its bar are the average share of groups awake at the end of every tick of that
  hour, or of the part that was played. The bar is rounded up.
- A group counts as awake just when a running server has a replica of it that isn't asleep. A
  cut-off server is running, and a replica that hasn't woken since its server started isn't asleep.
- "Longest wait in a queue" includes a wait that ends without waking, up to the end of the run or to
  its server's crash. A replica that's queued for all of a 2-second run waited 2.0 s.
- A ride writes an unlock, a position every 15 seconds and a lock. Drawn rides last 3 to 25 minutes,
  and peak at 08:00 and 17:00.
- A drawn outage lasts from 1 second to 10 minutes. Those of different servers may overlap, and a
  write with no majority waits.
- A drawn ride is left out if every scooter is taken, and a drawn outage if every server already has
  one. The report shows those that began, and an outage's whole length even if the run ends first.
- A server whose crash starts just as another ends restarts in between, but sends nothing.
- A line of a day's file that starts at or after `--length` can still overlap another, which refuses
  the file.
- A comment may hold any bytes but a lone CR. Elsewhere, a byte order mark makes its line bad too. A
  scooter's or server's number may have leading zeros.
- A line with a lone CR is refused for that, whatever else is wrong with it.
- A partition loses the packets that are due during it. One that's sent during it may arrive later.
- Scooters reach any running server directly, even one that's cut off. Their requests aren't counted
  as messages. Packets between servers are counted when sent, even if they're lost.
- The share that sleep saved or added is of the always-awake total. It may pass 100%, and is left
  out if that total is 0.
- The run stops at `--length`, rounded down to a second. Writes still under way are reported as
  waiting.
- A group needs at least 2 replicas. A count has to fit in 32 bits, and has no other maximum. A run
  that's refused the memory it needs exits with 102, though the system may kill it first.
