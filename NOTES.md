# Notes

## Open questions about the spec
- **Is the wake limit for each server, or for the whole cluster?** For each server, since servers
  share no counter. A wake-up is one server waking its replica of one group, whatever the reason, so
  a write to a sleeping group of three costs three wake-ups, one on each server.
- **May a group sleep while a follower is down?** No. "Once the followers are caught up" is read as
  all of them, so a group that wakes during an outage stays awake until that server is back. A group
  that's already asleep stays asleep when a follower's server fails.

## Rules that must always hold
1. A group never sleeps with an uncommitted entry, and its leader only puts it to sleep once every
   follower is caught up.
2. A delayed sleep message can't silence a newer term.
3. When a server fails, every sleeping group that it led is queued for waking.
4. No server wakes more groups in a tick than the limit.
5. A write that a scooter was told is committed is never lost, repeated or reordered.
6. Once the faults stop, every write commits, and every idle group goes back to sleep, leaving only
   the liveness signals.

## Other rules that a user would notice
- A crash loses nothing that was on disk: each term, vote, log and commit point, and the boot count.
  It loses the wake queue, messages held for sleepers, and what the server knew of the others.
- A restarted server wakes all its replicas, since it can't know what it missed. So does a new one,
  which the report counts as "first start".
- A group that's already queued keeps its place, and is reported under its first reason.
- A write waits its turn in the same queue as everything else, so a low limit slows writes after a
  restart.
- A follower that misses a sleep message calls an election, which wakes the leader. That's counted
  as "a call for an election".
- A ride lasts 3 to 25 minutes, and writes an unlock, a position every 15 seconds and a lock. Rides
  peak at 08:00 and 17:00.
- An outage lasts from 1 second to 10 minutes. Those of different servers may overlap, and a write
  with no majority waits.
- A ride is left out if every scooter is taken, and an outage if every server already has one. The
  report shows those that took place.
- Scooters reach any running server directly, even one that's cut off. Their requests aren't counted
  as messages. Packets between servers are counted when sent, even if they're lost.
- The run stops at `--length`, rounded down to a second. Writes still under way are reported as
  waiting.
- A group needs at least 2 replicas. A count has to fit in 32 bits, and a run that's too large for
  memory exits with 102.
