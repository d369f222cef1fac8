# Notes

## Open questions about the spec
- **Is the wake limit for each server, or for the whole cluster?** For each server, since servers
  share no counter. A wake-up is one server waking its replica of one group, whatever the reason, so
  a write to a sleeping group of three costs three wake-ups, one on each server.
- **May a group sleep while a follower is down?** No. "Once the followers are caught up" is read as
  all of them, so a group that wakes during an outage stays awake until that server is back. A group
  that's already asleep stays asleep when a follower's server fails.

## Rules that must always hold
1. A group never sleeps with an uncommitted entry, and its leader only puts it to sleep once every
   follower is caught up.
2. A delayed sleep message can't silence a newer term.
3. When a server fails, every sleeping group that it led is queued for waking.
4. No server wakes more groups in a tick than the limit.
5. A write that a scooter was told is committed is never lost, repeated or reordered.
6. Once the faults stop, every write commits, and every idle group goes back to sleep, leaving only
   the liveness signals.
