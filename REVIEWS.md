# Reviews

The owner has settled all the questions in the reviews of 61196e4 and b380b6f. README.md and NOTES.md
say what holds now.

## 2027-01-08, of 61196e4 (after `--unlocks-first`)

**No bug found.**

### What was tried
- The 23 given cases match, and so do README.md's sample report and its waits for unlocks.
- 20,000 random day files, about 70% with `--unlocks-first`. They had up to 300 scooters, 2 to 7
  servers and replicas, wake limits of 1, 2 and 8, rides and outages that touch or last one tick, and
  up to 100% of packets lost, late or repeated. Each passed its audit, kept the limit, accounted for
  every write, and had hours that add up to its totals. In the half with no lost or late packets,
  every write committed and only liveness signals were left. A fifth were printed, shuffled and
  replayed, with the same report.
- With 5,000 scooters, unlocks before, during and after suspicion and restart, for short and long
  crashes and partitions. Also 100,000 scooters, and a server that's down all day.
- A day through a link, a named pipe and standard input. A line that's cut short or repeated, odd
  numbers, times and bytes, and options at their limits.

### For the owner to decide
None of these is a bug by SPEC.md, README.md or NOTES.md, but each could hurt or mislead a user.

1. **Is it acceptable that `--unlocks-first` delays a crowd's first riders?** Hurried replicas keep
   to the wake limit, which is NOTES.md's open question. Give each of 5,000 scooters the line
   `ride N 00:00:00 00:10:00`, and use `--scooters 5000`. Without the option, 614 writes commit in
   15 s and 3,158 in 30 s. With it, 0 and 896 do. By 5 minutes, the median unlock is a little better
   with it: 39.8 s against 43.2 s.
2. **Should the option help a rider whose leader is cut off?** It may not, even for a lone rider.
   With `partition 2 00:05:00 00:06:00`, `ride 4992 00:05:04 00:09:00` and
   `--scooters 5000 --length 7m`, the unlock takes 21.8 s without the option, 22.0 s with it, and
   5.8 s always awake. Hurrying works, but the scooter waits 5 s at the cut-off leader four times.
3. **Should "Longest wait in a queue" show what hurrying costs the others?** The first start often
   hides that: on the ticket's day it's 74.8 s with the option and without. It also leaves out
   replicas that are still queued, and a steady stream of unlocks can keep them there for minutes:

       awk 'function at(t) { return sprintf("00:%02d:%04.1f", t / 300, t % 300 / 5) }
         BEGIN { print "crash 2 00:05:00 00:20:00"; for (i = 0; i < 1500; i++)
           print "ride", int(i % 200 / 2) * 5 + 3 + i % 2, at(1500 + i), at(1501 + i) }' > day.txt
       tmp/main --day day.txt --scooters 500 --wake-limit 1 --length 7m --unlocks-first

   This reports 95.2 s, and doesn't say that 60 replicas are still queued, one of them for 117 s. At
   `--length 11m` it reports 302.2 s, against 59.8 s without the option.
4. **Is a long outage too slow to play?** README.md names this cost. A printed day of 5,000 scooters
   and 25,000 rides took 56 s with `--no-baseline`, and 257 s with `crash 2 00:00:00 24:00:00` added.
5. **Should a file whose lines end in CR alone always be refused?** It is, unless it starts with a
   comment. Then the whole file is one comment, as NOTES.md allows, and is taken as a quiet day.

### What's called proved
In a scratch copy, all 197 claims were still proved with these eight slips in place. The tests caught
each one alone. README.md is corrected to call these jobs only tested.
- A write doesn't queue a sleeping leader. Nor does a call for a trial election.
- Scooters write after the servers' tick, so a hurried replica wakes a tick late.
- A write gives its replica the wrong time of joining the queue.
- A crash doesn't stop its server.
- The network ignores `--loss`.
- The always-awake run's groups sleep.
- A file is accepted although an overlap was found in it.

## 2027-01-08, of b380b6f (the same code, where the review above didn't look)

**No bug found.** README.md's account of what's proved wasn't checked again.

### What was tried
- 8,000 day files with 3 to 25 servers and up to 25 replicas: every server crashing at once, rolling
  restarts, bare and lost majorities, servers that flap at the edges of the election and suspicion
  times, and rides that start just as their group falls asleep. Half had late packets, with up to
  25% late or lost. Both runs passed the audit and committed every write. Liveness signals matched a
  count made from the file alone. With no lost or late packets, a quiet last minute had only those
  signals with sleep, and exactly one heartbeat a second for each follower without it.
- In the half without `--unlocks-first`, each report is byte for byte that of cbacef3, from before
  the ticket.
- A whole week, 100 servers, groups of 101 replicas, 300 day-long rides with and without an outage,
  and a printed day of 100,000 scooters and 500,000 rides, which reads back the same.
- Many forms of `--length`, odd file names, `..` after a link, repeated options, and output to a
  full disk, a closed descriptor and a file at its size limit.

### For the owner to decide
As above, none of these breaks SPEC.md, README.md or NOTES.md.

1. **Should `--unlocks-first` do more for a rider whose own leader crashed?** README.md gives 1.2 s
   for a rider just after a crash, but about a third of those with a replica on that server wait
   5.6 to 8.2 s, about as long as an election takes. With `crash 2 00:05:00 00:10:00`,
   `ride 4992 00:05:10 00:06:00` and `--scooters 5000 --length 7m --loss 0 --late 0`, the unlock takes
   16.4 s without the option, 6.6 s with it, and 1.2 s always awake. For each of 12 seeds, crashing
   just one of that group's three servers gave such a wait.
2. **Should "Groups awake" be counted more often than once a minute?** A regular day can make it
   quite wrong. Give scooter 0 a ride from second 01 to second 16 of every minute, and use
   `--scooters 1 --length 1h --loss 0 --late 0`. The hour shows 0.0% awake. From second 40 to second
   55, it shows 100.0%. By its heartbeats, the group is awake for 75% of both hours.
3. **Should a group whose servers are all down count as awake?** With all five servers crashed from
   01:00:00 to 02:00:00, that hour shows a full bar and 100.0% awake, beside 0 messages.
4. **Should a new rider wait behind an earlier ride's positions?** The ticket says so, but after an
   outage it can cost far more than the wake queue does. Crash servers 0 and 1 from 00:10:00 to
   02:00:00, add `ride 0 00:20:00 00:45:00` and `ride 0 02:00:10 02:05:00`, and use
   `--length 3h --unlocks-first`. The second rider waits 90.2 s, with every server up.
5. **Is `--unlocks-first` too slow to play with a huge crowd?** Give each of 100,000 scooters the line
   `ride N 00:00:00 00:10:00`, and use `--scooters 100000 --length 1m`. That takes 13 s without the
   option and 63 s with it, for a third as many messages. With 200,000 it's 33 s against 218 s, timed
   beside other runs. No real day has that many unlocks at once.
