#!/bin/sh
# Runs the built program, $PROGRAM, on full days, and checks its output. It starts in an empty
# folder.
set -eu

expect_line() {
  grep -qE -- "$2" "$1" || { echo "expected '$2' in:"; cat "$1"; exit 1; }
}

# The default day has each common reason for waking, keeps to the limit, and saves most of the messages.
"$PROGRAM" > day
for reason in "a scooter's write" 'a message from the leader' 'a call for an election' \
  "leader's server suspected" "leader's server restarted" 'own server restarted'; do
  expect_line day "^$reason +[1-9]"
done
expect_line day 'in one tick: 8 \(the limit is 8\)'
expect_line day '^Sleep saved .* \(9[0-9]\.[0-9]%\)'
expect_line day '^waiting at the end +0 +0$'
expect_line day '^audit of the logs +passed +passed$'

# With few scooters on many servers, the signals make sleep send nearly ten times the messages.
"$PROGRAM" --length 1h --scooters 10 --servers 20 --rides 5 > sparse
expect_line sparse '^liveness signals +1,342,426 +0$'
expect_line sparse '^Sleep added .* \(8[0-9][0-9]\.[0-9]%\)'

# A terrible day, with the slowest pace, damages no log, and comes out the same each time.
terrible='--no-baseline --length 6h --wake-limit 1 --crashes 100 --partitions 50 --loss 20 --late 20'
"$PROGRAM" $terrible > first
"$PROGRAM" $terrible > second
cmp first second
expect_line first 'in one tick: 1 \(the limit is 1\)'
expect_line first '^news of a newer term +[1-9]'
expect_line first '^audit of the logs +passed$'

# So it does when it's printed, and replayed with its lines in another order.
"$PROGRAM" $terrible --print-day | sort -r > printed
"$PROGRAM" --no-baseline --length 6h --wake-limit 1 --loss 20 --late 20 --day printed > replayed
cmp first replayed

# A file of 100,000 lines loads in a few seconds, even if they're all one scooter's, latest first.
awk 'function clock(s) { return sprintf("%02d:%02d:%02d.0", s / 3600, s / 60 % 60, s % 60) }
  BEGIN { for (s = 99999; s >= 0; s--) print "ride 0", clock(s), clock(s + 1) }' > long
timeout 10 "$PROGRAM" --day long --length 28h --print-day > loaded
sort long | cmp - loaded

# When 5,000 riders unlock at once after a crash, hurrying them all still keeps to the limit.
awk 'BEGIN { print "crash 2 00:05:00 00:06:00"
  for (s = 0; s < 5000; s++) print "ride", s, "00:05:06 00:05:20" }' > crowd
"$PROGRAM" --day crowd --scooters 5000 --length 10m --unlocks-first > hurried
expect_line hurried 'in one tick: 8 \(the limit is 8\)'
expect_line hurried '^committed +10,000 +10,000$'
expect_line hurried '^audit of the logs +passed +passed$'

# A report that can't be written ends with exit code 3.
status=0
"$PROGRAM" --length 1s > /dev/full 2> complaint || status=$?
[ "$status" -eq 3 ] || { echo "expected exit code 3, not $status"; exit 1; }
expect_line complaint 'the report is incomplete'

# So does a printed day.
status=0
"$PROGRAM" --print-day > /dev/full 2> complaint || status=$?
[ "$status" -eq 3 ] || { echo "expected exit code 3, not $status"; exit 1; }
expect_line complaint 'the printed day is incomplete'
