#!/bin/sh
# Times the built program, $PROGRAM, on crowds of 100,000 with and without --unlocks-first. It
# starts in an empty folder.
set -eu

# Prints the processor time of a run, which depends less on the machine's load than the clock does.
seconds_to_play() {
  (
    "$PROGRAM" --scooters 100000 --no-baseline "$@" > timed
    times > spent
  )
  awk -F '[ms ]+' 'NR == 2 { print 60 * ($1 + $3) + $2 + $4 }' spent
}

# Takes how many times as long the run may take with --unlocks-first, and then its arguments. On a
# shared machine, the same run's time can double, so a slow pair is timed again.
expect_cheap_hurrying() {
  factor=$1
  shift
  for _ in 1 2 3; do
    without=$(seconds_to_play "$@")
    with=$(seconds_to_play "$@" --unlocks-first)
    if awk "BEGIN { exit !($with <= $factor * $without) }"; then return; fi
    echo "$* took $with s with --unlocks-first, and $without s without"
  done
  exit 1
}

# Hurrying a crowd of 100,000 stays cheap if it unlocks in waves, from the back of the queues.
awk 'BEGIN { for (s = 0; s < 100000; s++)
  printf "ride %d 00:00:%02d 00:10:00\n", s, 10 - s / 10000 }' > waves
expect_cheap_hurrying 3 --day waves --length 15s

# So it does if restarts keep filling the queues again.
awk 'BEGIN { for (s = 0; s < 100000; s++) print "ride", s, "00:00:00 00:10:00" }' > at_once
awk 'BEGIN { for (t = 5; t < 15; t++)
  printf "crash %d 00:00:%02d 00:00:%02d.2\n", t % 5, t, t }' | cat - at_once > restarts
expect_cheap_hurrying 3 --day restarts --length 15s

# If they all unlock at once, a minute takes no more than twice as long to play.
expect_cheap_hurrying 2 --day at_once --length 1m
