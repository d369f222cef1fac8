Simulated 00:01:00 with 3 scooters and 3 rides, on 3 servers with 3 replicas of each log.

Hour   Groups awake                       Wake-ups  Messages
00:00  #########################  100.0%         9       600

Wake-up reason             Replicas woken
a scooter's write                       0
a message from the leader               0
a call for an election                  0
news of a newer term                    0
leader's server suspected               0
leader's server restarted               0
own server restarted                    0
first start                             9
total                                   9
Most by one server in one tick: 3 (the limit is 8). Longest wait in a queue: 0.0 s.

Messages          With sleep
heartbeats                 0
log entries                0
acknowledgments            0
elections                240
sleep messages             0
liveness signals         360
total                    600

Writes              With sleep
committed                    0
waiting at the end           7
median time                  -
slowest time                 -
audit of the logs       passed

Slowest unlocks  Scooter   With sleep
00:00:00.0             1  over 60.0 s
00:00:00.0             2  over 60.0 s
00:00:30.4             1  over 29.6 s
median unlock                       -
