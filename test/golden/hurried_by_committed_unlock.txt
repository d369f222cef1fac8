Simulated 00:05:00 with 100 scooters and 1 ride, on 3 servers with 3 replicas of each log.

Hour   Groups awake                      Wake-ups  Messages
00:00  #########................  35.6%       600    33,506

Outage  Server        At     For
crash        1  00:01:30  60.0 s

Wake-up reason             Replicas woken
a scooter's write                       0
a message from the leader              69
a call for an election                 69
news of a newer term                    0
leader's server suspected              62
leader's server restarted               0
own server restarted                  100
first start                           300
total                                 600
Most by one server in one tick: 1 (the limit is 1). Longest wait in a queue: 19.8 s.

Messages          With sleep
heartbeats            13,937
log entries            2,077
acknowledgments       14,215
elections              1,197
sleep messages           400
liveness signals       1,680
total                 33,506

Writes              With sleep
committed                    2
waiting at the end           0
median time              1.0 s
slowest time             1.0 s
audit of the logs       passed

Slowest unlocks  Scooter  With sleep
00:02:00.0            99       1.0 s
median unlock                  1.0 s
