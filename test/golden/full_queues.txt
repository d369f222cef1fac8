Simulated 00:05:50 with 5,000 scooters and 3 rides, on 5 servers with 3 replicas of each log.

Hour   Groups awake                      Wake-ups  Messages
00:00  ######...................  23.7%    17,319   813,250

Outage  Server        At     For
crash        2  00:05:00  60.0 s

Wake-up reason             Replicas woken
a scooter's write                       3
a message from the leader             213
a call for an election                167
news of a newer term                    0
leader's server suspected           1,936
leader's server restarted               0
own server restarted                    0
first start                        15,000
total                              17,319
Most by one server in one tick: 8 (the limit is 8). Longest wait in a queue: 74.8 s.

Messages          With sleep
heartbeats           344,004
log entries           45,646
acknowledgments      354,776
elections             51,690
sleep messages        10,334
liveness signals       6,800
total                813,250

Writes              With sleep
committed                    9
waiting at the end           0
median time              0.8 s
slowest time            14.8 s
audit of the logs       passed

Slowest unlocks  Scooter  With sleep
00:05:06.0          4996      14.8 s
00:05:08.0          4997      13.0 s
00:05:07.0          4993       7.2 s
median unlock                 13.0 s
