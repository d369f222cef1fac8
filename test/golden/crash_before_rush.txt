Simulated 00:10:00 with 12 scooters and 7 rides, on 5 servers with 3 replicas of each log.

Hour   Groups awake                      Wake-ups  Messages
00:00  #######..................  24.7%        67    17,857

Outage  Server        At      For
crash        2  00:01:59  120.2 s

Wake-up reason             Replicas woken
a scooter's write                       5
a message from the leader              10
a call for an election                  4
news of a newer term                    0
leader's server suspected               4
leader's server restarted               0
own server restarted                    8
first start                            36
total                                  67
Most by one server in one tick: 1 (the limit is 1). Longest wait in a queue: 1.4 s.

Messages          With sleep  Always awake
heartbeats             2,634        13,529
log entries              812           815
acknowledgments        2,728        13,354
elections                119           118
sleep messages            44             0
liveness signals      11,520             0
total                 17,857        27,816
Sleep saved 9,959 messages (35.8%).

Writes              With sleep  Always awake
committed                   39            39
waiting at the end           0             0
median time              0.8 s         0.8 s
slowest time            10.0 s         5.2 s
audit of the logs       passed        passed

Slowest unlocks  Scooter  With sleep  Always awake
00:02:00.0             1      10.0 s         5.2 s
00:02:45.0             7       1.8 s         1.8 s
00:02:00.0             7       1.4 s         1.2 s
00:02:01.0             5       1.4 s         1.0 s
00:02:00.0             0       1.2 s         0.8 s
median unlock                  1.4 s         1.0 s
