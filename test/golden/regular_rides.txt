Simulated 01:00:00 with 1 scooter and 60 rides, on 5 servers with 3 replicas of each log.

Hour   Groups awake                      Wake-ups  Messages
00:00  ####################.....  77.0%       180    83,414

Wake-up reason             Replicas woken
a scooter's write                      59
a message from the leader             118
a call for an election                  0
news of a newer term                    0
leader's server suspected               0
leader's server restarted               0
own server restarted                    0
first start                             3
total                                 180
Most by one server in one tick: 1 (the limit is 8). Longest wait in a queue: 0.0 s.

Messages          With sleep  Always awake
heartbeats             5,392         7,190
log entries              242           242
acknowledgments        5,652         7,510
elections                  8             8
sleep messages           120             0
liveness signals      72,000             0
total                 83,414        14,950
Sleep added 68,464 messages (458.0%).

Writes              With sleep  Always awake
committed                  120           120
waiting at the end           0             0
median time              0.8 s         0.8 s
slowest time             4.4 s         4.4 s
audit of the logs       passed        passed

Slowest unlocks  Scooter  With sleep  Always awake
00:00:01.0             0       4.4 s         4.4 s
00:14:01.0             0       1.2 s         0.6 s
00:31:01.0             0       1.2 s         0.8 s
00:50:01.0             0       1.2 s         1.0 s
00:04:01.0             0       1.0 s         0.6 s
median unlock                  1.0 s         0.8 s
