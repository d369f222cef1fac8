Simulated 01:00:00 with 1 scooter and 1 ride, on 3 servers with 3 replicas of each log.

Hour   Groups awake                      Wake-ups  Messages
00:00  #########................  34.1%         6    26,819

Wake-up reason             Replicas woken
a scooter's write                       1
a message from the leader               2
a call for an election                  0
news of a newer term                    0
leader's server suspected               0
leader's server restarted               0
own server restarted                    0
first start                             3
total                                   6
Most by one server in one tick: 1 (the limit is 8). Longest wait in a queue: 0.0 s.

Messages          With sleep
heartbeats             2,437
log entries              167
acknowledgments        2,603
elections                  8
sleep messages             4
liveness signals      21,600
total                 26,819

Writes              With sleep
committed                   79
waiting at the end           0
median time              0.8 s
slowest time             1.2 s
audit of the logs       passed

Slowest unlocks  Scooter  With sleep
00:39:55.8             0       1.2 s
median unlock                  1.2 s
