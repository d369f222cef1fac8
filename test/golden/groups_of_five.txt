Simulated 00:10:00 with 7 scooters and 1 ride, on 7 servers with 5 replicas of each log.

Hour   Groups awake                      Wake-ups  Messages
00:00  #######..................  27.1%        65    35,190

Outage     Server        At      For
partition       0  00:02:00  120.0 s
partition       1  00:02:00  120.0 s

Wake-up reason             Replicas woken
a scooter's write                       1
a message from the leader               8
a call for an election                  2
news of a newer term                    0
leader's server suspected              19
leader's server restarted               0
own server restarted                    0
first start                            35
total                                  65
Most by one server in one tick: 5 (the limit is 8). Longest wait in a queue: 0.0 s.

Messages          With sleep  Always awake
heartbeats             2,589        17,359
log entries            1,195         1,229
acknowledgments        5,266        30,944
elections                888           916
sleep messages            52             0
liveness signals      25,200             0
total                 35,190        50,448
Sleep saved 15,258 messages (30.2%).

Writes              With sleep  Always awake
committed                    3             3
waiting at the end           0             0
median time              0.6 s         0.8 s
slowest time             6.2 s         6.0 s
audit of the logs       passed        passed

Slowest unlocks  Scooter  With sleep  Always awake
00:02:30.0             0       6.2 s         6.0 s
median unlock                  6.2 s         6.0 s
