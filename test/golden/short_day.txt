Simulated 00:20:00 with 6 scooters and 2 rides, on 3 servers with 3 replicas of each log.

Hour   Groups awake                      Wake-ups  Messages
00:00  #################........  64.2%        43    20,236

Outage     Server        At      For
crash           1  00:10:06  129.6 s
crash           2  00:10:14  574.2 s
partition       0  00:19:03    2.4 s

Wake-up reason             Replicas woken
a scooter's write                       2
a message from the leader               4
a call for an election                  1
news of a newer term                    0
leader's server suspected               6
leader's server restarted               0
own server restarted                   12
first start                            18
total                                  43
Most by one server in one tick: 2 (the limit is 2). Longest wait in a queue: 0.4 s.

Messages          With sleep  Always awake
heartbeats             5,776        11,369
log entries            2,944         2,874
acknowledgments        5,462        10,223
elections                248           148
sleep messages            12             0
liveness signals       5,794             0
total                 20,236        24,614
Sleep saved 4,378 messages (17.8%).

Writes              With sleep  Always awake
committed                   98            98
waiting at the end           0             0
median time              0.8 s         0.8 s
slowest time           111.6 s       111.4 s
audit of the logs       passed        passed
