Simulated 00:20:00 with 6 scooters and 2 rides, on 3 servers with 3 replicas of each log.

Hour   Groups awake                      Wake-ups  Messages
00:00  ################.........  63.3%        41    20,201

Outage     Server        At      For
crash           1  00:10:06  129.6 s
crash           2  00:10:14  574.2 s
partition       0  00:19:03    2.4 s

Wake-up reason             Replicas woken
a scooter's write                       2
a message from the leader               4
a call for an election                  2
news of a newer term                    0
leader's server suspected               3
leader's server restarted               0
own server restarted                   12
first start                            18
total                                  41
Most by one server in one tick: 2 (the limit is 2). Longest wait in a queue: 0.4 s.

Messages          With sleep  Always awake
heartbeats             6,221        11,515
log entries            2,498         2,273
acknowledgments        5,479        10,260
elections                197           252
sleep messages            12             0
liveness signals       5,794             0
total                 20,201        24,300
Sleep saved 4,099 messages (16.9%).

Writes              With sleep  Always awake
committed                   98            98
waiting at the end           0             0
median time              0.8 s         0.8 s
slowest time           117.0 s       117.0 s
audit of the logs       passed        passed

Slowest unlocks  Scooter  With sleep  Always awake
00:01:40.4             2       1.0 s         0.8 s
00:00:54.8             3       0.8 s         0.8 s
median unlock                  1.0 s         0.8 s
