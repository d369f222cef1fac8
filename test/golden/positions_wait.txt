Simulated 00:05:00 with 100 scooters and 1 ride, on 3 servers with 3 replicas of each log.

Hour   Groups awake                      Wake-ups  Messages
00:00  ########.................  30.4%       602    29,207

Outage  Server        At    For
crash        0  00:01:58  1.0 s
crash        1  00:01:58  1.0 s

Wake-up reason             Replicas woken
a scooter's write                       1
a message from the leader               2
a call for an election                 32
news of a newer term                    0
leader's server suspected               0
leader's server restarted              67
own server restarted                  200
first start                           300
total                                 602
Most by one server in one tick: 1 (the limit is 1). Longest wait in a queue: 19.8 s.

Messages          With sleep  Always awake
heartbeats            12,212        55,344
log entries              502           342
acknowledgments       12,624        54,944
elections              1,673         1,602
sleep messages           400             0
liveness signals       1,796             0
total                 29,207       112,232
Sleep saved 83,025 messages (74.0%).

Writes              With sleep  Always awake
committed                    4             4
waiting at the end           0             0
median time             11.8 s        11.6 s
slowest time            20.8 s        20.8 s
audit of the logs       passed        passed

Slowest unlocks  Scooter  With sleep  Always awake
00:01:30.0            99       1.2 s         0.8 s
median unlock                  1.2 s         0.8 s
