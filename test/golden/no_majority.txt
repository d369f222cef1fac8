Simulated 00:05:00 with 2 scooters and 3 rides, on 3 servers with 3 replicas of each log.

Hour   Groups awake                      Wake-ups  Messages
00:00  #################........  66.3%        14     2,268

Outage     Server        At      For
crash           0  00:01:00   60.0 s
partition       1  00:01:00  120.0 s
crash           1  00:01:30   30.0 s
crash           0  00:02:00   90.0 s

Wake-up reason             Replicas woken
a scooter's write                       0
a message from the leader               0
a call for an election                  1
news of a newer term                    0
leader's server suspected               3
leader's server restarted               0
own server restarted                    4
first start                             6
total                                  14
Most by one server in one tick: 2 (the limit is 8). Longest wait in a queue: 0.0 s.

Messages          With sleep  Always awake
heartbeats               320           906
log entries               40            40
acknowledgments          304           643
elections                156           158
sleep messages             8             0
liveness signals       1,440             0
total                  2,268         1,747
Sleep added 521 messages (29.8%).

Writes              With sleep  Always awake
committed                    4             4
waiting at the end           1             1
median time            106.0 s       105.8 s
slowest time           113.8 s       113.8 s
audit of the logs       passed        passed

Slowest unlocks  Scooter  With sleep  Always awake
00:01:10.0             0     113.8 s       113.8 s
00:01:20.0             0     106.0 s       105.8 s
00:04:59.8             1  over 0.2 s    over 0.2 s
median unlock                113.8 s       113.8 s
