Simulated 00:10:00 with 4 scooters and 1 ride, on 2 servers with 2 replicas of each log.

Hour   Groups awake                      Wake-ups  Messages
00:00  #####....................  17.4%        16     1,777

Outage  Server        At     For
crash        1  00:01:50  40.0 s

Wake-up reason             Replicas woken
a scooter's write                       0
a message from the leader               0
a call for an election                  1
news of a newer term                    0
leader's server suspected               3
leader's server restarted               0
own server restarted                    4
first start                             8
total                                  16
Most by one server in one tick: 4 (the limit is 8). Longest wait in a queue: 0.0 s.

Messages          With sleep  Always awake
heartbeats               265         2,254
log entries               12            12
acknowledgments          277         2,222
elections                 55            52
sleep messages             8             0
liveness signals       1,160             0
total                  1,777         4,540
Sleep saved 2,763 messages (60.9%).

Writes              With sleep  Always awake
committed                    5             5
waiting at the end           0             0
median time              7.8 s         4.8 s
slowest time            35.6 s        32.6 s
audit of the logs       passed        passed

Slowest unlocks  Scooter  With sleep  Always awake
00:02:00.0             1      35.6 s        32.6 s
median unlock                 35.6 s        32.6 s
