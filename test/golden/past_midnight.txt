Simulated 25:00:30 with 1 scooter and 2 rides, on 3 servers with 3 replicas of each log.

Hour   Groups awake                      Wake-ups  Messages
00:00  #........................   1.0%         3    21,734
01:00  .........................   0.0%         0    21,600
02:00  .........................   0.0%         0    21,600
03:00  .........................   0.0%         0    21,600
04:00  .........................   0.0%         0    21,600
05:00  .........................   0.0%         0    21,600
06:00  .........................   0.0%         0    21,600
07:00  .........................   0.0%         0    21,600
08:00  .........................   0.0%         0    21,600
09:00  .........................   0.0%         0    21,600
10:00  .........................   0.0%         0    21,600
11:00  .........................   0.0%         0    21,600
12:00  .........................   0.0%         0    21,600
13:00  .........................   0.0%         0    21,600
14:00  .........................   0.0%         0    21,600
15:00  .........................   0.0%         0    21,600
16:00  .........................   0.0%         0    21,600
17:00  .........................   0.0%         0    21,600
18:00  .........................   0.0%         0    21,600
19:00  .........................   0.0%         0    21,600
20:00  .........................   0.0%         0    21,600
21:00  .........................   0.0%         0    21,600
22:00  .........................   0.0%         0    21,600
23:00  #........................   0.8%         3    21,724
24:00  #........................   1.7%         0    21,856
25:00  #################........  66.7%         3       266

Wake-up reason             Replicas woken
a scooter's write                       2
a message from the leader               4
a call for an election                  0
news of a newer term                    0
leader's server suspected               0
leader's server restarted               0
own server restarted                    0
first start                             3
total                                   9
Most by one server in one tick: 1 (the limit is 8). Longest wait in a queue: 0.0 s.

Messages          With sleep
heartbeats               280
log entries               16
acknowledgments          292
elections                  8
sleep messages             4
liveness signals     540,180
total                540,780

Writes              With sleep
committed                    7
waiting at the end           0
median time              0.8 s
slowest time             1.0 s
audit of the logs       passed

Slowest unlocks  Scooter  With sleep
23:59:30.0             0       1.0 s
25:00:10.0             0       0.8 s
median unlock                  1.0 s
