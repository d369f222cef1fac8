Simulated 00:05:00 with 300 scooters and 5 rides, on 3 servers with 3 replicas of each log.

Hour   Groups awake                      Wake-ups  Messages
00:00  ##########...............  36.2%     1,146    79,840

Outage  Server        At      For
crash        0  00:03:00  420.0 s

Wake-up reason             Replicas woken
a scooter's write                       3
a message from the leader               3
a call for an election                  0
news of a newer term                    0
leader's server suspected             240
leader's server restarted               0
own server restarted                    0
first start                           900
total                               1,146
Most by one server in one tick: 1 (the limit is 1). Longest wait in a queue: 59.8 s.

Messages          With sleep
heartbeats            30,233
log entries           13,117
acknowledgments       30,933
elections              3,397
sleep messages           600
liveness signals       1,560
total                 79,840

Writes              With sleep
committed                   25
waiting at the end           0
median time              0.8 s
slowest time             7.2 s
audit of the logs       passed

Slowest unlocks  Scooter  With sleep
00:03:07.0           298       7.2 s
00:03:05.0           299       6.2 s
00:03:09.0           297       1.2 s
00:03:11.0           296       1.2 s
00:03:13.0           295       1.0 s
median unlock                  1.2 s
