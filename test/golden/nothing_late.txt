Simulated 02:00:00 with 20 scooters and 30 rides, on 5 servers with 3 replicas of each log.

Hour   Groups awake                      Wake-ups  Messages
00:00  ######...................  22.8%       225   139,985
01:00  ####.....................  14.4%       215   116,990

Outage     Server        At      For
crash           0  00:33:12    2.0 s
crash           4  00:34:31  279.8 s
crash           0  00:48:03  237.6 s
crash           4  01:17:32    2.0 s
crash           0  01:18:38    2.2 s
crash           2  01:19:59    1.0 s
partition       0  01:36:16    3.0 s
partition       3  01:51:13    2.6 s

Wake-up reason             Replicas woken
a scooter's write                      27
a message from the leader             132
a call for an election                 81
news of a newer term                    0
leader's server suspected              44
leader's server restarted              24
own server restarted                   72
first start                            60
total                                 440
Most by one server in one tick: 8 (the limit is 8). Longest wait in a queue: 0.2 s.

Messages          With sleep
heartbeats            53,445
log entries            6,215
acknowledgments       54,535
elections                568
sleep messages           296
liveness signals     141,916
total                256,975

Writes              With sleep
committed                1,502
waiting at the end           0
median time              0.8 s
slowest time             3.6 s
audit of the logs       passed
