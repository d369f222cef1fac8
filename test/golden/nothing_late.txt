Simulated 02:00:00 with 20 scooters and 30 rides, on 5 servers with 3 replicas of each log.

Hour   Groups awake                      Wake-ups  Messages
00:00  #######..................  24.3%       246   139,204
01:00  ####.....................  15.9%       239   117,919

Outage     Server        At      For
crash           0  00:33:12    2.0 s
crash           4  00:34:31  279.8 s
crash           0  00:48:03  237.6 s
crash           4  01:17:32    2.0 s
crash           0  01:18:38    2.2 s
crash           2  01:19:59    1.0 s
partition       0  01:36:16    3.0 s
partition       3  01:51:13    2.6 s

Wake-up reason             Replicas woken
a scooter's write                      28
a message from the leader             155
a call for an election                103
news of a newer term                    0
leader's server suspected              49
leader's server restarted              18
own server restarted                   72
first start                            60
total                                 485
Most by one server in one tick: 8 (the limit is 8). Longest wait in a queue: 0.2 s.

Messages          With sleep
heartbeats            53,842
log entries            5,540
acknowledgments       54,936
elections                559
sleep messages           330
liveness signals     141,916
total                257,123

Writes              With sleep
committed                1,502
waiting at the end           0
median time              0.8 s
slowest time             2.6 s
audit of the logs       passed

Slowest unlocks  Scooter  With sleep
01:06:26.8             1       1.8 s
00:10:03.0            15       1.4 s
00:01:24.6            14       1.2 s
00:05:56.0             1       1.2 s
00:15:19.2            17       1.2 s
median unlock                  1.0 s
