Simulated 00:08:00 with 500 scooters and 600 rides, on 5 servers with 3 replicas of each log.

Hour   Groups awake                      Wake-ups  Messages
00:00  #######..................  25.1%     3,503   163,058

Outage  Server        At      For
crash        2  00:05:00  900.0 s
crash        0  00:07:00  780.0 s
crash        1  00:07:00  780.0 s
crash        3  00:07:00  780.0 s
crash        4  00:07:00  780.0 s

Wake-up reason             Replicas woken
a scooter's write                     588
a message from the leader           1,223
a call for an election                 51
news of a newer term                    0
leader's server suspected             141
leader's server restarted               0
own server restarted                    0
first start                         1,500
total                               3,503
Most by one server in one tick: 1 (the limit is 1). Longest wait in a queue: 117.0 s.

Messages          With sleep
heartbeats            68,073
log entries            7,163
acknowledgments       70,636
elections              7,314
sleep messages         1,952
liveness signals       7,920
total                163,058

Writes              With sleep
committed                1,180
waiting at the end          20
median time              2.0 s
slowest time             3.4 s
audit of the logs       passed

Slowest unlocks  Scooter   With sleep
00:06:58.2           479  over 61.8 s
00:06:58.6           484  over 61.4 s
00:06:58.8           488  over 61.2 s
00:06:59.0           489  over 61.0 s
00:06:59.2           493  over 60.8 s
median unlock                   1.6 s
