Simulated 00:07:00 with 500 scooters and 600 rides, on 5 servers with 3 replicas of each log.

Hour   Groups awake                      Wake-ups  Messages
00:00  ########.................  28.7%     3,503   163,058

Outage  Server        At      For
crash        2  00:05:00  900.0 s

Wake-up reason             Replicas woken
a scooter's write                     588
a message from the leader           1,223
a call for an election                 51
news of a newer term                    0
leader's server suspected             141
leader's server restarted               0
own server restarted                    0
first start                         1,500
total                               3,503
Most by one server in one tick: 1 (the limit is 1). Longest wait in a queue: 117.0 s.

Messages          With sleep
heartbeats            68,073
log entries            7,163
acknowledgments       70,636
elections              7,314
sleep messages         1,952
liveness signals       7,920
total                163,058

Writes              With sleep
committed                1,180
waiting at the end          19
median time              2.0 s
slowest time             3.4 s
audit of the logs       passed

Slowest unlocks  Scooter  With sleep
00:06:06.2           329       2.8 s
00:05:21.4           269       2.6 s
00:05:23.4           294       2.4 s
00:05:56.0           203       2.4 s
00:06:03.4           294       2.4 s
median unlock                  1.6 s
