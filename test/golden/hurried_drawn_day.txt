Simulated 00:20:00 with 400 scooters and 40 rides, on 5 servers with 3 replicas of each log.

Hour   Groups awake                      Wake-ups  Messages
00:00  ###......................  11.4%     2,998   214,508

Outage     Server        At     For
crash           2  00:00:27   1.0 s
partition       0  00:01:11   3.0 s
crash           3  00:09:20   2.6 s
partition       3  00:11:33   2.6 s
crash           3  00:18:25  70.6 s

Wake-up reason             Replicas woken
a scooter's write                      35
a message from the leader             475
a call for an election                398
news of a newer term                    0
leader's server suspected               2
leader's server restarted             168
own server restarted                  720
first start                         1,200
total                               2,998
Most by one server in one tick: 4 (the limit is 4). Longest wait in a queue: 11.8 s.

Messages          With sleep
heartbeats            87,976
log entries            5,212
acknowledgments       90,594
elections              5,682
sleep messages         1,332
liveness signals      23,712
total                214,508

Writes              With sleep
committed                1,340
waiting at the end           3
median time              0.8 s
slowest time             4.8 s
audit of the logs       passed

Slowest unlocks  Scooter  With sleep
00:10:26.2           163       1.4 s
00:11:04.4            47       1.4 s
00:12:31.4            93       1.4 s
00:15:38.8           262       1.4 s
00:02:33.2           304       1.2 s
median unlock                  1.0 s
