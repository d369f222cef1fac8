Simulated 00:02:00 with 100 scooters and 40 rides, on 5 servers with 3 replicas of each log.

Hour   Groups awake                      Wake-ups  Messages
00:00  ################.........  60.9%       307    30,748

Wake-up reason             Replicas woken
a scooter's write                       0
a message from the leader               4
a call for an election                  3
news of a newer term                    0
leader's server suspected               0
leader's server restarted               0
own server restarted                    0
first start                           300
total                                 307
Most by one server in one tick: 2 (the limit is 2). Longest wait in a queue: 5.8 s.

Messages          With sleep
heartbeats            12,855
log entries              865
acknowledgments       13,616
elections                886
sleep messages           126
liveness signals       2,400
total                 30,748

Writes              With sleep
committed                  320
waiting at the end           0
median time              0.8 s
slowest time             8.6 s
audit of the logs       passed

Slowest unlocks  Scooter  With sleep
00:00:00.0            83       8.6 s
00:00:00.0            88       8.4 s
00:00:00.0            75       8.0 s
00:00:00.0            74       7.8 s
00:00:00.0            91       7.8 s
median unlock                  6.8 s
