Simulated 00:02:00 with 1 scooter and 0 rides, on 3 servers with 3 replicas of each log.

Hour   Groups awake                      Wake-ups  Messages
00:00  ########.................  29.3%         3       853

Wake-up reason             Replicas woken
a scooter's write                       0
a message from the leader               0
a call for an election                  0
news of a newer term                    0
leader's server suspected               0
leader's server restarted               0
own server restarted                    0
first start                             3
total                                   3
Most by one server in one tick: 1 (the limit is 8). Longest wait in a queue: 0.0 s.

Messages          With sleep
heartbeats                60
log entries                2
acknowledgments           61
elections                  8
sleep messages             2
liveness signals         720
total                    853

Writes              With sleep
committed                    0
waiting at the end           0
median time                  -
slowest time                 -
audit of the logs       passed
