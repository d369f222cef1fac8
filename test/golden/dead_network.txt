Simulated 00:01:00 with 1 scooter and 0 rides, on 3 servers with 3 replicas of each log.

Hour   Groups awake                       Wake-ups  Messages
00:00  #########################  100.0%         3       440

Wake-up reason             Replicas woken
a scooter's write                       0
a message from the leader               0
a call for an election                  0
news of a newer term                    0
leader's server suspected               0
leader's server restarted               0
own server restarted                    0
first start                             3
total                                   3
Most by one server in one tick: 1 (the limit is 8). Longest wait in a queue: 0.0 s.

Messages          With sleep  Always awake
heartbeats                 0             0
log entries                0             0
acknowledgments            0             0
elections                 80            80
sleep messages             0             0
liveness signals         360             0
total                    440            80
Sleep added 360 messages (450.0%).

Writes              With sleep  Always awake
committed                    0             0
waiting at the end           0             0
median time                  -             -
slowest time                 -             -
audit of the logs       passed        passed
