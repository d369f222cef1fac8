Simulated 00:10:00 with 2 scooters and 0 rides, on 3 servers with 3 replicas of each log.

Hour   Groups awake                     Wake-ups  Messages
00:00  ##.......................  6.1%         6     3,872

Wake-up reason             Replicas woken
a scooter's write                       0
a message from the leader               0
a call for an election                  0
news of a newer term                    0
leader's server suspected               0
leader's server restarted               0
own server restarted                    0
first start                             6
total                                   6
Most by one server in one tick: 2 (the limit is 8). Longest wait in a queue: 0.0 s.

Messages          With sleep  Always awake
heartbeats               120         2,378
log entries                4             4
acknowledgments          124         2,380
elections                 20            20
sleep messages             4             0
liveness signals       3,600             0
total                  3,872         4,782
Sleep saved 910 messages (19.0%).

Writes              With sleep  Always awake
committed                    0             0
waiting at the end           0             0
median time                  -             -
slowest time                 -             -
audit of the logs       passed        passed
