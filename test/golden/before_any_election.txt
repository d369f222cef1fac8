Simulated 00:00:02 with 300 scooters and 0 rides, on 5 servers with 3 replicas of each log.

Hour   Groups awake                       Wake-ups  Messages
00:00  #########################  100.0%       400        40

Wake-up reason             Replicas woken
a scooter's write                       0
a message from the leader               0
a call for an election                  0
news of a newer term                    0
leader's server suspected               0
leader's server restarted               0
own server restarted                    0
first start                           400
total                                 400
Most by one server in one tick: 8 (the limit is 8). Longest wait in a queue: 2.0 s.

Messages          With sleep  Always awake
heartbeats                 0             0
log entries                0             0
acknowledgments            0             0
elections                  0             0
sleep messages             0             0
liveness signals          40             0
total                     40             0
Sleep added 40 messages.

Writes              With sleep  Always awake
committed                    0             0
waiting at the end           0             0
median time                  -             -
slowest time                 -             -
audit of the logs       passed        passed
