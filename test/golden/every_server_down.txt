Simulated 00:00:05 with 1 scooter and 1 ride, on 3 servers with 3 replicas of each log.

Hour   Groups awake                     Wake-ups  Messages
00:00  .........................  0.0%         0         0

Outage  Server        At     For
crash        0  00:00:00  60.0 s
crash        1  00:00:00  60.0 s
crash        2  00:00:00  60.0 s

Wake-up reason             Replicas woken
a scooter's write                       0
a message from the leader               0
a call for an election                  0
news of a newer term                    0
leader's server suspected               0
leader's server restarted               0
own server restarted                    0
first start                             0
total                                   0
Most by one server in one tick: 0 (the limit is 8). Longest wait in a queue: 0.0 s.

Messages          With sleep  Always awake
heartbeats                 0             0
log entries                0             0
acknowledgments            0             0
elections                  0             0
sleep messages             0             0
liveness signals           0             0
total                      0             0
Sleep saved 0 messages.

Writes              With sleep  Always awake
committed                    0             0
waiting at the end           2             2
median time                  -             -
slowest time                 -             -
audit of the logs       passed        passed

Slowest unlocks  Scooter  With sleep  Always awake
00:00:01.0             0  over 4.0 s    over 4.0 s
median unlock                      -             -
