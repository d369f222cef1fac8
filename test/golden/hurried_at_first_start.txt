Simulated 00:03:00 with 200 scooters and 2 rides, on 5 servers with 3 replicas of each log.

Hour   Groups awake                      Wake-ups  Messages
00:00  #######..................  27.4%       617    31,632

Wake-up reason             Replicas woken
a scooter's write                       0
a message from the leader              10
a call for an election                  7
news of a newer term                    0
leader's server suspected               0
leader's server restarted               0
own server restarted                    0
first start                           600
total                                 617
Most by one server in one tick: 1 (the limit is 1). Longest wait in a queue: 23.8 s.

Messages          With sleep  Always awake
heartbeats            12,522        65,153
log entries              428           427
acknowledgments       12,943        65,557
elections              1,725         1,709
sleep messages           414             0
liveness signals       3,600             0
total                 31,632       132,846
Sleep saved 101,214 messages (76.2%).

Writes              With sleep  Always awake
committed                    6             6
waiting at the end           0             0
median time              0.8 s         0.8 s
slowest time             6.0 s         6.2 s
audit of the logs       passed        passed

Slowest unlocks  Scooter  With sleep  Always awake
00:00:01.0           199       6.0 s         6.2 s
00:00:03.0           150       5.6 s         4.8 s
median unlock                  6.0 s         6.2 s
