ride 10 00:05:29.8 00:14:55.2
crash 3 00:08:53.4 00:14:25.4
ride 2 00:10:03.0 00:21:21.0
partition 2 00:17:44.6 00:17:45.6
ride 1 00:20:21.6 00:45:17.8
crash 0 00:23:31.6 00:32:31.8
ride 1 01:42:21.2 01:58:23.2
