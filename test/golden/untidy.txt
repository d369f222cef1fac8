ride 10 07:30:00.0 08:00:00.0
crash 0 08:00:00.0 08:00:30.0
crash 4 08:00:00.0 08:00:02.4
partition 0 08:00:00.0 08:01:00.0
ride 9 08:00:00.0 08:00:00.2
ride 10 08:00:00.0 08:12:30.0
ride 299 24:59:59.8 100:00:00.0
