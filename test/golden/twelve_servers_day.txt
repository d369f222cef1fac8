crash 2 00:00:00.8 00:00:01.0
crash 2 00:00:01.0 00:00:05.0
crash 11 00:00:01.0 00:00:04.0
partition 2 00:00:01.0 00:00:03.0
partition 10 00:00:01.0 00:00:02.0
ride 0 00:00:01.0 00:00:02.0
