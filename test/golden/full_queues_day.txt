crash 2 00:05:00.0 00:06:00.0
ride 4996 00:05:06.0 00:07:00.0
ride 4993 00:05:07.0 00:07:00.0
ride 4997 00:05:08.0 00:07:00.0
