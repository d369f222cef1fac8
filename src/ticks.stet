// Time is counted in ticks, and every period of the protocol is set here.

pub const per_second = 5
pub const per_minute = 60 * per_second
pub const per_hour = 60 * per_minute

// How often an awake leader sends each follower a heartbeat.
pub const heartbeat = per_second

// An awake follower that hears from no leader for between one and two of these starts an election.
pub const election = 3 * per_second

// A leader sleeps after its group has been caught up for this long with no write.
pub const idle = 30 * per_second

// How often a server sends its liveness signal to each other server.
pub const liveness = per_second

// A server that's been silent for this long is suspected of having failed.
pub const suspect = 4 * per_second

// How long a scooter waits for one server to commit a write before it tries the next.
pub const patience = 5 * per_second
