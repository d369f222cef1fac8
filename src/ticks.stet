// Time is counted in ticks, and every period of the protocol is set here.

pub const per_second = 5
pub const per_minute = 60 * per_second
pub const per_hour = 60 * per_minute
