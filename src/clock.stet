// The mount's simulated time, which is counted in whole seconds.

pub const day = 86_400

// The furthest that one request may look or move ahead, which bounds the work that it takes.
pub const horizon = 14 * day

// This leaves room for Unix times.
pub const last_time = 100_000_000_000

pub type Time = Int where 0 <= it <= last_time
