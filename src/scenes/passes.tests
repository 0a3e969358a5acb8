// The passes that scenes on several subjects book. Each is booked under the name that it has here.

// It turns 450° clockwise from north at 1° a second, so on default options every way around
// reaches the twist limit.
pub const overwinding = "pass overwinding 100,0,30 250,150,30 400,300,30 550,90,30"

// The second rises in the middle of the first, and about 20 seconds' turn from it.
pub const routine = "pass routine priority=1 100,90,30 400,120,30"
pub const urgent = "pass urgent priority=9 200,220,30 260,226,30"
