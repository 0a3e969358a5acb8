# Outback Tracking Dish

A TCP server that plays a satellite dish's mount, for the people writing its scheduler. You upload
passes and a skyline. The mount chooses which way around to begin each pass, predicts the gaps in
coverage, and reports pointing error, signal and stowing for wind as you move its clock.

    stet build
    tmp/main --listen 127.0.0.1:9000

| Option | Default | |
|-|-|-|
| `--twist-limit` | 270 | Degrees that the dish may turn each way from north, 180 to 720 |
| `--azimuth-speed` | 6 | Degrees per second |
| `--elevation-speed` | 3 | Degrees per second |

All connections share one mount, which is kept in memory. There is no sign-in, so listen only where
you trust the callers.

## An example
Connect with any line client, such as `nc 127.0.0.1 9000`, and type the lines marked `>`. This pass
runs from 100° to 300°, which would overwind the cables, so the dish begins a full turn back.

    > skyline 120,135,25
    ok
    > pass aqua 100,100,10 200,200,60 300,300,10
    ok
    > plan aqua
    begin 100 -260.000
    gap 119 130 skyline
    ok unwinds=0 gaps=1 lost=11 covered=189
    > advance 150
    ok time=150
    > status
    ok time=150 mode=tracking pass=aqua azimuth=150.000 elevation=35.000 twist=-210.000 pointing_error=0.000 signal=15.0 transmitter=on outage=- wind=0
    > wind 80
    ok
    > gaps 150 400
    gap 150 300 wind
    gap 300 400 no_pass
    ok gaps=2 lost=250

## The protocol
A request is one line. Its reply is any number of rows, and then a line that begins with `ok`, or
else the one line `error CODE MESSAGE` (src/refusal.stet lists the codes). A refused request changes
nothing. A line that isn't a command, or is over 1 MiB, also closes the connection.

Times are whole seconds on the mount's clock, which starts at 0 and moves only by `advance`. Angles
are degrees, with up to three decimals. Azimuth is 0 to 360, clockwise from north, and elevation is
0 to 90. Twist is how far the dish has turned clockwise from north, and is negative the other way.

| Request | What it does |
|-|-|
| `pass NAME TIME,AZIMUTH,ELEVATION …` | Books a pass of two or more points. Between them the satellite moves steadily, the shorter way around. Passes can't overlap. |
| `cancel NAME` | Removes a pass, even one that has begun. |
| `passes` | Lists `pass NAME START END` for each pass that hasn't ended. |
| `skyline FROM,TO,HEIGHT …` | Replaces the skyline. Each obstacle runs clockwise between two azimuths, and `0,360,5` goes all the way around. With none, the horizon is flat. |
| `plan NAME` | Predicts the rest of a pass: `begin TIME TWIST`, an `unwind TIME TWIST` for each change to another way around, and then its gaps. |
| `gaps FROM UNTIL` | Predicts the gaps in a span of time, as `gap FROM UNTIL REASON`. Neither includes the second that begins at its UNTIL. |
| `wind KMH` | Sets the wind. At 70 the dish stows, pointing straight up, until the wind has been below 50 for 300 seconds. |
| `advance SECONDS` | Runs the mount for that long. |
| `status` | Reports where the dish is, and its link for the coming second. A value that doesn't apply is `-`. |
| `reset [TIME]` | Starts afresh, facing north and straight up, with the clock at TIME or 0. A Unix time will do. |

The mode is `idle`, `preparing` (for a pass that hasn't begun), `tracking`, `unwinding`, `stowing`
or `stowed`. The signal is a signal-to-noise ratio, from 15 dB on target to 12 dB at 1° off, beyond
which the link is lost. The transmitter is on only while there's a link. A gap's reason, which is
the status's `outage`, is one of these:

| Reason | |
|-|-|
| `no_pass` | No pass is under way. |
| `wind` | The dish is stowing or stowed. |
| `skyline` | The satellite or the dish's aim is behind an obstacle. |
| `unwinding` | The dish is turning back from its twist limit. |
| `slewing` | The dish is too slow: it's late for the pass, or the satellite has outrun it, as one can overhead. |

A pass or a `gaps` request can span a day, and has to end within 14 days. One `advance` can cover
14 days. The mount holds 10,000 passes and 1,000 obstacles.

## What's proved, and what's tested
These are proved of the mount, for every input:
- The cable twist never passes its limit, and the dish never turns faster than its motors can.
- When the mount takes up a pass, if any way around can follow the rest of it without unwinding,
  the mount chooses such a way, and that course never unwinds. That it keeps one course until the
  pass ends or is interrupted is only tested.
- The transmitter is silent for any second in which the dish points below the skyline, however
  briefly.
- The gaps of a prediction never overlap, and are in order.
- In a wind of 70 km/h or more, the dish heads straight up at full speed, and doesn't transmit.

These are only tested:
- The predicted gaps are the ones that happen, and the transmitter is on when it should be.
- A pass that has to be unwound gets the fewest unwinds possible.
- Reading requests, filling in a pass between its points, and writing the replies.
- Booking and canceling, pointing error and signal, and when the dish comes out of stow.
- Several clients at once, and the largest requests.
