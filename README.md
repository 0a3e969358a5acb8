# Outback Tracking Dish

A TCP server that plays a satellite dish's mount, for the people writing its scheduler. You upload
passes and a skyline. The mount shares the dish among passes by their priorities, chooses which way
around to begin each, predicts the gaps in coverage, and reports pointing error, signal and stowing
for wind as you move its clock.

    stet build
    tmp/main --listen 127.0.0.1:9000

| Option | Default | |
|-|-|-|
| `--twist-limit` | 270 | Degrees that the dish may turn each way from north, 180 to 720 |
| `--azimuth-speed` | 6 | Degrees per second |
| `--elevation-speed` | 3 | Degrees per second |

All connections share one mount, which is kept in memory. There is no sign-in, so listen only where
you trust the callers.

**Memory.** The server needs at least 48 MB, and with less it exits with code 1 as it starts. The
largest schedule, with 16 passes under way for all 14 days, needs up to 576 MB, or 512 MB if each
lasts a day. 64 MB holds over 2,000 passes of ten minutes. The limit is `STET_MEMORY`, as in
`STET_MEMORY=64M`, or else the container's or the machine's. A booking that would leave no room to
list and forecast the schedule gets `error server_full`, and the connection stays open.

## An example
Connect with any line client, such as `nc 127.0.0.1 9000`, and type the lines marked `>`. This pass
runs from 100° to 300°, which would overwind the cables, so the dish begins a full turn back.

    > skyline 120,135,25
    ok
    > pass aqua 100,100,10 200,200,60 300,300,10
    ok
    > plan aqua
    begin 100 -260.000
    gap 119 130 skyline
    ok unwinds=0 gaps=1 lost=11 covered=189
    > advance 150
    ok time=150
    > status
    ok time=150 mode=tracking pass=aqua azimuth=150.000 elevation=35.000 twist=-210.000 pointing_error=0.000 signal=15.0 transmitter=on outage=- wind=0
    > wind 80
    ok
    > gaps 150 400
    gap 150 300 wind
    gap 300 400 no_pass
    ok gaps=2 lost=250

## The protocol
A request is one line. Its reply is any number of rows, and then a line that begins with `ok`, or
else the one line `error CODE MESSAGE` (src/refusal.stet lists the codes). A refused request changes
nothing. A line that isn't a command, or is over 1 MiB, also closes the connection.

A request is answered however long it takes, and the replies to earlier ones don't wait for it.
Changes take turns. During a long one, other callers' changes wait, and their statuses, lists and
forecasts are of the mount as it was before.

Times are whole seconds on the mount's clock, which starts at 0 and moves only by `advance`. Angles
are degrees, with up to three decimals. Azimuth is 0 to 360, clockwise from north, and elevation is
0 to 90. Twist is how far the dish has turned clockwise from north, and is negative the other way.

| Request | What it does |
|-|-|
| `pass NAME TIME,AZIMUTH,ELEVATION …` | Books a pass of two or more points. Between them the satellite moves steadily, the shorter way around, or clockwise for exactly half a turn. It can't overlap another. |
| `pass NAME priority=N TIME,AZIMUTH,ELEVATION …` | Books a pass with a priority, from 1 (lowest) to 9. Such passes may overlap one another, up to 16 in any second. |
| `cancel NAME` | Removes a pass, even one that has begun. |
| `passes` | Lists `pass NAME START END` for each pass that hasn't ended, by start and then name. A row ends with `priority=N` if the pass has one. |
| `skyline FROM,TO,HEIGHT …` | Replaces the skyline. Each obstacle runs clockwise between two azimuths, and `0,360,5` goes all the way around. With none, the horizon is flat. |
| `plan NAME` | Predicts the rest of a pass: in order of time, a `begin TIME TWIST` for each time that the dish comes to follow it and an `unwind TIME TWIST` for each change to another way around that isn't over yet, and then its gaps. |
| `gaps FROM UNTIL` | Predicts the gaps in a span of time, as `gap FROM UNTIL REASON`. Neither includes the second that begins at its UNTIL. |
| `timeline FROM UNTIL` | Predicts each unbroken stretch of following one pass, cut to the span, as `follow NAME FROM UNTIL COVERED`. COVERED counts the seconds with a link. It ends `ok stretches=N covered=TOTAL`. |
| `wind KMH` | Sets the wind. At 70 the dish stows, pointing straight up, until the wind has been below 50 for 300 seconds. |
| `carrier SECONDS` | Sends a test carrier for 0 to 600 seconds, in place of any earlier one, and replies `ok until=TIME`. |
| `advance SECONDS` | Runs the mount for that long. |
| `status` | Reports where the dish is, the pass that has it, and its link for the coming second. In a stow, the pass is the first one listed. A value that doesn't apply is `-`. |
| `reset [TIME]` | Starts afresh, facing north and straight up, with the clock at TIME or 0. A Unix time will do. |

The mode is `idle`, `preparing` (for a pass that hasn't risen), `tracking`, `unwinding`, `stowing`
or `stowed`. The signal is a signal-to-noise ratio, from 15 dB on target to 12 dB at 1° off, beyond
which the link is lost. The transmitter is `on` while there's a link, `carrier` while it's on for a
test alone, and else `off`. A gap's reason, which is the status's `outage`, is one of these:

| Reason | |
|-|-|
| `no_pass` | No pass is under way. |
| `wind` | The dish is stowing or stowed. |
| `skyline` | The satellite or the dish's aim is behind an obstacle. If the dish follows no pass, every satellite that's under way is. |
| `handover` | The dish follows no pass, though a satellite is in view: it has left early for a higher one. |
| `busy` | Only in a plan: its satellite is in view, but the dish isn't following it. |
| `unwinding` | The dish is turning back from its twist limit. |
| `slewing` | The dish is too slow: it's late for the pass, or the satellite has outrun it, as one can overhead. |

A pass, `gaps` or `timeline` can span a day, and has to end within 14 days. One `advance` can cover
14 days. The mount holds 10,000 passes and 1,000 obstacles.

## A test carrier
After `carrier SECONDS` the transmitter needs no link, up to but not including the second that begins
at `until`. So a test can run while the dish is idle, preparing or off target. `carrier 0` ends it,
and so does `reset`. A carrier isn't a link: it brings no signal, ends no gap, covers no second and
doesn't move the dish.

**The skyline and the wind still silence it.** The status has `transmitter=off` for any second in which
the dish points below the skyline, and throughout a stow. The test's time runs all the same.

## Sharing the dish
    > pass low priority=1 100,90,30 400,120,30
    ok
    > pass high priority=9 200,220,30 260,226,30
    ok
    > timeline 0 500
    follow low 100 179 79
    follow high 200 260 60
    follow low 260 400 120
    ok stretches=3 covered=259

**Rising and setting.** A pass with a priority is *up* from the first second in which the skyline
doesn't hide it through the last, even behind obstacles in between. The dish waits at the rising
point, chooses its way around from there, and is free at the setting. A pass without a priority is up
throughout, and is higher than 9. The dish *follows* a pass when it has it and the pass has risen.
Until then the status has no pointing error.

**Who gets the dish.** The highest of the passes that are up does. Among equals the dish keeps the
one that it has, or else takes the last to set, and then the first by name. With none up, it prepares
for the next to rise, with ties settled likewise. A pass that gets the dish back has its way around
chosen afresh. Bookings, cancels and skylines take effect at once, and if a skyline moves the rising
that the dish is waiting for, it decides afresh.

**Warning:** a pass that's up keeps the dish even while it's hidden and another is in view.

**Warning:** the order of booking can decide between equals that rise together.

**Leaving early.** The dish leaves a pass, or its wait for one, for a higher one as soon as another
second would keep it from being exactly at that one's rising point as it rises. That pass then counts
as up for as long as it keeps the dish. If several call at once, the highest wins, then the first to
rise, and then as above. The dish never leaves early for an equal.

Nor does it leave early for a pass that's *overruled*, which is one that will rise in a second in
which a still higher one is up. Only risings and settings count, by the present bookings and skyline,
and a pass that the dish has already left for keeps it. So the dish may still leave for a pass and be
called on before that rises, by a higher one that rises later. The seconds that it gave up are lost.

**Warning: a pass that the dish left early for keeps the dish from an equal that rises sooner,** even
if neither has a priority. So booking a pass of priority 1 can cost one without a priority all of its
time. After `pass near 200,0,30 205,0,30` and `pass far 210,120,30 300,120,30`, both are followed. With
`pass base priority=1 100,0,30 200,0,30` too, the dish leaves for far at 190, and near is `busy`
throughout.

## What's proved, and what's tested
These are proved of the mount, for every input:
- **The dish.** The cable twist never passes its limit, and the dish never turns faster than its
  motors can. Unless it has to stow, it heads for the satellite at full speed, the way around that
  it chose.
- **The way around.** If the rest of a pass can be followed within the twist limit, the mount follows
  it without unwinding, and plans it that way. It always chooses the way that lasts longest, and of
  those the nearest. It keeps that way until the limit forces an unwind, or the pass ends or is
  interrupted. That may not lose the fewest seconds. The choice ignores how long the dish needs to
  get there, and uses the skyline only to find the rising point. An exact half turn goes clockwise.
- **Rising and setting.** A pass with a priority is up from the first second in which the present
  skyline doesn't hide it through the last.
- **Who gets the dish.** The dish never spends a second on a pass while a higher one is up, or if
  that second would leave it late for one that isn't overruled. It never turns to a pass that's
  overruled. As the clock runs, it leaves a pass that's up only for a higher one. It never has a pass
  that has set, and unless it's stowed it has some pass whenever one is up or yet to rise. Unless it
  left early, it waits only when none is up, and for the next to rise. If no pass has been given a
  priority, it follows whichever is under way, unless it's stowed.
- **A plan's rows.** Each `begin` or `unwind` is a way around that the mount will be on, and each
  `unwind` is under way or still to come. A plan has at least one such row if the dish comes to
  follow its pass, and otherwise none.
- **Timelines.** Stretches never overlap, and are in order. They are exactly the seconds in which the
  dish will follow each pass if the mount is only advanced, and each counts its seconds with a link.
- **The satellite's path.** It goes through each uploaded point, moves steadily to the next the
  shorter way around, and never jumps at north.
- **The skyline.** The transmitter is silent for any second in which the dish points below the
  skyline, however briefly, and even during a test carrier.
- **Wind.** From a wind of 70 km/h until it has been below 50 for 300 seconds, the dish heads
  straight up at full speed, and doesn't transmit, not even a carrier. The stow ends then.
- **The link.** In `status` and `gaps`, each second gets the first reason for a gap that applies, in
  the order that NOTES.md gives. The transmitter is `on` exactly when none applies.
- **A carrier.** It never outlasts the time that was last asked for, and until then only the wind or
  the skyline silences the transmitter. It changes nothing else in a status, now or later. Nor does
  it change the schedule, any second's reason for a gap, or whether a booking or a cancel is refused.
- **Gaps.** Gaps never overlap, and are in order. Those from `gaps` are exactly the seconds that will
  have no link if the mount is only advanced, with the reasons that `status` will give.
- **A plan's gaps.** A plan's gaps are exactly the seconds that will have no link with its pass, so no
  second is covered for two passes. That's proved only if no pass has been given a priority. With
  priorities, it's proved that each second that a plan covers will have a link, but only tested that
  the link is with that pass, and that the plan misses none.
- **Booking.** Passes stay in order, and never share a name. One without a priority overlaps nothing,
  and at most 16 are under way at once. A valid pass is accepted, and stays booked until it ends or is
  canceled, or the mount is reset.

The proofs begin with a request that has been parsed, and stop at the values that go into its reply.
They take the pointing error as it's worked out, and say nothing of a request that panics. The ranges
of times, angles and speeds are checked at run time.

These are only tested:
- Reading options and requests, passing them to the mount, `reset`, and writing the replies, with
  their totals.
- Pointing error and signal.
- The mode, and when an unwind is over, which decides whether a gap is `unwinding` or `slewing`.
- That a pass that has to be unwound gets the fewest unwinds possible.
- That a plan lists every begin and unwind, once and in order, and gives the right reason for each gap.
- How ties are settled, which of several passes that call gets the dish, and that the dish leaves no
  sooner than it has to.
- Which pass a status names.
- That a carrier leaves a plan's `begin` and `unwind` rows as they were.
- That the dish stays where it is when it has no pass.
- Several clients at once, and the largest and slowest requests.
- That whatever is booked under a memory limit can be listed and forecast.

One test sends made-up requests to the whole server, and compares each reply with that of a plain
model, src/model.tests, which shares no code with it.
