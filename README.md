# Outback Tracking Dish

A remote cattle station gets its data through a dish that follows satellites across the sky. This TCP
server plays that dish's mount, so that you can write and try a scheduler without the real one. You
tell it where the satellites will be, and it predicts when there will be no link. Then you move its
clock, and it reports where the dish points, how strong the signal is, and whether the wind has
stopped it.

## How the mount works
A *pass* is one satellite's trip across the sky, which you upload as a list of timed directions. Each
has an *azimuth*, in degrees clockwise from north, and an *elevation*, in degrees above the horizon.
The *skyline* is the sheds and hills that can hide a satellite. A *gap* is a span of time with no link.

The dish's cables wind up as it turns. Its *twist* is how far it has turned clockwise from north, and
is negative the other way. The twist has a limit, which is 270° each way by default.

The dish can face an azimuth of 100° with a twist of either 100° or -260°. Each of these is a *way
around*, and the mount chooses one as it takes up a pass. If the dish reaches the limit during the
pass, it has to *unwind*: it swings back to another way around, and loses the link meanwhile.

In high wind the dish *stows*, which means that it points straight up and stops transmitting.

## Planning a pass
Build the server and start it:

    stet build
    tmp/main --listen 127.0.0.1:9000

In another terminal, connect with any line client, such as `nc 127.0.0.1 9000`, and type what follows
each `>`. The first request puts up a shed from azimuth 120° to 135°, which is 25° high. The second
books a pass named aqua, whose points are each a time in seconds, an azimuth and an elevation.

    > skyline 120,135,25
    ok
    > pass aqua 100,100,10 200,200,60 300,300,10
    ok
    > plan aqua
    begin 100 -260.000
    gap 119 130 skyline
    ok unwinds=0 gaps=1 lost=11 covered=189
    > advance 150
    ok time=150
    > status
    ok time=150 mode=tracking pass=aqua azimuth=150.000 elevation=35.000 twist=-210.000 pointing_error=0.000 signal=15.0 transmitter=on outage=- wind=0
    > wind 80
    ok
    > gaps 150 400
    gap 150 300 wind
    gap 300 400 no_pass
    ok gaps=2 lost=250

The pass runs from 100° to 300°, which is past the twist limit, so the plan begins a full turn back,
at -260°. The shed will cost 11 seconds. At second 150 the dish is on target, until a wind of 80 km/h
stows it and the rest of the pass is lost.

## What the mount promises
These four promises come from the brief in SPEC.md, and each is proved for every input:

1. The cable twist never passes its limit.
2. A pass that can be followed without unwinding is planned that way, and followed that way.
3. The transmitter is silent for any second in which the dish points below the skyline, however
   briefly.
4. Reported gaps never overlap, and are listed in order.

The [last section](#whats-proved-and-whats-only-tested) says where the proofs stop, what else they
cover, and what is only tested.

## Options and limits
| Option | Default | What it sets |
|-|-|-|
| `--twist-limit` | 270 | Degrees that the dish may turn each way from north, 180 to 720 |
| `--azimuth-speed` | 6 | Degrees per second, 0.001 to 90 |
| `--elevation-speed` | 3 | Degrees per second, 0.001 to 90 |

All connections share one mount, which is kept in memory and isn't saved. There is no sign-in, so
listen only where you trust the callers.

A pass, `gaps` or `timeline` can span a day, and has to end within 14 days. One `advance` can cover
14 days. The mount holds 10,000 passes and 1,000 obstacles.

The server needs at least 48 MB of memory, and with less it exits with code 1 as it starts. It holds
over 2,000 passes of ten minutes in 64 MB. The largest schedule, with 16 passes under way for all 14
days, needs up to 576 MB, or 512 MB if each lasts a day. The limit is `STET_MEMORY`, as in
`STET_MEMORY=64M`, or else the container's or the machine's. A booking that would leave no room to
list and forecast the schedule gets `error server_full`, and the connection stays open.

## The protocol
A request is one line. Its reply is any number of rows, and then a line that begins with `ok`, or
else the one line `error CODE MESSAGE` (src/refusal.stet lists the codes). A refused request changes
nothing. A line that isn't a command, or is over 1 MiB, also closes the connection.

A request is answered however long it takes, and the replies to earlier ones don't wait for it.
Changes take turns. During a long one, other callers' changes wait, and their statuses, lists and
forecasts are of the mount as it was before.

Times are whole seconds on the mount's clock, which starts at 0 and moves only by `advance`. Angles
are degrees, with up to three decimals. An azimuth is 0 to 360, and an elevation is 0 to 90.

| Request | What it does |
|-|-|
| `pass NAME TIME,AZIMUTH,ELEVATION …` | Books a pass of two or more points. Between them the satellite moves steadily, the shorter way around, or clockwise for exactly half a turn. It can't overlap another. |
| `pass NAME priority=N TIME,AZIMUTH,ELEVATION …` | Books a pass with a priority, from 1 (lowest) to 9. Such passes may overlap one another, up to 16 in any second. |
| `cancel NAME` | Removes a pass, even one that has begun. |
| `passes` | Lists `pass NAME START END` for each pass that hasn't ended, by start and then name. A row ends with `priority=N` if the pass has one. |
| `skyline FROM,TO,HEIGHT …` | Replaces the skyline. Each obstacle runs clockwise between two azimuths, and `0,360,5` goes all the way around. With none, the horizon is flat. |
| `plan NAME` | Predicts the rest of a pass: in order of time, a `begin TIME TWIST` for each time that the dish comes to follow it and an `unwind TIME TWIST` for each change to another way around that isn't over yet, and then its gaps. |
| `gaps FROM UNTIL` | Predicts the gaps in a span of time, as `gap FROM UNTIL REASON`. Neither includes the second that begins at its UNTIL. |
| `timeline FROM UNTIL` | Predicts each unbroken stretch of following one pass, cut to the span, as `follow NAME FROM UNTIL COVERED`. COVERED counts the seconds with a link. It ends `ok stretches=N covered=TOTAL`. |
| `wind KMH` | Sets the wind. At 70 the dish stows, pointing straight up, until the wind has been below 50 for 300 seconds. |
| `carrier SECONDS` | Sends a test carrier for 0 to 600 seconds, in place of any earlier one, and replies `ok until=TIME`. |
| `advance SECONDS` | Runs the mount for that long. |
| `status` | Reports where the dish is, the pass that has it, and its link for the coming second. In a stow, the pass is the first one listed. A value that doesn't apply is `-`. |
| `reset [TIME]` | Starts afresh, facing north and straight up, with the clock at TIME or 0. A Unix time will do. |

The mode is `idle`, `preparing` (for a pass that hasn't risen), `tracking`, `unwinding`, `stowing`
or `stowed`. The signal is a signal-to-noise ratio, from 15 dB on target to 12 dB at 1° off, beyond
which the link is lost. The transmitter is `on` while there's a link, `carrier` while it's on for a
test alone, and else `off`. A gap's reason, which is the status's `outage`, is one of these:

| Reason | |
|-|-|
| `no_pass` | No pass is under way. |
| `wind` | The dish is stowing or stowed. |
| `skyline` | The satellite or the dish's aim is behind an obstacle. If the dish follows no pass, every satellite that's under way is. |
| `handover` | The dish follows no pass, though a satellite is in view: it has left early for a higher one. |
| `busy` | Only in a plan: its satellite is in view, but the dish isn't following it. |
| `unwinding` | The dish is turning back from its twist limit. |
| `slewing` | The dish is too slow: it's late for the pass, or the satellite has outrun it, as one can overhead. |

## Choosing the way around
The mount chooses the way that lasts longest, and of those the nearest to where the dish is. It keeps
that way until the limit forces an unwind, or the pass ends or is interrupted.

**Warning:** that gives the fewest unwinds, but it may not lose the fewest seconds. The choice ignores
how long the dish needs to get there, and uses the skyline only to find where the satellite rises. So
avoiding an unwind can cost most of a short pass.

## A test carrier
A *carrier* is a transmission that tests the transmitter, and needs no link. After `carrier SECONDS` one
is sent up to but not including the second that begins at `until`. So a test can run while the dish is
idle, preparing or off target. `carrier 0` ends it, and so does `reset`. A carrier isn't a link: it
brings no signal, ends no gap, covers no second and doesn't move the dish.

**The skyline and the wind still silence it.** The status has `transmitter=off` for any second in which
the dish points below the skyline, and throughout a stow. The test's time runs all the same.

## Sharing the dish
Passes that have priorities may overlap. Here the dish leaves low at second 179, so as to be on time for
high, and goes back afterward.

    > reset
    ok
    > pass low priority=1 100,90,30 400,120,30
    ok
    > pass high priority=9 200,220,30 260,226,30
    ok
    > timeline 0 500
    follow low 100 179 79
    follow high 200 260 60
    follow low 260 400 120
    ok stretches=3 covered=259

**Rising and setting.** A pass with a priority is *up* from the first second in which the skyline
doesn't hide it through the last, even behind obstacles in between. The dish waits at the rising
point, chooses its way around from there, and is free at the setting. A pass without a priority is up
throughout, and is higher than 9. The dish *follows* a pass when it has it and the pass has risen.
Until then the status has no pointing error.

**Who gets the dish.** The highest of the passes that are up does. Among equals the dish keeps the
one that it has, or else takes the last to set, and then the first by name. With none up, it prepares
for the next to rise, with ties settled likewise, or stays where it is if there's none. A pass that
gets the dish back has its way around chosen afresh. Bookings, cancels and skylines take effect at once,
and if a skyline moves the rising that the dish is waiting for, it decides afresh.

**Warning:** a pass that's up keeps the dish even while it's hidden and another is in view.

**Warning:** the order of booking can decide between equals that rise together.

**Leaving early.** The dish leaves a pass, or its wait for one, for a higher one as soon as another
second would keep it from being exactly at that one's rising point as it rises. That pass is said to
*call*, and it then counts as up for as long as it keeps the dish. If several call at once, the highest
wins, then the first to rise, and then as above. The dish never leaves early for an equal.

Nor does it leave early for a pass that's *overruled*, which is one that will rise in a second in
which a still higher one is up. Only risings and settings count, by the present bookings and skyline,
and a pass that the dish has already left for keeps it. So the dish may still leave for a pass and be
called on before that rises, by a higher one that rises later. The seconds that it gave up are lost.

**Warning: a pass that the dish left early for keeps the dish from an equal that rises sooner,** even
if neither has a priority. So booking a pass of priority 1 can cost one without a priority all of its
time. After `pass near 200,0,30 205,0,30` and `pass far 210,120,30 300,120,30`, both are followed. With
`pass base priority=1 100,0,30 200,0,30` too, the dish leaves for far at 190, and near is `busy`
throughout.

## What's proved, and what's only tested
`stet prove` checks the proofs, and `stet test --scripts` runs the tests.

The proofs hold for every input. They begin with a request that has been parsed, and stop at the values
that go into its reply. They take the pointing error as it's worked out, and say nothing of a request
that panics. The ranges of times, angles and speeds are checked at run time.

Besides [the four promises](#what-the-mount-promises), these rules are proved.

### Proved of the dish
- It never turns faster than its motors can.
- Unless it has to stow, it heads for the satellite at full speed, the way around that it chose.
- It takes the longest-lasting way around, and of those the nearest, and keeps it as described above.
  If the rest of a pass can be followed without unwinding, it is.
- From a wind of 70 km/h until it has been below 50 for 300 seconds, and no longer, it heads straight up
  at full speed.

### Proved of the transmitter
- It's `on` exactly when no reason for a gap applies.
- It sends nothing below the skyline or in a stow, not even a carrier.
- A carrier never outlasts its time, and until then nothing else silences the transmitter.
- A carrier changes nothing else in a status, now or later. Nor does it change the schedule, a reason
  for a gap, or whether a booking or a cancel is refused.

### Proved of passes
- A valid pass is accepted, and stays booked until it ends, is canceled or the mount is reset.
- Passes stay in order, and never share a name. One without a priority overlaps nothing, and at most 16
  are under way at once.
- A satellite goes through each uploaded point, and moves steadily to the next the shorter way around,
  or clockwise for half a turn. It never jumps at north.
- A pass with a priority is up from the first second in which the skyline doesn't hide it through the
  last.

### Proved of sharing the dish
- The dish never spends a second on a pass while a higher one is up, or if that second would leave it
  late for a higher one that isn't overruled.
- It never turns to a pass that's overruled, and never has one that has set.
- As the clock runs, it leaves a pass that's up only for a higher one.
- Unless it's stowed, it has some pass whenever one is up or yet to rise, and if no pass has been given
  a priority, it follows whichever is under way.
- Unless it left early, it waits only when no pass is up, and for the next to rise.

### Proved of predictions
Each is about what will happen if the mount is only advanced.
- `gaps` lists exactly the seconds that will have no link, with the reasons that `status` will give.
  Each is the first that applies, in the order that NOTES.md gives.
- `timeline` lists exactly the seconds in which each pass will be followed, in order and with no
  overlap, and counts those with a link.
- A plan has a `begin` or an `unwind` just if the dish comes to follow its pass. Each is a way around
  that the dish will be on, and no `unwind` is already over.
- Each second that a plan covers will have a link. If no pass has been given a priority, the plan's gaps
  are exactly the seconds with no link to its pass, so no second is covered for two passes.

### Only tested
- With priorities, a plan covers all the seconds that have a link with its own pass, and no others.
- A plan lists every begin and unwind, once and in order, and gives the right reason for each gap. A
  carrier leaves its `begin` and `unwind` rows as they were.
- A pass that has to be unwound gets the fewest unwinds possible.
- Ties are settled as described, and so are several calls at once. The dish leaves no sooner than it
  has to, and stays where it is when it has no pass.
- A status has the right mode, pass, pointing error and signal.
- An unwind ends when it should, which decides whether a gap is `unwinding` or `slewing`.
- The server reads options and requests, passes them to the mount, carries out `reset`, and writes the
  replies and their totals correctly.
- It copes with several clients at once, and with the largest and slowest requests.
- Whatever is booked under a memory limit can be listed and forecast.

Some tests send made-up requests to the whole server, and compare each reply with that of a plain
model, src/model.tests, which shares no code with it.
