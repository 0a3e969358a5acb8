# Reviews

## 2027-01-07, at 622b042
**No bug found.**

### What was tried, on the built server
- A second model, in Python and not committed, agreed with every reply to about 1.7 million made-up
  requests. They mixed priorities, ties, skylines, stows, carriers and cancels, with twist limits of
  180° to 720°, slow and fast motors, Unix times and times near the clock's end.
- Odd numbers and names, bytes that aren't UTF-8, CR LF, a blank line, an HTTP request, a request cut
  short, a caller that closes its sending side, and one that's silent for 70 seconds.
- 900 callers at once, forecasting and then advancing. No `advance` was lost.
- 10,000 overlapping low-orbit passes with 1,000 obstacles, on motors as slow as 0.001°/s, and 224
  passes of a day each. No forecast, `skyline` or `advance` took a second, and memory stayed under
  400 MB. After a heavy forecast, a new connection waited about 20 ms for its first reply.

### For the owner to decide
README.md or NOTES.md gives each of these, and the program does as they say. They're here since each
could hurt a user. Earlier tickets let 2 to 6 stand. Each begins with `reset`, on default options.

1. **A carrier can be accepted and never sent.** After `wind 70`, `carrier 60` gives `ok until=60`,
   but the transmitter stays off. So it does while the dish waits below the skyline for a pass without
   a priority: `skyline 0,360,20`, `pass a 100,0,10 200,0,30`, `advance 50`, `carrier 60`. Only `status`
   shows it. This is the open question in NOTES.md.
2. **Avoiding an unwind can cost nearly a whole pass.** After `pass a 50,175,30 100,175,30` and
   `pass b 100,175,30 150,271,30`, the dish turns a full circle first, and b has 4 of its 50 seconds
   covered. Staying would lose only the last degree: if b ends at 270°, all 50 are covered.
3. **A hidden part of a pass can decide its way around.** After `skyline 260,360,40`,
   `pass z 50,170,30 100,170,30` and `pass a priority=1 100,170,30 250,320,30`, a has 37 seconds
   covered. Uploaded only as far as `200,270,30`, which is already hidden, it has 89.
4. **A low pass can cost a higher one all of its time.** In README.md's warning, booking `base` at
   priority 1 takes `near`, which has no priority, from 5 seconds covered to none.
5. **A hidden satellite keeps the dish from one in view.** After `skyline 30,330,40`,
   `pass open priority=1 100,0,50 700,0,50` has 600 seconds covered. Add
   `pass hill priority=9 100,20,30 400,180,30 700,340,30`, and only 36 are covered in all.
6. **Points are joined by azimuth, and a half turn always goes clockwise.**
   `pass a 100,60,10 150,100,60 151,280,60 200,280,10` is planned with an unwind, and with 280.001 in
   its third point it has none. `pass a 100,0,10 400,180,10` is followed around the horizon, with no
   gap and no warning, though a real satellite would go overhead.
7. **A restart loses every booking, and any caller can `reset` the mount** for all the others.

### What's called proved
README.md said too much about a plan's gaps, and is corrected. In a scratch copy, each of these slips
left every claim proved:
- `link.outage_for` gave `slewing` in a stow and `wind` for a hidden satellite. No claim gives a plan's
  reason for a gap, apart from `busy`.
- `Mount.follows` took any pass of the same priority for the one that's followed, so that two plans
  covered the same second. Its claim leaves out passes with a priority, and the claims on a plan's gaps
  rely on it. Five tests caught this one.

## 2027-01-07, at 9855d4c
A second review, of what the first left out. **One bug,** which needs a small memory limit. No wrong
answer was found.

### The bug: the mount accepts so many passes that it can't list or forecast any
**Input.** Give the server 64 MB, as a small container would, with `STET_MEMORY=64M`. Book 3,000
passes of ten minutes each: for I from 0 to 2999, `pass pI priority=1 T,0,10 U,90,40`, where T is
120 × I and U is T + 600. Each gets `ok`. Then send `gaps 0 1`.

**The right answer** is `gap 0 1 slewing` and `ok gaps=1 lost=1`, at once. The schedule is well within
README.md's limits, half of the memory is free, and nobody else is connected. If there's no room to
forecast a schedule, it's the booking that should be refused.

**What it did.** It was silent for 30 seconds, replied `error server_full the server has no room, so
try later`, and closed the connection. Trying later doesn't help. `passes`, `plan` and `timeline` fail
in the same way, so a caller can't even list the passes to choose some to cancel. `status` still
works, and more bookings are still accepted. Larger limits have the same fault:

| `STET_MEMORY` | Each pass lasts | Forecasts fail by pass | Bookings accepted |
|-|-|-|-|
| 32M | ten minutes | 1 | all 200 that were tried |
| 64M | ten minutes | 2,200 | 4,127 |
| 128M | ten minutes | 6,600 | 8,320 |
| 256M | a day | 105 | 113 |
| 384M | a day | 165 | 171 |

With 512M, the largest schedule (224 passes of a day each) is booked and forecast without trouble.

### What else was tried, on the built server
- The builds from before priorities (29ddebb) and before carriers (22ca0a6) agreed with this one on
  240,000 made-up requests, so rules 11 and 13 held. Only this build was also sent carriers, refused
  requests, the same wind and skyline again, and each `advance` in two parts. None changed an answer.
- Angles with exponents, signs and 500,000 digits, and lines of 500,000 words.
- A pass that crosses the twist limit every second for a day, whose plan has 86,399 unwinds.
- A million requests on one connection, in which memory didn't grow. A full server has its room back
  after `reset`.
- 23 seconds of `skyline` requests sent together. All were answered, though only at the end, and
  other callers waited for one at a time. A line that isn't a command loses no earlier reply, and
  nothing after it is run.

### For the owner to decide
These are in addition to the seven above. Each begins with `reset`. The program does as the ticket on
priorities asked in 8 and 9.

8. **A pass that's never followed can cost another its time.** After
   `pass low priority=1 100,0,30 200,0,30` and `pass high priority=9 200,0,30 400,0,30`, every second of
   both is covered. Add `pass mid priority=5 210,180,30 300,180,30`. It's `busy` throughout, yet the dish
   leaves low 20 seconds early, only to wait for high where it already is.
9. **The order of booking decides between equals that rise together.** After
   `pass a priority=5 100,0,30 110,0,30` and `pass b priority=5 100,180,30 400,180,30`, a has 10 seconds
   covered and b has 260. Booked the other way around, a has none and b has 300. So a scheduler that
   rebooks from the list in `passes` may get another timeline.
10. **An `advance` or a `skyline` that takes 10 seconds is dropped with no reply.** No document says
    so. The connection is reset and that request changes nothing, but an earlier one that was sent
    with it can take effect and lose its `ok`. It isn't counted as a bug, since only contrived input
    took that long:
    - `advance 180000`, with `--azimuth-speed 0.001 --twist-limit 720`, 9,990 short passes of priority 1,
      and two higher ones half a turn away that rise at 180000 and 180001.
    - A skyline of 1,000 obstacles, over 224 day-long passes that swing 170° every four seconds.
