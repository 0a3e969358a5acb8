# Reviews

## 2027-01-07, at 622b042
**No bug found.**

### What was tried, on the built server
- A second model, in Python and not committed, agreed with every reply to about 1.7 million made-up
  requests. They mixed priorities, ties, skylines, stows, carriers and cancels, with twist limits of
  180° to 720°, slow and fast motors, Unix times and times near the clock's end.
- Odd numbers and names, bytes that aren't UTF-8, CR LF, a blank line, an HTTP request, a request cut
  short, a caller that closes its sending side, and one that's silent for 70 seconds.
- 900 callers at once, forecasting and then advancing. No `advance` was lost.
- 10,000 overlapping low-orbit passes with 1,000 obstacles, on motors as slow as 0.001°/s, and 224
  passes of a day each. No forecast, `skyline` or `advance` took a second, and memory stayed under
  400 MB. After a heavy forecast, a new connection waited about 20 ms for its first reply.

### For the owner to decide
README.md or NOTES.md gives each of these, and the program does as they say. They're here since each
could hurt a user. Earlier tickets let 2 to 6 stand. Each begins with `reset`, on default options.

1. **A carrier can be accepted and never sent.** After `wind 70`, `carrier 60` gives `ok until=60`,
   but the transmitter stays off. So it does while the dish waits below the skyline for a pass without
   a priority: `skyline 0,360,20`, `pass a 100,0,10 200,0,30`, `advance 50`, `carrier 60`. Only `status`
   shows it. This is the open question in NOTES.md.
2. **Avoiding an unwind can cost nearly a whole pass.** After `pass a 50,175,30 100,175,30` and
   `pass b 100,175,30 150,271,30`, the dish turns a full circle first, and b has 4 of its 50 seconds
   covered. Staying would lose only the last degree: if b ends at 270°, all 50 are covered.
3. **A hidden part of a pass can decide its way around.** After `skyline 260,360,40`,
   `pass z 50,170,30 100,170,30` and `pass a priority=1 100,170,30 250,320,30`, a has 37 seconds
   covered. Uploaded only as far as `200,270,30`, which is already hidden, it has 89.
4. **A low pass can cost a higher one all of its time.** In README.md's warning, booking `base` at
   priority 1 takes `near`, which has no priority, from 5 seconds covered to none.
5. **A hidden satellite keeps the dish from one in view.** After `skyline 30,330,40`,
   `pass open priority=1 100,0,50 700,0,50` has 600 seconds covered. Add
   `pass hill priority=9 100,20,30 400,180,30 700,340,30`, and only 36 are covered in all.
6. **Points are joined by azimuth, and a half turn always goes clockwise.**
   `pass a 100,60,10 150,100,60 151,280,60 200,280,10` is planned with an unwind, and with 280.001 in
   its third point it has none. `pass a 100,0,10 400,180,10` is followed around the horizon, with no
   gap and no warning, though a real satellite would go overhead.
7. **A restart loses every booking, and any caller can `reset` the mount** for all the others.

### What's called proved
README.md said too much about a plan's gaps, and is corrected. In a scratch copy, each of these slips
left every claim proved:
- `link.outage_for` gave `slewing` in a stow and `wind` for a hidden satellite. No claim gives a plan's
  reason for a gap, apart from `busy`.
- `Mount.follows` took any pass of the same priority for the one that's followed, so that two plans
  covered the same second. Its claim leaves out passes with a priority, and the claims on a plan's gaps
  rely on it. Five tests caught this one.
