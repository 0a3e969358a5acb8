# Notes

## Open questions
SPEC.md is a short brief, so these were decided here. Each is the owner's to overrule.

- **Which way does a satellite go between two points exactly half a turn apart?** Clockwise, even if
  only the other way avoids an unwind. A pass straight overhead has such points. With a twist limit
  of 200°, `pass a 100,100,10 200,100,85 230,280,85 330,280,10` is unwound and loses 46 seconds, but
  with 280.001 for 280 it loses none. The mount could choose the way that needs no unwinding, but the
  satellite's path, and so what hides it, would then depend on the twist limit.
- **Should the skyline, the turning speed or the next pass affect the way around?** They affect only
  the gaps. The way is chosen by the twist limit and where the dish is, so some gaps are avoidable:
  - The dish follows a satellite that's hidden. With `skyline 80,100,40`, the pass
    `100,85,30 200,185,30 300,285,30` is unwound and loses 31 seconds. Beginning where it comes into
    view would need no unwind, and lose 16.
  - After `100,170,30 200,180,30`, the pass `210,200,30 300,330,30` loses 38 seconds. It would lose
    none if the first went the other way around.
- **Should points be joined across the sky, and not by azimuth and elevation?** They aren't, so a pass
  needs close points near the zenith. `100,90,10 200,0,90 300,270,10` is taken to curve through the
  north, with no gap, where one that goes straight overhead loses 30 seconds.
- **What are the real mount's figures?** The twist limit, the turning speeds, the beam's width and
  the wind thresholds are plausible guesses. README.md lists them.
- **Should the mount run in real time?** Its clock moves only when a caller says so, so that a
  scheduler's tests repeat exactly and a day takes no time.
- **Is there one mount, or one for each caller?** There is one, shared by all connections, as on
  the station. It isn't saved, and anyone who can connect may command it.
- **What does "can be followed" mean?** That the satellite's exact azimuth stays within the twist
  limit. A pass that overshoots by less than the beam's width is still unwound. A way around that
  needs no unwinding wins even if the dish can't reach it before the pass begins. That can cost most
  of a pass: with the dish at 100° as it begins, `100,100,30 140,270.001,30` loses 36 of its 40 seconds.
- **Can the dish tip over backward for an overhead pass?** No. Its elevation stops at 90°.

## Rules that must always hold
1. The cable twist never passes its limit.
2. A pass that can be followed without unwinding is planned that way.
3. The transmitter is silent whenever the dish points below the skyline, even for part of a second.
4. Reported gaps never overlap, and are listed in order.
5. The dish never turns faster than its motors can.
6. In high wind, and through the wait that follows, the dish heads for its stow position, and doesn't
   transmit.
7. The predicted gaps are the ones that happen, unless a caller changes something first.
8. Booked passes are in order of time, and never overlap.

## Other rules
- An angle that needs more than three decimals is refused, and not rounded.
- A pass may begin at the mount's present time, or just as another ends. Its name is free again once
  it has ended.
- The dish heads for the next pass as soon as it's free, and stays where it is if there's none.
- If several ways around need no unwinding, the dish takes the nearest. If none will do, it takes
  the one that lasts longest, and unwinds only on reaching the limit. That gives the fewest unwinds,
  though not always the fewest lost seconds.
- Of two ways around that are equally good and equally near, the dish takes the counterclockwise one.
- An unwind lasts until the dish's twist has caught up with the satellite exactly.
- After a stow, the rest of the pass is planned afresh. A plan has no `begin` if the dish will be
  stowed until the pass ends.
- When a pass is taken up at or after its start, its `begin` is the next whole second.
- The plan of a pass that's under way starts with the way around that the dish is on, at the time
  that it took it. That row is an `unwind` while the dish is still unwinding, and else a `begin`.
- A prediction takes the wind to stay as it is.
- A second has a link only if the pointing error is at most 1° at both of its ends.
- An obstacle includes both of its edges, and a direction exactly at its height is clear. A second
  is blocked if any azimuth crossed in it is hidden at the lowest elevation reached in it.
- If a second has several reasons for a gap, the first of these is given: no pass, wind, a hidden
  satellite, unwinding, slewing, a hidden aim. A new gap begins when the reason changes.
- A caller may send requests without waiting for each reply, but has to read as it goes. One that
  sends megabytes first is stalled, and is cut off after a minute.
- A connection that's silent for an hour is closed.
