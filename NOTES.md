# Notes

## Open questions
SPEC.md is a short brief, so these were decided here. Each is the owner's to overrule.

- **What are the real mount's figures?** The twist limit, the turning speeds, the beam's width and
  the wind thresholds are plausible guesses. README.md lists them.
- **Should the mount run in real time?** Its clock moves only when a caller says so, so that a
  scheduler's tests repeat exactly and a day takes no time.
- **Is there one mount, or one for each caller?** There is one, shared by all connections, as on
  the station. It isn't saved, and anyone who can connect may command it.
- **What does "can be followed" mean?** That the satellite's exact azimuth stays within the twist
  limit. A pass that overshoots by less than the beam's width is still unwound. A way around that
  needs no unwinding wins even if the dish can't reach it before the pass begins.
- **Can the dish tip over backward for an overhead pass?** No. Its elevation stops at 90°.

## Rules that must always hold
1. The cable twist never passes its limit.
2. A pass that can be followed without unwinding is planned that way.
3. The transmitter is silent whenever the dish points below the skyline, even for part of a second.
4. Reported gaps never overlap, and are listed in order.
5. The dish never turns faster than its motors can.
6. In high wind, and through the wait that follows, the dish heads for its stow position, and doesn't
   transmit.
7. The predicted gaps are the ones that happen, unless a caller changes something first.
8. Booked passes are in order of time, and never overlap.

## Other rules
- Two points that are exactly half a turn apart are joined clockwise.
- An angle with more than three decimals is refused, and not rounded.
- A pass may begin at the mount's present time, or just as another ends. Its name is free again once
  it has ended.
- The dish heads for the next pass as soon as it's free, and stays where it is if there's none.
- If several ways around need no unwinding, the dish takes the nearest. If none will do, it takes
  the one that lasts longest, and unwinds only on reaching the limit. That gives the fewest unwinds,
  though not always the fewest lost seconds.
- Of two ways around that are equally good and equally near, the dish takes the counterclockwise one.
- An unwind lasts until the dish's twist has caught up with the satellite exactly.
- After a stow, the rest of the pass is planned afresh. A plan has no `begin` if the dish will be
  stowed until the pass ends.
- When a pass is taken up at or after its start, its `begin` is the next whole second.
- The plan of a pass that's under way starts with the way around that the dish is on, at the time
  that it took it. That row is an `unwind` while the dish is still unwinding, and else a `begin`.
- A prediction takes the wind to stay as it is.
- A second has a link only if the pointing error is at most 1° at both of its ends.
- An obstacle includes both of its edges, and a direction exactly at its height is clear. A second
  is blocked if any azimuth crossed in it is hidden at the lowest elevation reached in it.
- If a second has several reasons for a gap, the first of these is given: no pass, wind, a hidden
  satellite, unwinding, slewing, a hidden aim. A new gap begins when the reason changes.
- A connection that's silent for an hour is closed.
