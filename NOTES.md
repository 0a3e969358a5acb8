# Notes

## Open questions
None.

## Rules that must always hold
1. The cable twist never passes its limit.
2. A pass that can be followed without unwinding is planned that way.
3. The transmitter is silent whenever the dish points below the skyline, even for part of a second.
4. Reported gaps never overlap, and are listed in order.
5. The dish never turns faster than its motors can.
6. In high wind, and through the wait that follows, the dish heads for its stow position, and doesn't
   transmit.
7. The predicted gaps are the ones that happen, unless a caller changes something first.
8. Booked passes are in order of start, and then of name. One without a priority overlaps nothing,
   and at most 16 are under way in any second.
9. The dish never spends a second on a pass while one of higher priority is up, or if that second
   would leave it late for one. The one exception is a pass that's yet to rise, and rises in a second
   in which a still higher one is up. The dish never leaves a pass, or its wait for one, early for that.
10. No second is covered for two passes, and `plan`, `gaps`, `timeline` and what then happens all
    agree.
11. Priorities, risings and handovers change no answer if no pass has been given a priority.
12. A carrier never outlasts the time that was asked for.
13. A carrier changes no answer but the `transmitter` of `status`.
14. A caller that stays connected and reads gets a reply to every request that takes effect.
15. Whatever the mount has accepted, a lone caller can list and forecast, under any memory limit.

## Other rules
- An angle that needs more than three decimals is refused, and not rounded.
- A pass may begin at the mount's present time, or just as another ends. Its name is free again once
  it has ended.
- A pass that's both in a crowded second and over one without a priority is refused as `overlap`.
- Names are ordered by their bytes, so `Z` comes before `a`, and `a10` before `a9`.
- The mount isn't saved.
- The dish heads for the next pass to rise as soon as it's free, and stays where it is if there's none.
- A pass with a priority that's hidden throughout is never up. It's still listed, and under way.
- Whether the dish would be late for a pass is judged by the way around that it would choose from
  where it will be in a second. If turning to that pass would make it late for a higher one, it goes
  to the higher one, with the exception in rule 9.
- If a skyline hides the pass that's being followed, so that it has yet to rise, the dish decides
  afresh.
- A stowed dish has no pass, so after a stow it has none to keep among equals.
- A satellite that's exactly half a turn from its next point goes clockwise, even if only the other
  way avoids an unwind. Points are joined by azimuth and elevation, and not across the sky, so a pass
  needs close points near the zenith. The dish can't tip over backward.
- A pass "can be followed" if its exact azimuth stays within the twist limit. Such a way around wins
  even if the dish can't reach it in time. The turning speed and the next pass don't affect the way,
  and the skyline only sets the rising point that it's chosen from.
- A way around is chosen from the rising point to the pass's last point, even if its end is hidden,
  so that lowering the skyline forces no unwind. With `skyline 260,360,40`,
  `pass a priority=1 100,170,30 250,320,30` begins at -190°, though 170° would last until it sets.
- If several ways around need no unwinding, the dish takes the nearest. If none will do, it takes
  the one that lasts longest, and unwinds only on reaching the limit. That gives the fewest unwinds,
  though not always the fewest lost seconds.
- Of two ways around that are equally good and equally near, the dish takes the counterclockwise one.
- An unwind lasts until the dish's twist has caught up with the satellite exactly.
- After a stow or a handover, the rest of the pass is planned afresh.
- When a pass is taken up at or after its rising, its `begin` is the next whole second. A wait that's
  given up before the rising has no `begin`.
- The plan of a pass that's being followed starts with the way around that the dish is on, at the time
  that it took it. That row is an `unwind` while the dish is still unwinding, and else a `begin`.
- A prediction takes the wind to stay as it is.
- A second has a link only if the pointing error is at most 1° at both of its ends.
- An obstacle includes both of its edges, and a direction exactly at its height is clear. A second
  is blocked if any azimuth crossed in it is hidden at the lowest elevation reached in it.
- If a second has several reasons for a gap, the first of these is given: no pass, wind, a hidden
  satellite, a handover (`busy` in a plan), unwinding, slewing, a hidden aim. A new gap begins when
  the reason changes.
- A carrier that can't be sent is still accepted.
- Only the dish's own aim decides whether the skyline silences a carrier, so one is sent while just
  the satellite is hidden. The aim is blocked for a second by the same rule as for a link.
- A carrier's `until` may be past the last time that the clock can reach.
- A caller may send requests without waiting for each reply, but has to read as it goes. One that
  sends megabytes first is stalled, and is cut off after a minute.
- A request that's still running a few seconds into a shutdown is dropped, and changes nothing.
- A connection that's silent for an hour is closed.
