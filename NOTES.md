# Notes

## Open questions
None.

## Rules that must always hold
1. The cable twist never passes its limit.
2. A pass that can be followed without unwinding is planned that way.
3. The transmitter is silent whenever the dish points below the skyline, even for part of a second.
4. Reported gaps never overlap, and are listed in order.
5. The dish never turns faster than its motors can.
6. In high wind, and through the wait that follows, the dish heads for its stow position, and doesn't
   transmit.
7. `plan`, `gaps` and `timeline` agree with one another, and no second is covered for two passes. What
   they predict is what happens, unless a caller changes something first, such as the wind.
8. Booked passes are in order of start, and then of name. One without a priority overlaps nothing,
   and at most 16 are under way in any second.
9. The dish never spends a second on a pass while one of higher priority is up, or if that second
   would leave it late for one. The one exception is a pass that's yet to rise, and rises in a second
   in which a still higher one is up. The dish never leaves a pass, or its wait for one, early for that.
10. A carrier never outlasts the time that was asked for.
11. A carrier changes no answer but the `transmitter` of `status`.
12. A caller that stays connected and reads gets a reply to every request that takes effect.
13. Whatever the mount has accepted, a lone caller can list and forecast, under any memory limit.

## Other rules
### Booking
- An angle that needs more than three decimals is refused, and not rounded.
- A pass may begin at the mount's present time, or just as another ends. Its name is free again as
  soon as it ends.
- A pass that's both in a crowded second and over one without a priority is refused as `overlap`.
- Names are ordered by their bytes, in a list and in a tie, so `Z` comes before `a`, and `a10` before
  `a9`.
- Points are joined by azimuth and elevation, and not across the sky, so a pass needs close points near
  the zenith. The dish can't tip over backward.

### Who gets the dish
- A pass with a priority that's hidden throughout is never up. It's still listed, and under way.
- Whether the dish would be late for a pass is judged by the way around that it would choose from
  where it will be in a second. If turning to that pass would make it late for a higher one, it goes
  to the higher one, with the exception in rule 9.
- The dish decides afresh, with no pass to keep among equals, after a stow, or if a skyline hides the
  pass that it's following so that the pass has yet to rise.

### The way around
- A way lasts for as long as the satellite's exact azimuth stays within the twist limit. It's chosen
  for all the rest of the pass, at first and again after a stow, even if the end is hidden, so that
  lowering the skyline forces no unwind. (With `skyline 260,360,40`,
  `pass a priority=1 100,170,30 250,320,30` begins at -190°, though 170° would last until it sets.) The
  next pass doesn't affect the choice, and of two ways that last as long and are as near, the dish
  takes the counterclockwise one.
- An unwind lasts until the dish's twist has caught up with the satellite exactly.

### Plans, gaps and the link
- When a pass is taken up at or after its rising, its `begin` is the next whole second. A wait that's
  given up before the rising has no `begin`.
- The plan of a pass that's being followed starts with the way around that the dish is on, at the time
  that it took it. That row is an `unwind` while the dish is still unwinding, and else a `begin`.
- A second has a link only if the pointing error is at most 1° at both of its ends.
- An obstacle includes both of its edges, and a direction exactly at its height is clear. A second
  is blocked if any azimuth crossed in it is hidden at the lowest elevation reached in it.
- If a second has several reasons for a gap, the first of these is given: no pass, wind, a hidden
  satellite, a handover (`busy` in a plan), unwinding, slewing, a hidden aim. A new gap begins when
  the reason changes.

### Carriers
- A carrier is accepted even if it can't be sent, or if its `until` is past the last time that the
  clock can reach.
- Only the dish's own aim decides whether the skyline silences a carrier, so one is sent while just
  the satellite is hidden. The aim is blocked for a second by the same rule as for a link.

### Connections
- A caller may send requests without waiting for each reply, but has to read as it goes. One that
  sends megabytes first is stalled, and is cut off after a minute.
- A request that's still running a few seconds into a shutdown is dropped, and changes nothing.
- A connection that's silent for an hour is closed.
