# Notes

## Open questions
SPEC.md is a short brief, so these were decided here. Each is the owner's to overrule.

- **What are the real mount's figures?** The twist limit, the turning speeds, the beam's width and
  the wind thresholds are plausible guesses. README.md lists them.
- **Should the mount run in real time?** Its clock moves only when a caller says so, so that a
  scheduler's tests repeat exactly and a day takes no time.
- **Is there one mount, or one for each caller?** There is one, shared by all connections, as on
  the station. It isn't saved, and anyone who can connect may command it.
- **What does "can be followed" mean?** That the satellite's exact azimuth stays within the twist
  limit. A pass that overshoots by less than the beam's width is still unwound. A way around that
  needs no unwinding wins even if the dish can't reach it before the pass begins.
- **Can the dish tip over backward for an overhead pass?** No. Its elevation stops at 90°.

## Rules that must always hold
1. The cable twist never passes its limit.
2. A pass that can be followed without unwinding is planned that way.
3. The transmitter is silent whenever the dish points below the skyline, even for part of a second.
4. Reported gaps never overlap, and are listed in order.
5. The dish never turns faster than its motors can.
6. In high wind the dish heads for its stow position, and doesn't transmit.
7. The predicted gaps are the ones that happen, unless a caller changes something first.
