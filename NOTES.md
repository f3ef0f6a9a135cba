# Notes

## Open questions about the spec
- **May the other tugs change stations when one is lost?** The spec doesn't say, so both answers
  are charted. The first chart keeps them where they are, as when a line parts.
- **Do the thrusters count as "hardest-worked"?** No, only tugs do. So a thruster is run up to
  the thrust that was entered whenever that relieves the hardest-worked tug. To keep a reserve,
  enter less thrust.
- **Is there a safety margin?** The spec gives none, so none is added: a tug may work at 100% of
  the pull that was entered.

## Rules that must always hold
1. No tug is sent to two stations, and no station gets two tugs.
2. A towline never pushes, never leaves its working angles, and never carries more than its
   fitting's rating. No tug or thruster is asked for more than it has.
3. When the ship is said to be held, the forward force, the sideways force and the turning moment
   all balance.
4. No other placing of the tugs would leave the hardest-worked one noticeably less loaded.
5. Conditions that can't be held are never called held, and the force left over is reported.
6. A limiting wind is never overstated: that wind can be held, and so can every lighter one from
   the same direction.
