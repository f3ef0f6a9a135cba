Sea Finch
Directions count clockwise from the bow. A heading is the way a tug moves the ship.

                          Forward       Sideways         Turning
Wind 42 kn from 100°      2.5 t ahead   131.8 t to port  490 t·m bow to starboard
Current 0.3 kn from 020°  0.1 t astern  0.7 t to port    none
Together                  2.4 t ahead   132.5 t to port  490 t·m bow to starboard

To cover: a calm to 42 kn, from 100°.
NOT COVERED by any choice of these tugs.
Tugs  Limit
   0      -
   1   20.4
   2   31.9

In the forecast wind:
NOT HELD. Left unbalanced: 53.0 t to port, 431 t·m bow to starboard.
These orders come closest.

Tug           Station  Work    Heading   Force  Of pull  Of rating
Atlas         Stern    pull       100°  40.0 t     100%       100%
Brage         Bow      pull       070°  30.0 t     100%        86%
Bow thruster           thrust     090°  12.0 t
Main engine            thrust     180°   5.7 t

Limiting winds if the tugs stay on these stations
From   All tugs  One lost  Worst loss  0    10   20   30   40   50   60
000°       52.8         -  Atlas       ░░░░░░░░░░░░░░░░░░░░░░░░░░
100°*      31.9         -  Atlas       ░░░░░░░░░░░░░░░

Limiting winds are in knots, with the same current. * marks the forecast's direction.
█ is held with any one tug lost, and ░ only with all of them.
A dash means that the current can't be held even in a calm.
