Sea Finch
Directions count clockwise from the bow. A heading is the way a tug moves the ship.

                          Forward        Sideways        Turning
Wind 39 kn from 050°      10.6 t astern  85.7 t to port  1530 t·m bow to port
Current 0.3 kn from 020°  0.1 t astern   0.7 t to port   none
Together                  10.7 t astern  86.5 t to port  1530 t·m bow to port

To cover: a calm to 39 kn, from 350° to 110°.
NOT COVERED by any choice of these tugs.
Tugs  Limit
   0      -
   1   18.6
   2   34.7

In the forecast wind:
NOT HELD. Left unbalanced: 631 t·m bow to port.
These orders come closest.
Another placing holds her in this wind. To see it, leave out --gust, --swing and --spare.

Tug           Station       Work    Heading   Force  Of pull  Of rating
Atlas         Bow           pull       070°  29.0 t     100%        58%
Brage         Port quarter  push       085°  47.4 t      75%        68%
Bow thruster                thrust     090°  12.0 t
Main engine                 thrust     180°   3.3 t

Limiting winds if the tugs stay on these stations
From   All tugs  One lost  Worst loss  0    10   20   30   40   50   60
000°       51.8         -  Brage       ░░░░░░░░░░░░░░░░░░░░░░░░░
050°*      37.0         -  Brage       ░░░░░░░░░░░░░░░░░░

Limiting winds are in knots, with the same current. * marks the forecast's direction.
█ is held with any one tug lost, and ░ only with all of them.
A dash means that the current can't be held even in a calm.
