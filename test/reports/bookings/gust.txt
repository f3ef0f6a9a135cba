Sea Finch
Directions count clockwise from the bow. A heading is the way a tug moves the ship.

                          Forward       Sideways        Turning
Wind 18 kn from 090°      0.1 t astern  26.3 t to port  4 t·m bow to starboard
Current 0.5 kn from 020°  0.2 t astern  2.1 t to port   none
Together                  0.3 t astern  28.4 t to port  4 t·m bow to starboard

To cover: a calm to 26.5 kn, from 090°.
COVERED. Order 2 tugs: Atlas, Brage.
Tugs  Limit
   0      -
   1   18.5
   2   30.7

In the forecast wind:
HELD, with the hardest-worked tug at 35% of its pull.

Tug           Station  Work    Heading   Force  Of pull  Of rating
Atlas         Stern    pull       100°  13.8 t      35%        28%
Brage         Bow      pull       070°   2.9 t      10%         6%
Bow thruster           thrust     090°  12.0 t
Main engine            thrust     000°   1.7 t

Limiting winds if the tugs stay on these stations
From   All tugs  One lost  Worst loss  0    10   20   30   40   50   60
000°       52.8         -  Atlas       ░░░░░░░░░░░░░░░░░░░░░░░░░░
090°*      30.7         -  Atlas       ░░░░░░░░░░░░░░░

Limiting winds are in knots, with the same current. * marks the forecast's direction.
█ is held with any one tug lost, and ░ only with all of them.
A dash means that the current can't be held even in a calm.
