Sea Finch
Directions count clockwise from the bow. A heading is the way a tug moves the ship.

                        Forward       Sideways              Turning
Wind 45 kn from 090°    0.5 t astern  174.2 t to port       28 t·m bow to starboard
Current 2 kn from 270°  none          149.4 t to starboard  none
Together                0.5 t astern  24.8 t to port        28 t·m bow to starboard

To cover: a calm to 45 kn, from 090°.
NOT COVERED by any choice of these tugs.
Tugs  Limit
   0      -
   1      -
   2      -

In the forecast wind:
HELD, with the hardest-worked tug at 26% of its pull.
WARNING: with the tugs placed as below, she may be lost in a lull.

Tug           Station        Work    Heading   Force  Of pull  Of rating
Atlas         Stern          pull       100°  10.4 t      26%        21%
Brage         Port shoulder  push       090°   9.1 t      26%        13%
Bow thruster                 thrust     090°   5.3 t
Main engine                  thrust     000°   2.3 t

Limiting winds if the tugs stay on these stations
From   All tugs  One lost  Worst loss  0    10   20   30   40   50   60
000°          -         -
090°*         -         -

Limiting winds are in knots, with the same current. * marks the forecast's direction.
█ is held with any one tug lost, and ░ only with all of them.
A dash means that the current can't be held even in a calm.
