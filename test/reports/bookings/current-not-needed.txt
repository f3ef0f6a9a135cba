Sea Finch
Directions count clockwise from the bow. A heading is the way a tug moves the ship.

                          Forward      Sideways            Turning
Wind 21 kn from 100°      0.6 t ahead  32.9 t to port      122 t·m bow to starboard
Current 0.3 kn from 300°  none         2.2 t to starboard  none
Together                  0.6 t ahead  30.7 t to port      122 t·m bow to starboard

To cover: a calm to 26 kn, from 100°.
COVERED. Order 2 tugs: Atlas, Brage.
Tugs  Limit
   0      -
   1   21.4
   2   39.5

In the forecast wind:
HELD, with the hardest-worked tug at 26% of its pull.

Tug           Station        Work    Heading   Force  Of pull  Of rating
Atlas         Port shoulder  push       090°  10.4 t      26%        15%
Brage         Port quarter   push       085°  16.9 t      26%        24%
Bow thruster                 thrust     090°   3.3 t
Main engine                  thrust     180°   2.0 t

Limiting winds if the tugs stay on these stations
From   All tugs  One lost  Worst loss  0    10   20   30   40   50   60
000°       52.0      49.0  Atlas       ████████████████████████░░
100°*      39.5      10.8  Brage       █████░░░░░░░░░░░░░░

Limiting winds are in knots, with the same current. * marks the forecast's direction.
█ is held with any one tug lost, and ░ only with all of them.
A dash means that the current can't be held even in a calm.
