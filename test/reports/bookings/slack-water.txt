Sea Finch
Directions count clockwise from the bow. A heading is the way a tug moves the ship.

                          Forward       Sideways             Turning
Wind 29 kn from 080°      1.8 t astern  68.9 t to port       209 t·m bow to port
Current 0.7 kn from 270°  none          18.3 t to starboard  none
Together                  1.8 t astern  50.6 t to port       209 t·m bow to port

To cover: a calm to 36 kn, from 080°.
COVERED. Order 2 tugs: Atlas, Brage.
WARNING: this booking relies on the current, and doesn't cover her at slack water.
Tugs  Limit
   0      -
   1   23.6
   2   38.1

In the forecast wind:
HELD, with the hardest-worked tug at 47% of its pull.

Tug           Station        Work    Heading   Force  Of pull  Of rating
Atlas         Port quarter   push       085°  24.8 t      47%        35%
Brage         Port shoulder  push       090°  18.7 t      47%        27%
Bow thruster                 thrust     090°   7.1 t
Main engine                  thrust     180°   0.3 t

Limiting winds if the tugs stay on these stations
From   All tugs  One lost  Worst loss  0    10   20   30   40   50   60
000°       51.3         -  Atlas       ░░░░░░░░░░░░░░░░░░░░░░░░░
080°*      38.1         -  Atlas       ░░░░░░░░░░░░░░░░░░░

Limiting winds are in knots, with the same current. * marks the forecast's direction.
█ is held with any one tug lost, and ░ only with all of them.
A dash means that the current can't be held even in a calm.
