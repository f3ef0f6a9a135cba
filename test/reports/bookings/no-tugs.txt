Sea Finch
Directions count clockwise from the bow. A heading is the way a tug moves the ship.

                          Forward       Sideways       Turning
Wind 9 kn from 040°       0.6 t astern  3.7 t to port  80 t·m bow to port
Current 0.5 kn from 000°  0.3 t astern  none           none
Together                  0.8 t astern  3.7 t to port  80 t·m bow to port

To cover: a calm to 9 kn, from any direction, with any one tug lost.
COVERED. No tugs are needed.
Tugs  Limit
   0   12.1

In the forecast wind:
HELD, with no work for the tugs.

Tug             Station  Work    Heading  Force  Of pull  Of rating
Bow thruster             thrust     090°  2.2 t
Stern thruster           thrust     090°  1.4 t
Main engine              thrust     000°  0.8 t

Limiting winds if the tugs stay on these stations
From   All tugs  One lost  Worst loss  0    10   20   30   40   50   60
000°       51.6      51.6              █████████████████████████
040°*      16.9      16.9              ████████

Limiting winds are in knots, with the same current. * marks the forecast's direction.
█ is held with any one tug lost, and ░ only with all of them.
A dash means that the current can't be held even in a calm.
