Sea Finch
Directions count clockwise from the bow. A heading is the way a tug moves the ship.

                          Forward  Sideways             Turning
Wind 18 kn from 090°      none     26.3 t to port       4 t·m bow to starboard
Current 0.6 kn from 270°  none     13.4 t to starboard  none
Together                  none     12.9 t to port       4 t·m bow to starboard

To cover: a calm to 20 kn, from 090°.
COVERED. No tugs are needed.
WARNING: this booking relies on the current, and doesn't cover her at slack water.
Tugs  Limit
   0   20.5

In the forecast wind:
HELD, with no work for the tugs.

Tug             Station  Work    Heading  Force  Of pull  Of rating
Bow thruster             thrust     090°  6.1 t
Stern thruster           thrust     090°  6.7 t
Main engine              thrust     000°  0.0 t

Limiting winds if the tugs stay on these stations
From   All tugs  One lost  Worst loss  0    10   20   30   40   50   60
000°       200+      200+              ██████████████████████████████>
090°*      20.5      20.5              ██████████
135°       22.9      22.9              ███████████
270°        9.6       9.6              ████

Limiting winds are in knots, with the same current. * marks the forecast's direction.
█ is held with any one tug lost, and ░ only with all of them.
A dash means that the current can't be held even in a calm.
