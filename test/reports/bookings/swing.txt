Sea Finch
Directions count clockwise from the bow. A heading is the way a tug moves the ship.

                          Forward       Sideways        Turning
Wind 28 kn from 010°      7.6 t astern  10.3 t to port  222 t·m bow to port
Current 0.3 kn from 020°  0.1 t astern  0.7 t to port   none
Together                  7.7 t astern  11.0 t to port  222 t·m bow to port

To cover: a calm to 28 kn, from 320° to 060°.
COVERED. Order 2 tugs: Atlas, Castor.
Tugs  Limit
   0   13.1
   1   18.8
   2   36.0

In the forecast wind:
HELD, with no work for the tugs.

Tug             Station        Work      Heading  Force  Of pull  Of rating
Atlas           Port quarter   stand by
Castor          Port shoulder  stand by
Bow thruster                   thrust       090°  6.5 t
Stern thruster                 thrust       090°  4.4 t
Main engine                    thrust       000°  7.7 t

Limiting winds if the tugs stay on these stations
From   All tugs  One lost  Worst loss  0    10   20   30   40   50   60
000°       52.1      49.5  Castor      ████████████████████████░░
010°*      52.3      38.3  Castor      ███████████████████░░░░░░░

Limiting winds are in knots, with the same current. * marks the forecast's direction.
█ is held with any one tug lost, and ░ only with all of them.
A dash means that the current can't be held even in a calm.
