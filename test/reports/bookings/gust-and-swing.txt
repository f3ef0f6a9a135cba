Sea Finch
Directions count clockwise from the bow. A heading is the way a tug moves the ship.

                          Forward       Sideways        Turning
Wind 22 kn from 070°      1.8 t astern  38.7 t to port  269 t·m bow to port
Current 0.3 kn from 020°  0.1 t astern  0.7 t to port   none
Together                  1.9 t astern  39.5 t to port  269 t·m bow to port

To cover: a calm to 35 kn, from 045° to 095°.
COVERED. Order 3 tugs: Atlas, Brage, Castor.
Tugs  Limit
   0      -
   1   16.0
   2   34.4
   3   37.3

In the forecast wind:
HELD, with the hardest-worked tug at 27% of its pull.

Tug           Station       Work    Heading   Force  Of pull  Of rating
Atlas         Stern         pull       100°   8.1 t      27%        16%
Brage         Port quarter  push       085°  12.2 t      27%        18%
Castor        Bow           pull       070°   9.8 t      18%        20%
Bow thruster                thrust     090°  10.0 t
Main engine                 thrust     180°   1.1 t

Limiting winds if the tugs stay on these stations
From   All tugs  One lost  Worst loss  0    10   20   30   40   50   60
000°       51.1      47.6  Castor      ███████████████████████░░
070°*      38.8      16.4  Castor      ████████░░░░░░░░░░░

Limiting winds are in knots, with the same current. * marks the forecast's direction.
█ is held with any one tug lost, and ░ only with all of them.
A dash means that the current can't be held even in a calm.
