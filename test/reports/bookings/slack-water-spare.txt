Sea Finch
Directions count clockwise from the bow. A heading is the way a tug moves the ship.

                          Forward       Sideways            Turning
Wind 26 kn from 130°      4.7 t ahead   37.5 t to port      731 t·m bow to starboard
Current 0.5 kn from 300°  0.1 t astern  6.2 t to starboard  none
Together                  4.6 t ahead   31.2 t to port      731 t·m bow to starboard

To cover: a calm to 29 kn, from 130°, with any one tug lost.
COVERED. Order 3 tugs: Atlas, Brage, Castor.
WARNING: this booking relies on the current, and doesn't cover her at slack water.
Tugs  Limit
   0      -
   1      -
   2   13.3
   3   31.2

In the forecast wind:
HELD, with the hardest-worked tug at 18% of its pull.

Tug           Station        Work    Heading   Force  Of pull  Of rating
Atlas         Port quarter   push       085°  10.6 t      18%        15%
Brage         Port shoulder  push       090°   4.4 t      18%         6%
Castor        Stern          pull       100°   9.7 t      18%        20%
Bow thruster                 thrust     090°   6.5 t
Main engine                  thrust     180°   3.8 t

In the forecast wind, if Atlas is lost:
HELD, with the hardest-worked tug at 32% of its pull.

Tug           Station        Work    Heading   Force  Of pull  Of rating
Brage         Port shoulder  push       090°   8.0 t      32%        11%
Castor        Stern          pull       100°  17.6 t      32%        35%
Bow thruster                 thrust     090°   5.8 t
Main engine                  thrust     180°   1.5 t

In the forecast wind, if Brage is lost:
HELD, with the hardest-worked tug at 19% of its pull.

Tug           Station       Work    Heading   Force  Of pull  Of rating
Atlas         Port quarter  push       085°  11.1 t      19%        16%
Castor        Stern         pull       100°  10.1 t      19%        20%
Bow thruster                thrust     090°  10.1 t
Main engine                 thrust     180°   3.8 t

In the forecast wind, if Castor is lost:
HELD, with the hardest-worked tug at 36% of its pull.

Tug           Station        Work    Heading   Force  Of pull  Of rating
Atlas         Port quarter   push       085°  21.7 t      36%        31%
Brage         Port shoulder  push       090°   9.0 t      36%        13%
Bow thruster                 thrust     090°   0.4 t
Main engine                  thrust     180°   6.5 t

Limiting winds if the tugs stay on these stations
From   All tugs  One lost  Worst loss  0    10   20   30   40   50   60
000°       50.5      47.6  Brage       ███████████████████████░░
130°*      45.5      31.2  Brage       ███████████████░░░░░░░

Limiting winds are in knots, with the same current. * marks the forecast's direction.
█ is held with any one tug lost, and ░ only with all of them.
A dash means that the current can't be held even in a calm.
