Sea Finch
Directions count clockwise from the bow. A heading is the way a tug moves the ship.

                          Forward       Sideways        Turning
Wind 30 kn from 060°      4.3 t astern  61.0 t to port  717 t·m bow to port
Current 0.3 kn from 020°  0.1 t astern  0.7 t to port   none
Together                  4.4 t astern  61.7 t to port  717 t·m bow to port

To cover: a calm to 36 kn, from 050° to 070°, with any one tug lost.
COVERED. Order 4 tugs: Atlas, Brage, Castor, Dolly.
Tugs  Limit
   0      -
   1      -
   2   16.5
   3   18.5
   4   37.0

In the forecast wind:
HELD, with the hardest-worked tug at 27% of its pull.

Tug           Station        Work    Heading   Force  Of pull  Of rating
Atlas         Bow            pull       070°  10.9 t      27%        22%
Brage         Stern          pull       100°  10.9 t      20%        22%
Castor        Port shoulder  push       090°  12.3 t      27%        18%
Dolly         Port quarter   push       085°  16.4 t      27%        23%
Bow thruster                 thrust     090°  12.0 t
Main engine                  thrust     000°   1.1 t

In the forecast wind, if Atlas is lost:
HELD, with the hardest-worked tug at 50% of its pull.

Tug           Station        Work      Heading   Force  Of pull  Of rating
Brage         Stern          stand by
Castor        Port shoulder  push         090°  22.6 t      50%        32%
Dolly         Port quarter   push         085°  27.1 t      45%        39%
Bow thruster                 thrust       090°  12.0 t
Main engine                  thrust       000°   2.0 t

In the forecast wind, if Brage is lost:
HELD, with the hardest-worked tug at 46% of its pull.

Tug           Station        Work    Heading   Force  Of pull  Of rating
Atlas         Bow            pull       070°   1.5 t       4%         3%
Castor        Port shoulder  push       090°  20.7 t      46%        30%
Dolly         Port quarter   push       085°  27.6 t      46%        40%
Bow thruster                 thrust     090°  12.0 t
Main engine                  thrust     000°   1.4 t

In the forecast wind, if Castor is lost:
HELD, with the hardest-worked tug at 47% of its pull.

Tug           Station       Work    Heading   Force  Of pull  Of rating
Atlas         Bow           pull       070°  18.7 t      47%        38%
Brage         Stern         pull       100°   4.0 t       7%         8%
Dolly         Port quarter  push       085°  28.1 t      47%        40%
Bow thruster                thrust     090°  12.0 t
Main engine                 thrust     180°   3.7 t

In the forecast wind, if Dolly is lost:
HELD, with the hardest-worked tug at 42% of its pull.

Tug           Station        Work    Heading   Force  Of pull  Of rating
Atlas         Bow            pull       070°   9.0 t      23%        18%
Brage         Stern          pull       100°  22.8 t      42%        46%
Castor        Port shoulder  push       090°  18.7 t      42%        27%
Bow thruster                 thrust     090°  12.0 t
Main engine                  thrust     000°   5.2 t

Limiting winds if the tugs stay on these stations
From   All tugs  One lost  Worst loss  0    10   20   30   40   50   60
000°       68.8      53.3  Atlas       ██████████████████████████░░░░>
060°*      50.1      37.8  Atlas       ██████████████████░░░░░░░

Limiting winds are in knots, with the same current. * marks the forecast's direction.
█ is held with any one tug lost, and ░ only with all of them.
A dash means that the current can't be held even in a calm.
