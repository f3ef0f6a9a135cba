Northern Star
Directions count clockwise from the bow. A heading is the way a tug moves the ship.

                          Forward       Sideways             Turning
Wind 20 kn from 280°      1.1 t astern  52.0 t to starboard  173 t·m bow to starboard
Current 0.8 kn from 020°  0.9 t astern  17.5 t to port       834 t·m bow to port
Together                  2.0 t astern  34.5 t to starboard  661 t·m bow to port

To cover: a calm to 25 kn, from 260° to 300°, with any one tug lost.
COVERED. Order 3 tugs: Atlas, Brage, Castor.
WARNING: this booking relies on the current, and doesn't cover her at slack water.
Tugs  Limit
   0      -
   1      -
   2   23.6
   3   25.9

In the forecast wind:
HELD, with the hardest-worked tug at 16% of its pull.

Tug           Station            Work    Heading   Force  Of pull  Of rating
Atlas         Starboard quarter  push       266°  10.9 t      16%        14%
Brage         Bow                pull       071°   8.2 t      14%        13%
Castor        Stern              pull       270°   9.3 t      16%        15%
Bow thruster                     thrust     270°  22.0 t
Main engine                      stop

In the forecast wind, if Atlas is lost:
HELD, with the hardest-worked tug at 30% of its pull.

Tug           Station  Work    Heading   Force  Of pull  Of rating
Brage         Bow      pull       071°   6.1 t      10%        10%
Castor        Stern    pull       270°  18.2 t      30%        29%
Bow thruster           thrust     270°  22.0 t
Main engine            stop

In the forecast wind, if Brage is lost:
HELD, with the hardest-worked tug at 16% of its pull.

Tug           Station            Work    Heading   Force  Of pull  Of rating
Atlas         Starboard quarter  push       266°  11.2 t      16%        14%
Castor        Stern              pull       270°   9.6 t      16%        15%
Bow thruster                     thrust     270°  13.7 t
Main engine                      thrust     000°   2.7 t

In the forecast wind, if Castor is lost:
HELD, with the hardest-worked tug at 32% of its pull.

Tug           Station            Work    Heading   Force  Of pull  Of rating
Atlas         Starboard quarter  push       266°  22.5 t      32%        28%
Brage         Bow                pull       070°  10.5 t      18%        17%
Bow thruster                     thrust     270°  22.0 t
Main engine                      stop

Limiting winds if the tugs stay on these stations
From   All tugs  One lost  Worst loss  0    10   20   30   40   50   60
000°       91.0      65.6  Brage       ██████████████████████████████>
030°       40.6      19.5  Brage       █████████░░░░░░░░░░░
060°       33.6      16.2  Brage       ████████░░░░░░░░
090°       34.4      16.5  Brage       ████████░░░░░░░░░
120°       35.9      18.8  Brage       █████████░░░░░░░░
150°       43.3      25.5  Castor      ████████████░░░░░░░░░
180°       92.4      51.3  Castor      █████████████████████████░░░░░>
210°       50.2      36.0  Castor      ██████████████████░░░░░░░
240°       41.7      29.9  Castor      ██████████████░░░░░░
270°       40.1      26.5  Brage       █████████████░░░░░░░
280°*      39.8      26.3  Brage       █████████████░░░░░░
300°       39.3      25.9  Brage       ████████████░░░░░░░
330°       47.4      31.3  Brage       ███████████████░░░░░░░░

Limiting winds are in knots, with the same current. * marks the forecast's direction.
█ is held with any one tug lost, and ░ only with all of them.
A dash means that the current can't be held even in a calm.
