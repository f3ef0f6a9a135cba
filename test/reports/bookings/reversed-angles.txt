Sea Finch
Directions count clockwise from the bow. A heading is the way a tug moves the ship.
WARNING: check the pull angles at Bow, which may be the wrong way round.
WARNING: check the pull angles at Starboard quarter, which may be the wrong way round.
WARNING: check the push angles at Starboard quarter, which may be the wrong way round.

                          Forward       Sideways        Turning
Wind 30 kn from 060°      4.6 t astern  61.0 t to port  717 t·m bow to port
Current 0.7 kn from 020°  0.4 t astern  4.1 t to port   none
Together                  5.0 t astern  65.0 t to port  717 t·m bow to port

To cover: a calm to 35 kn, from 060°.
COVERED. Order 2 tugs: Atlas, Brage.
Tugs  Limit
   0      -
   1   17.8
   2   35.6

In the forecast wind:
HELD, with the hardest-worked tug at 63% of its pull.

Tug           Station        Work    Heading   Force  Of pull  Of rating
Atlas         Port quarter   push       085°  28.5 t      63%        41%
Brage         Port shoulder  push       090°  25.3 t      63%        36%
Bow thruster                 thrust     090°  11.2 t
Main engine                  thrust     000°   2.5 t

Limiting winds if the tugs stay on these stations
From   All tugs  One lost  Worst loss  0    10   20   30   40   50   60
000°       51.3      48.5  Atlas       ████████████████████████░
060°*      35.6       7.6  Atlas       ███░░░░░░░░░░░░░░

Limiting winds are in knots, with the same current. * marks the forecast's direction.
█ is held with any one tug lost, and ░ only with all of them.
A dash means that the current can't be held even in a calm.
