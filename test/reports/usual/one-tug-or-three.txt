Sea Finch
Directions count clockwise from the bow. A heading is the way a tug moves the ship.

                          Forward       Sideways        Turning
Wind 18 kn from 090°      0.1 t astern  26.3 t to port  4 t·m bow to starboard
Current 0.3 kn from 020°  0.1 t astern  0.7 t to port   none
Together                  0.2 t astern  27.1 t to port  4 t·m bow to starboard

HELD, with the hardest-worked tug at 17% of its pull.

Tug           Station        Work    Heading  Force  Of pull  Of rating
Atlas         Port quarter   push       085°  7.7 t      17%        11%
Brage         Stern          pull       100°  5.9 t      17%        12%
Castor        Port shoulder  push       090°  5.1 t      17%         7%
Bow thruster                 thrust     090°  8.3 t
Main engine                  thrust     000°  0.5 t

Order at least 1 tug. Order 3 to withstand this wind if any one is lost.
Tugs  Hardest-worked  Wind limit  One lost  Best choice
   0        not held
   1             36%        18.9         -  Atlas
   2             24%        18.9      16.5  Atlas, Brage
   3             17%        32.7      18.9  Atlas, Brage, Castor

Limiting winds if the tugs stay on these stations
From   All tugs  One lost  Worst loss  0    10   20   30   40   50   60
000°       51.8      48.9  Castor      ████████████████████████░
090°*      32.7      18.9  Castor      █████████░░░░░░░
135°       47.0      30.6  Castor      ███████████████░░░░░░░░
270°       32.4      10.4  Atlas       █████░░░░░░░░░░░

Limiting winds if the tugs move to the best stations for each case
From   All tugs  One lost  Worst loss  0    10   20   30   40   50   60
000°       51.8      48.9  Castor      ████████████████████████░
090°*      32.7      18.9  Castor      █████████░░░░░░░
135°       47.0      30.6  Castor      ███████████████░░░░░░░░
270°       32.4      10.4  Atlas       █████░░░░░░░░░░░

Limiting winds are in knots, with the same current. * marks the forecast's direction.
█ is held with any one tug lost, and ░ only with all of them.
A dash means that the current can't be held even in a calm.
