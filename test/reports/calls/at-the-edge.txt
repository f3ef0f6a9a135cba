Sea Finch
Directions count clockwise from the bow. A heading is the way a tug moves the ship.

                          Forward       Sideways        Turning
Wind 32.4 kn from 090°    0.3 t astern  85.4 t to port  14 t·m bow to starboard
Current 0.5 kn from 020°  0.2 t astern  2.1 t to port   none
Together                  0.5 t astern  87.4 t to port  14 t·m bow to starboard

HELD, with the hardest-worked tug at 72% of its pull.

Tug           Station  Work    Heading   Force  Of pull  Of rating
Atlas         Bow      pull       073°  33.8 t      68%        68%
Brage         Stern    pull       097°  43.3 t      72%        99%
Bow thruster           thrust     090°  12.0 t
Main engine            thrust     180°   4.0 t

On the radio:
Atlas, pull 35 tonnes, heading 073.
Brage, pull 40 tonnes, heading 100.

Order at least 2 tugs. No choice below is safe against the loss of a tug.
Tugs  Hardest-worked  Wind limit  One lost  Best choice
   0        not held
   1        not held
   2             72%        32.6         -  Atlas, Brage

Limiting winds if the tugs stay on these stations
From   All tugs  One lost  Worst loss  0    10   20   30   40   50   60
000°       52.2         -  Brage       ░░░░░░░░░░░░░░░░░░░░░░░░░░
090°*      32.6         -  Brage       ░░░░░░░░░░░░░░░░
135°       36.7         -  Brage       ░░░░░░░░░░░░░░░░░░
270°        6.1         -  Brage       ░░░

Limiting winds if the tugs move to the best stations for each case
From   All tugs  One lost  Worst loss  0    10   20   30   40   50   60
000°       52.2         -  Brage       ░░░░░░░░░░░░░░░░░░░░░░░░░░
090°*      32.6         -  Brage       ░░░░░░░░░░░░░░░░
135°       36.7         -  Brage       ░░░░░░░░░░░░░░░░░░
270°        6.1         -  Brage       ░░░

Limiting winds are in knots, with the same current. * marks the forecast's direction.
█ is held with any one tug lost, and ░ only with all of them.
A dash means that the current can't be held even in a calm.
