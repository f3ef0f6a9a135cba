Sea Finch
Directions count clockwise from the bow. A heading is the way a tug moves the ship.

                          Forward       Sideways        Turning
Wind 14 kn from 070°      0.7 t astern  14.8 t to port  103 t·m bow to port
Current 0.5 kn from 020°  0.2 t astern  2.1 t to port   none
Together                  0.9 t astern  16.9 t to port  103 t·m bow to port

HELD, with the hardest-worked tug at 19% of its pull.

Tug           Station  Work    Heading  Force  Of pull  Of rating
Atlas         Stern    pull       083°  7.5 t      19%        15%
Bow thruster           thrust     090°  9.4 t

On the radio:
Atlas, pull 10 tonnes, heading 085.

Order at least 1 tug. No choice below is safe against the loss of a tug.
Tugs  Hardest-worked  Wind limit  One lost  Best choice
   0        not held
   1             19%        21.0         -  Atlas

Limiting winds if the tugs stay on these stations
From   All tugs  One lost  Worst loss  0    10   20   30   40   50   60
000°        5.7         -  Atlas       ░░
070°*      21.0         -  Atlas       ░░░░░░░░░░

Limiting winds if the tugs move to the best stations for each case
From   All tugs  One lost  Worst loss  0    10   20   30   40   50   60
000°        5.7         -  Atlas       ░░
070°*      21.0         -  Atlas       ░░░░░░░░░░

Limiting winds are in knots, with the same current. * marks the forecast's direction.
█ is held with any one tug lost, and ░ only with all of them.
A dash means that the current can't be held even in a calm.
