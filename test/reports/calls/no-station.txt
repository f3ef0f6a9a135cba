Sea Finch
Directions count clockwise from the bow. A heading is the way a tug moves the ship.

                          Forward       Sideways        Turning
Wind 17 kn from 085°      0.3 t astern  24.5 t to port  34 t·m bow to port
Current 0.5 kn from 020°  0.2 t astern  2.1 t to port   none
Together                  0.6 t astern  26.5 t to port  34 t·m bow to port

HELD, with the hardest-worked tug at 31% of its pull.

Tug           Station          Work    Heading   Force  Of pull  Of rating
Atlas         Stern            pull       087°  12.4 t      31%        25%
Brage         no station free
Bow thruster                   thrust     090°  14.0 t

On the radio:
Atlas, pull 10 tonnes, heading 085.

Order at least 1 tug. No choice below is safe against the loss of a tug.
Tugs  Hardest-worked  Wind limit  One lost  Best choice
   0        not held
   1             31%        20.4         -  Atlas
   2             31%        20.4         -  Atlas, Brage

Limiting winds if the tugs stay on these stations
From   All tugs  One lost  Worst loss  0    10   20   30   40   50   60
000°        5.7         -  Atlas       ░░
085°*      20.4         -  Atlas       ░░░░░░░░░░

Limiting winds if the tugs move to the best stations for each case
From   All tugs  One lost  Worst loss  0    10   20   30   40   50   60
000°        5.7       5.7  Atlas       ██
085°*      20.4      20.4  Atlas       ██████████

Limiting winds are in knots, with the same current. * marks the forecast's direction.
█ is held with any one tug lost, and ░ only with all of them.
A dash means that the current can't be held even in a calm.
