Sea Finch
Directions count clockwise from the bow. A heading is the way a tug moves the ship.

                          Forward       Sideways        Turning
Wind 30 kn from 090°      0.3 t astern  73.2 t to port  12 t·m bow to starboard
Current 0.5 kn from 020°  0.2 t astern  2.1 t to port   none
Together                  0.5 t astern  75.3 t to port  12 t·m bow to starboard

HELD, with the hardest-worked tug at 70% of its pull.

Tug           Station        Work    Heading   Force  Of pull  Of rating
Atlas         Port shoulder  push       090°  28.0 t      70%        40%
Brage         Port quarter   push       085°  21.0 t      70%        30%
Castor        Stern          pull       100°  14.4 t      58%        29%
Bow thruster                 thrust     090°  12.0 t
Main engine                  thrust     000°   1.1 t

On the radio:
Atlas, push 30 tonnes, heading 090.
Brage, push 20 tonnes, heading 085.
Castor, pull 15 tonnes, heading 100.

Order at least 2 tugs. No choice below is safe against the loss of a tug.
Tugs  Hardest-worked  Wind limit  One lost  Best choice
   0        not held
   1        not held
   2             94%        30.7         -  Atlas, Brage
   3             70%        34.2      18.5  Atlas, Brage, Castor

Limiting winds if the tugs stay on these stations
From   All tugs  One lost  Worst loss  0    10   20   30   40   50   60
000°       51.6      48.8  Atlas       ████████████████████████░
090°*      34.2      18.5  Atlas       █████████░░░░░░░░

Limiting winds if the tugs move to the best stations for each case
From   All tugs  One lost  Worst loss  0    10   20   30   40   50   60
000°       64.3      53.1  Atlas       ██████████████████████████░░░░>
090°*      34.7      27.3  Atlas       █████████████░░░░

Limiting winds are in knots, with the same current. * marks the forecast's direction.
█ is held with any one tug lost, and ░ only with all of them.
A dash means that the current can't be held even in a calm.
