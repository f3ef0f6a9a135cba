Sea Finch
Directions count clockwise from the bow. A heading is the way a tug moves the ship.

                          Forward       Sideways  Turning
Wind 5 kn from 359°       0.3 t astern  none      1 t·m bow to starboard
Current 0.5 kn from 000°  0.3 t astern  none      none
Together                  0.5 t astern  none      1 t·m bow to starboard

HELD, with the hardest-worked tug at 1% of its pull.

Tug             Station  Work    Heading  Force  Of pull  Of rating
Atlas           Bow      pull       358°  0.5 t       1%         1%
Stern thruster           thrust     270°  0.0 t

On the radio:
Atlas, pull gently, heading 000.

Order at least 1 tug. No choice below is safe against the loss of a tug.
Tugs  Hardest-worked  Wind limit  One lost  Best choice
   0        not held
   1              1%        61.8         -  Atlas

Limiting winds if the tugs stay on these stations
From   All tugs  One lost  Worst loss  0    10   20   30   40   50   60
000°       61.7         -  Atlas       ░░░░░░░░░░░░░░░░░░░░░░░░░░░░░░>
359°*      61.8         -  Atlas       ░░░░░░░░░░░░░░░░░░░░░░░░░░░░░░>

Limiting winds if the tugs move to the best stations for each case
From   All tugs  One lost  Worst loss  0    10   20   30   40   50   60
000°       61.7         -  Atlas       ░░░░░░░░░░░░░░░░░░░░░░░░░░░░░░>
359°*      61.8         -  Atlas       ░░░░░░░░░░░░░░░░░░░░░░░░░░░░░░>

Limiting winds are in knots, with the same current. * marks the forecast's direction.
█ is held with any one tug lost, and ░ only with all of them.
A dash means that the current can't be held even in a calm.
