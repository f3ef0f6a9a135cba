Sea Finch
Directions count clockwise from the bow. A heading is the way a tug moves the ship.

                          Forward       Sideways             Turning
Wind 26 kn from 250°      1.4 t ahead   33.6 t to starboard  192 t·m bow to starboard
Current 0.5 kn from 020°  0.2 t astern  2.0 t to port        none
Together                  1.2 t ahead   31.5 t to starboard  192 t·m bow to starboard

HELD, with the hardest-worked tug at 54% of its pull.

Tug    Station        Work    Heading   Force  Of pull  Of rating
Atlas  Port shoulder  pull       280°  21.6 t      54%        54%
Pod                   thrust     244°  11.3 t

Order at least 1 tug. No choice below is safe against the loss of a tug.
Tugs  Hardest-worked  Wind limit  One lost  Best choice
   0        not held
   1             54%        33.9         -  Atlas

Limiting winds if the tugs stay on these stations
From   All tugs  One lost  Worst loss  0    10   20   30   40   50   60
000°       42.2         -  Atlas       ░░░░░░░░░░░░░░░░░░░░░
135°       25.1         -  Atlas       ░░░░░░░░░░░░
250°*      33.9         -  Atlas       ░░░░░░░░░░░░░░░░
270°       30.6         -  Atlas       ░░░░░░░░░░░░░░░

Limiting winds if the tugs move to the best stations for each case
From   All tugs  One lost  Worst loss  0    10   20   30   40   50   60
000°       42.2         -  Atlas       ░░░░░░░░░░░░░░░░░░░░░
135°       25.1         -  Atlas       ░░░░░░░░░░░░
250°*      33.9         -  Atlas       ░░░░░░░░░░░░░░░░
270°       30.6         -  Atlas       ░░░░░░░░░░░░░░░

Limiting winds are in knots, with the same current. * marks the forecast's direction.
█ is held with any one tug lost, and ░ only with all of them.
A dash means that the current can't be held even in a calm.
