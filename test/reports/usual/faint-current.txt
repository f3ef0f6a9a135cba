Sea Finch
Directions count clockwise from the bow. A heading is the way a tug moves the ship.

                           Forward       Sideways  Turning
Wind 20 kn from 000°       4.2 t astern  none      none
Current 0.01 kn from 090°  none          none      none
Together                   4.2 t astern  none      none

NOT HELD. Left unbalanced: less than 0.1 t.
These orders come closest.

Tug          Station  Work    Heading  Force  Of pull  Of rating
Main engine           thrust     000°  4.1 t

No choice of these tugs can hold her.

Limiting winds if the tugs stay on these stations
From   All tugs  One lost  Worst loss  0    10   20   30   40   50   60
000°*         -         -
135°          -         -
270°          -         -

Limiting winds if the tugs move to the best stations for each case
From   All tugs  One lost  Worst loss  0    10   20   30   40   50   60
000°*         -         -
135°          -         -
270°          -         -

Limiting winds are in knots, with the same current. * marks the forecast's direction.
█ is held with any one tug lost, and ░ only with all of them.
A dash means that the current can't be held even in a calm.
