Sea Finch
Directions count clockwise from the bow. A heading is the way a tug moves the ship.

                          Forward       Sideways         Turning
Wind 45 kn from 090°      0.6 t astern  164.7 t to port  27 t·m bow to starboard
Current 0.5 kn from 020°  0.2 t astern  2.1 t to port    none
Together                  0.8 t astern  166.8 t to port  27 t·m bow to starboard

NOT HELD. Left unbalanced: 62.7 t to port, 364 t·m bow to starboard.
These orders come closest.

Tug           Station       Work    Heading   Force  Of pull  Of rating
Atlas         Bow           pull       070°  40.0 t     100%        80%
Brage         Stern         pull       100°  30.0 t     100%        60%
Castor        Port quarter  push       085°  25.0 t     100%        36%
Bow thruster                thrust     090°  12.0 t
Main engine                 thrust     180°   9.8 t

On the radio:
Atlas, pull 40 tonnes, heading 070.
Brage, pull 30 tonnes, heading 100.
Castor, push 25 tonnes, heading 085.

No choice of these tugs can hold her.

Limiting winds if the tugs stay on these stations
From   All tugs  One lost  Worst loss  0    10   20   30   40   50   60
000°       53.1      48.8  Atlas       ████████████████████████░░
090°*      34.7      18.5  Atlas       █████████░░░░░░░░

Limiting winds if the tugs move to the best stations for each case
From   All tugs  One lost  Worst loss  0    10   20   30   40   50   60
000°       64.3      53.1  Atlas       ██████████████████████████░░░░>
090°*      34.7      27.3  Atlas       █████████████░░░░

Limiting winds are in knots, with the same current. * marks the forecast's direction.
█ is held with any one tug lost, and ░ only with all of them.
A dash means that the current can't be held even in a calm.
