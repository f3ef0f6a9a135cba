Sea Finch
Directions count clockwise from the bow. A heading is the way a tug moves the ship.

                          Forward       Sideways        Turning
Wind 29 kn from 070°      3.1 t astern  61.2 t to port  424 t·m bow to port
Current 0.4 kn from 020°  0.1 t astern  1.3 t to port   none
Together                  3.3 t astern  62.5 t to port  424 t·m bow to port

To cover: a calm to 29 kn, from 070°, with any one tug lost.
NOT COVERED by any choice of these tugs.
Tugs  Limit
   0   12.2
   1   12.2
   2   17.0
   3   19.4

In the forecast wind:
HELD, with the hardest-worked tug at 41% of its pull.

Tug             Station       Work    Heading   Force  Of pull  Of rating
Atlas           Bow           pull       070°  18.2 t      41%        37%
Brage           Stern         pull       100°   5.1 t      21%        10%
Castor          Port quarter  push       085°  22.3 t      41%        32%
Bow thruster                  thrust     090°  12.0 t
Stern thruster                thrust     090°   6.0 t
Main engine                   thrust     180°   4.0 t

On the radio:
Atlas, pull 20 tonnes, heading 070.
Brage, pull 5 tonnes, heading 100.
Castor, push 20 tonnes, heading 085.

In the forecast wind, if Atlas is lost:
NOT HELD. Left unbalanced: 2242 t·m bow to port.
These orders come closest.

Tug             Station       Work      Heading   Force  Of pull  Of rating
Brage           Stern         stand by
Castor          Port quarter  push         085°  55.0 t     100%        79%
Bow thruster                  thrust       090°  12.0 t
Stern thruster                thrust       270°   4.2 t
Main engine                   thrust       180°   1.5 t

On the radio:
Brage, stand by.
Castor, push 55 tonnes, heading 085.

In the forecast wind, if Brage is lost:
HELD, with the hardest-worked tug at 52% of its pull.

Tug             Station       Work    Heading   Force  Of pull  Of rating
Atlas           Bow           pull       070°  16.9 t      38%        34%
Castor          Port quarter  push       085°  28.7 t      52%        41%
Bow thruster                  thrust     090°  12.0 t
Stern thruster                thrust     090°   6.0 t
Main engine                   thrust     180°   5.0 t

On the radio:
Atlas, pull 15 tonnes, heading 070.
Castor, push 30 tonnes, heading 085.

In the forecast wind, if Castor is lost:
HELD, with the hardest-worked tug at 93% of its pull.

Tug             Station  Work    Heading   Force  Of pull  Of rating
Atlas           Bow      pull       070°  22.9 t      51%        46%
Brage           Stern    pull       100°  23.2 t      93%        47%
Bow thruster             thrust     090°  12.0 t
Stern thruster           thrust     090°   6.0 t
Main engine              thrust     180°   0.5 t

On the radio:
Atlas, pull 25 tonnes, heading 070.
Brage, pull 25 tonnes, heading 100.

Limiting winds if the tugs stay on these stations
From   All tugs  One lost  Worst loss  0    10   20   30   40   50   60
000°       52.4      48.1  Atlas       ████████████████████████░░
070°*      40.5      19.4  Atlas       █████████░░░░░░░░░░░

Limiting winds are in knots, with the same current. * marks the forecast's direction.
█ is held with any one tug lost, and ░ only with all of them.
A dash means that the current can't be held even in a calm.
