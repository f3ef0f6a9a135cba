Northern Star
Directions count clockwise from the bow. A heading is the way a tug moves the ship.

                          Forward       Sideways         Turning
Wind 28 kn from 070°      4.2 t astern  98.7 t to port   1015 t·m bow to port
Current 0.8 kn from 020°  0.9 t astern  17.5 t to port   834 t·m bow to port
Together                  5.1 t astern  116.2 t to port  1848 t·m bow to port

HELD, with the hardest-worked tug at 42% of its pull.

Tug           Station        Work    Heading   Force  Of pull  Of rating
Atlas         Port quarter   push       074°  29.1 t      42%        36%
Brage         Stern          pull       099°  24.9 t      42%        39%
Castor        Bow            pull       090°  24.9 t      42%        39%
Dolly         Port shoulder  push       086°  16.6 t      42%        21%
Bow thruster                 thrust     090°  22.0 t
Main engine                  thrust     180°   0.1 t

Order at least 2 tugs. Order 4 to withstand this wind if any one is lost.
Tugs  Hardest-worked  Wind limit  One lost  Best choice
   0        not held
   1        not held
   2             73%        32.3       7.7  Atlas, Brage
   3             51%        36.4      15.4  Atlas, Brage, Castor
   4             42%        41.1      28.4  Atlas, Brage, Castor, Dolly

Limiting winds if the tugs stay on these stations
From   All tugs  One lost  Worst loss  0    10   20   30   40   50   60
000°       96.2      72.6  Castor      ██████████████████████████████>
030°       49.3      34.1  Castor      █████████████████░░░░░░░
060°       40.8      28.2  Castor      ██████████████░░░░░░
070°*      41.1      28.4  Castor      ██████████████░░░░░░
090°       41.7      28.9  Castor      ██████████████░░░░░░
120°       41.1      29.1  Brage       ██████████████░░░░░░
150°       49.6      35.1  Brage       █████████████████░░░░░░░
180°       97.7      58.5  Brage       █████████████████████████████░>
210°       45.8      29.7  Brage       ██████████████░░░░░░░░
240°       38.1      24.7  Brage       ████████████░░░░░░░
270°       39.0      25.0  Castor      ████████████░░░░░░░
300°       38.3      24.5  Castor      ████████████░░░░░░░
330°       46.3      29.6  Castor      ██████████████░░░░░░░░░

Limiting winds if the tugs move to the best stations for each case
From   All tugs  One lost  Worst loss  0    10   20   30   40   50   60
000°      106.4      91.8  Atlas       ██████████████████████████████>
030°       54.8      46.5  Atlas       ███████████████████████░░░░
060°       43.8      35.2  Atlas       █████████████████░░░░
070°*      42.3      34.2  Atlas       █████████████████░░░░
090°       41.7      34.2  Atlas       █████████████████░░░
120°       42.2      35.7  Atlas       █████████████████░░░░
150°       53.5      47.9  Atlas       ███████████████████████░░░
180°      109.9      95.4  Atlas       ██████████████████████████████>
210°       56.4      48.3  Atlas       ████████████████████████░░░░
240°       43.7      37.7  Atlas       ██████████████████░░░
270°       43.7      35.1  Atlas       █████████████████░░░░
300°       44.5      38.6  Atlas       ███████████████████░░░
330°       58.0      50.5  Atlas       █████████████████████████░░░░

Limiting winds are in knots, with the same current. * marks the forecast's direction.
█ is held with any one tug lost, and ░ only with all of them.
A dash means that the current can't be held even in a calm.
