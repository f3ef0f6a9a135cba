Northern Star
Directions count clockwise from the bow. A heading is the way a tug moves the ship.

                          Forward       Sideways         Turning
Wind 28 kn from 070°      4.2 t astern  98.7 t to port   1015 t·m bow to port
Current 0.8 kn from 020°  0.9 t astern  17.5 t to port   834 t·m bow to port
Together                  5.1 t astern  116.2 t to port  1848 t·m bow to port

HELD, with the hardest-worked tug at 42% of its pull.

Tug           Station        Work    Heading   Force  Of pull  Of rating
Atlas         Port quarter   push       074°  29.1 t      42%        36%
Brage         Stern          pull       099°  24.9 t      42%        39%
Castor        Bow            pull       090°  24.9 t      42%        39%
Dolly         Port shoulder  push       086°  16.6 t      42%        21%
Bow thruster                 thrust     090°  22.0 t
Main engine                  thrust     180°   0.1 t
