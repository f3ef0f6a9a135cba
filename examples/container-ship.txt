Northern Star
Directions count clockwise from the bow. Forces are in tonnes.

                          Forward       Sideways         Turning
Wind 28 kn from 070°      4.2 t astern  98.7 t to port   1015 t·m bow to port
Current 0.8 kn from 020°  0.9 t astern  17.5 t to port   834 t·m bow to port
Together                  5.1 t astern  116.2 t to port  1848 t·m bow to port
