# Notes

## Open questions about the spec
None.

## Rules that must always hold
1. No tug is sent to two stations, and no station gets two tugs.
2. A towline never pushes, never leaves its working angles, and never carries more than its
   fitting's rating. No tug or thruster is asked for more than it has. That goes for a radio call too.
3. When the ship is said to be held, the forward force, the sideways force and the turning moment
   all balance.
4. No other placing of the tugs would leave the hardest-worked one noticeably less loaded. In a
   booking, that's no other work at the stations shown.
5. Conditions that can't be held are never called held, and the force left over is reported.
6. A limiting wind is never overstated: that wind can be held, and so can every lighter one from
   the same direction.
7. The parts of a report agree. Tugs are advised only if she's held, and "no work for the tugs" goes
   with "no tugs are needed", though a booking may order tugs that the forecast leaves idle. If she
   isn't held, the limits from that direction are below the forecast. Neither losing a tug nor
   keeping the tugs on station raises a limit.
8. Held or not, no other work at the chosen stations, those of tugs that stand by included, saves
   over 0.1 t of the tugs' and thrusters' total force while leaving no more unbalanced and working
   the hardest-worked tug no harder. "No more unbalanced" means the sum that the closest orders are
   chosen by, and not each part. A very long search has the wider tolerance below.
9. If the report says that she's held, or how many tugs to order, and a lighter wind from the same
   direction would lose her, it says so in words.
10. The warning and the advice for a lull appear just when their limits fall short.
11. If a booking says COVERED, the tugs named, on the stations printed, hold every wind from a calm
    to the gust, from every direction asked, and with `--spare` whichever one is lost.
12. No placing of fewer tugs than are booked covers, and NOT COVERED means that none does.
13. With `--calls`, every tug that has a station gets exactly one call under each table that lists
    it, for the work in its own row, and within 5 t and 5° of that row.
14. `--calls` only adds its blocks. The rest of the report and the exit code are as without it.
15. If a booking says COVERED with no warning of slack water, the same tugs on the same stations
    also cover her with no current.
16. The warnings of slack water and of reversed angles, and the line about another placing, appear
    just when README.md says, and change no order, figure or exit code.

Rules 1 to 3, 5 and 8 to 10 hold for each verdict in a booking, with its own tugs. Rules 3 to 12 are
about the orders in the tables, and the calls needn't balance.

## Other rules
- "Noticeably" in rule 4 is 0.05% of a tug's pull. Limits are found to about 0.02 kn and printed
  rounded down. A limit stops at the first wind that can't be held, however narrow the gap.
  A very long search settles for 1% of the pull, 1% of the wind speed, or 1 t of force.
- A long search runs to its end. There's no answer of "undecided".
- There are two charts. The first keeps the tugs on their stations when one is lost, as when a line
  parts, and the second lets them move.
- Only tugs count as "hardest-worked". So a thruster is run up to the thrust that was entered
  whenever that relieves the hardest-worked tug. To keep a reserve, enter less thrust.
- No safety margin is added: a tug may work at 100% of the pull that was entered.
- Outside a booking, tugs and stations are chosen for the lightest load in the forecast, and not for
  a lull or a loss.
- The ship counts as held if at most 0.1 kg is left unbalanced. Any more needs a tug, even though
  its force may be printed as 0.0 t. A limit uses that allowance to reach the forecast, and
  otherwise stops where the exact balance does. So a current of 0.01 kn that a lone tug can't cancel
  exactly may bring its limit down to 0.0 or a dash.
- Among equally good placings or teams, the choice is arbitrary. A fleet may be of any size, and
  every rule and tolerance here holds for a large one too.
- A tug with no work stands by at a free station, by preference one that helps if the wind rises.
  "No station free" means none that this tug can take.
- A tug that stays on its station may still change its heading, and between pushing and pulling.
  It pushes as hard as it pulls.
- If the ship can't be held, the orders leave the least sum of forward force, sideways force, and
  moment divided by half her length.
- The number of tugs to order is the fewest that hold her, even at 100%. The number for a loss is
  the fewest whose best choice, on its planned stations, has a one-lost limit of at least the
  forecast. Both choose among the tugs that were entered.
- A limit *falls short* if it's a dash, or is below the forecast before it's rounded for print.
- Just when the "Wind limit" of the fewest tugs that hold her falls short, even if that's no tugs,
  the advice gives the fewest whose limit doesn't, or says that no choice is safe in a lull. That
  comes after its first sentence, and before any about a loss.
- Just when she's held, and the first chart's "All tugs" limit from the forecast's direction falls
  short, a warning of a lull is printed directly under the verdict. The exit code is still 0.
  NOT HELD gets neither the warning nor that advice.
- Charts stop at 200 kn. A limit is a dash if the current can't be held in a calm, even if some
  wind would help to hold it.
- Printed forces are rounded down to 0.1 t, and headings to the nearest degree.
- A job is refused if it has an unknown field, a repeated name, a row of coefficients whose whole
  force would draw the ship upstream, a position over 0.6 lengths from midships, or an attachment
  where its tug can do nothing. So is a number far outside real life, such as a speed over 200 kn or
  a force over 10,000 t, and a force given more finely than to the kilogram.
- Names that differ only by spaces at their ends are repeats, whatever `--tug` picks. That's any of
  Unicode's spaces, such as a no-break one. `--tug` and attachments still need a name just as entered.
- A job with `"attachments": []` is refused, even if `--tug` leaves that tug out. The message names
  the tug, and says to list a station or leave the field out.

## Other rules of a booking
- Any of `--gust`, `--swing` and `--spare` asks for one, even at its default, as in `--swing 0`. The
  forecast that they start from is the one after `--wind` and `--from`.
- A placing's limit is the lowest, over the directions asked, of its chart's "All tugs", or with
  `--spare` its "One lost". It covers unless that's a dash, or is below the gust before rounding.
- Each row's limit is within 0.05 kn of the highest, or 1% after a very long search. Neither
  tolerance applies to whether some placing covers. Nor does a limit's own: one that stops just
  short of a gust that's held, with no gap, is raised to it, in the chart too.
- If nothing covers, the placing shown has the highest limit of all. If every limit is a dash, it's
  the placing for the lightest load, with the tugs that stand by. That placing also wins a tie.
- Slack water only decides the warning. The tugs and stations are chosen for the current entered.
- Each verdict warns of a lull by the limit of its own tugs, from the forecast's direction and
  against the forecast's speed.

## Other rules of the calls
- A call has its row's printed force to the nearest 5 t, with a half going up. If that's above the
  tug's pull or the fitting's rating, it's 5 t less. A call for 0 t says "gently", even to a tug of
  4 t that's working flat out.
- It has the row's printed heading to the nearest 5°. If that's outside the station's or the tug's
  angles for that work, it has the multiple of 5° on the row's other side. If that's outside too, it
  has the row's own heading.
- A push keeps to its angles and rating just as a towline does, as it does in the table.
- A tug whose row says 0.0 t has work, so it's called "gently", and not told to stand by.
