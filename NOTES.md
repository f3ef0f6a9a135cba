# Notes

## Open questions about the spec
None.

## Rules that must always hold
1. No tug is sent to two stations, and no station gets two tugs.
2. A towline never pushes. No pull or push leaves its working angles or exceeds its fitting's rating,
   and no tug or thruster is asked for more than it has. That goes for a radio call too.
3. When the ship is said to be held, the forward force, the sideways force and the turning moment
   all balance.
4. No other placing of the tugs would leave the hardest-worked one noticeably less loaded. In a
   booking, that's no other work at the stations shown.
5. Conditions that can't be held are never called held, and the force left over is reported.
6. A limiting wind is never overstated: that wind can be held, and so can every lighter one from
   the same direction. It stops at the first wind that can't be held, however narrow the gap.
7. The parts of a report agree. Tugs are advised only if she's held, and "no work for the tugs" goes
   with "no tugs are needed", though a booking may order tugs that the forecast leaves idle. If she
   isn't held, the limits from that direction are below the forecast. Neither losing a tug nor
   keeping the tugs on station raises a limit.
8. Held or not, no other work at the chosen stations, those of tugs that stand by included, saves
   a noticeable part of the tugs' and thrusters' total force while leaving no more unbalanced and
   working the hardest-worked tug no harder. "No more unbalanced" means the sum that the closest
   orders are chosen by, and not each part.
9. If the report says that she's held, or how many tugs to order, and a lighter wind from the same
   direction would lose her, it says so in words. It does that just when a limit *falls short*,
   which means that it's a dash, or is below the forecast before it's rounded for print.
   - The warning under HELD goes by the "All tugs" limit of that verdict's own tugs, on their
     stations, from the forecast's direction.
   - The advice goes by the "Wind limit" of the fewest tugs that hold her, even if that's no tugs.
     It then gives the fewest whose limit doesn't fall short, or says that there are none, after its
     first sentence and before any about a loss.
   - NOT HELD gets neither.
10. If a booking says COVERED, the tugs named, on the stations printed, hold every wind from a calm
    to the gust, from every direction asked, and with `--spare` whichever one is lost. Unless it
    warns of slack water, they do so with no current too.
11. No placing of fewer tugs than are booked covers, and NOT COVERED means that none does.
12. With `--calls`, every tug that has a station gets exactly one call under each table that lists
    it, for the work in its own row, and within 5 t and 5° of that row.

Rules 1 to 3, 5, 8 and 9 hold for each verdict in a booking, with its own tugs. Rules 3 to 11 are
about the orders in the tables, and not the calls.

## Other rules
- "Noticeable" is 0.05% of a tug's pull in rule 4, and 0.1 t in rule 8. Limits are found to about
  0.02 kn. A very long search settles for 1% of the pull, 1 t of force, or 1% of the wind speed.
- A fleet may be of any size, with the same rules and tolerances.
- Among equally good placings or teams, the choice is arbitrary.
- The ship counts as held if at most 0.1 kg is left unbalanced. Any more needs a tug, even though
  its force may be printed as 0.0 t. A limit uses that allowance to reach the forecast, and
  otherwise stops where the exact balance does.
- Only tugs count as "hardest-worked". So a thruster is run up to the thrust that was entered
  whenever that relieves the hardest-worked tug. To keep a reserve, enter less thrust.
- A tug pushes as hard as it pulls. In the first chart, where it stays on its station, it may still
  change its heading, and between pushing and pulling.
- A tug with no work stands by at a free station, by preference one that helps if the wind rises.
  "No station free" means none that this tug can take.
- If the ship can't be held, the orders leave the least sum of forward force, sideways force, and
  moment divided by half her length.
- The number of tugs to order is the fewest that hold her, even at 100%. The number for a loss is
  the fewest whose best choice, on its planned stations, has a one-lost limit of at least the
  forecast. Both choose among the tugs that were entered.
- Charts stop at 200 kn. A limit is a dash if the current can't be held in a calm, even if some
  wind would help to hold it.
- Printed forces are rounded down to 0.1 t, limits down to 0.1 kn, and headings to the nearest degree.
- A job is refused if it has an unknown field, a repeated name, a position over 0.6 lengths from
  midships, or an attachment where its tug can do nothing. So is a number far outside real life,
  such as a speed over 200 kn or a force over 10,000 t, and a force given more finely than to the
  kilogram.
- Names that differ only by spaces at their ends are repeats. That's any of Unicode's spaces, such
  as a no-break one. `--tug` and attachments need a name just as entered.
- A mistake in a tug is refused even if `--tug` leaves that tug out. The message for
  `"attachments": []` names the tug, and says to list a station or leave the field out.

## Other rules of a booking
- An option asks for a booking even at its default, as in `--swing 0`. The forecast that it starts
  from is the one after `--wind` and `--from`.
- A placing covers unless its limit is a dash, or is below the gust before rounding. A limit that
  stops just short of a gust that's held, with no gap, is raised to it, in the chart too.
- If nothing covers and every limit is a dash, the placing shown is the one for the lightest load,
  with the tugs that stand by. That placing also wins a tie for the highest limit.
- Slack water only decides the warning. The tugs and stations are chosen for the current entered.

## Other rules of the calls
- A call is rounded from its row's printed figures, and a force that's halfway goes up.
- A tug whose row says 0.0 t has work, so it's called "gently", and not told to stand by.
