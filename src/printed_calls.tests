// Works out each radio call from the text of its row, by trying every round figure against the
// job's own limits. It uses none of the program's rounding or checks.
import random
import ./booking
import ./findings
import ./job { Job, Tonnes, Tug }
import ./printed { cells_of, is_inside, number }
import ./report
import ./samples
import ./sections { sections_of }

// Adds the blocks to a report that has none.
fn with_calls(sample: Job, plain: Str) -> Text {
  var parts = List<Text>()
  for part in sections_of(plain) {
    parts.push(part)
    if not part.starts_with("Tug  ") { continue }
    calls = part.lines()[1..].filter_map(line => call_for(sample, cells_of(line)))
    if not calls.is_empty() { parts.push("On the radio:\n{calls.join("\n")}") }
  }

  parts.join("\n\n")
}

fn call_for(sample: Job, row: [Text]) -> Text? {
  tug = try sample.tugs.first_where(one => one.name == row[0])
  if row[1] == "no station free" { return none }
  if row[2] == "stand by" { return "{tug.name}, stand by." }

  [_, place, work, heading, force, ..] = row else panic("a cell is missing")
  station = sample.ship.stations.first_where(one => one.name == place) else panic("no such station")
  fitting = (if work == "pull" { station.pull } else { station.push }) else panic("no such fitting")
  tonnes = closest_force(number(force, " t"), F64(min(tug.pull_t, fitting.rating_t)))
  allowed =
    fives(72).filter(one => is_inside(fitting.angles, one) and can_head(tug, place, work, one))
  degrees = "{closest_heading(number(heading, "°"), allowed)}".pad_start(3, '0')
  amount = if tonnes == 0.0 { "gently" } else { "{tonnes} tonnes" }
  "{tug.name}, {work} {amount}, heading {degrees}."
}

fn fives(count: Size) -> List<F64> { List.filled_by(count, n => 5.0 * F64(n)) }

fn can_head(tug: Tug, station: Str, work: Str, degrees: F64) -> Bool {
  listed = tug.attachments else return true
  listed.any(one => {
    one.station == station and (one.only?.name else work) == work and is_inside(one.angles, degrees)
  })
}

fn closest_force(row: F64, most: F64) -> F64 {
  fives(100).filter(one => one <= most).min_by(one => ((one - row).abs(), -one))
    else panic("0 is within any limit")
}

fn closest_heading(row: F64, allowed: [F64]) -> F64 {
  allowed.filter(one => apart(one, row) <= 5.0).min_by(one => apart(one, row)) else row
}

fn apart(a: F64, b: F64) -> F64 { min((a - b).abs(), 360.0 - (a - b).abs()) }

// Drawn pulls and ratings are multiples of 5 t, which no call would be rounded past.
fn with_odd_limits(take sample: Job, seed: Int) -> Job {
  var rng = random.stream(seed, 3)
  for edit tug in sample.tugs { tug.pull_t -= drawn_cut(edit rng) }
  for edit station in sample.ship.stations {
    if edit station.pull is some(fitting) { fitting.rating_t -= drawn_cut(edit rng) }
    if edit station.push is some(fitting) { fitting.rating_t -= drawn_cut(edit rng) }
  }

  sample
}

const cuts: List<Tonnes> = [0, 0.001, 1, 2.5, 11, 16]

fn drawn_cut(edit rng: random.Rng) -> Tonnes { cuts[rng.below(cuts.size)] }

test "--calls adds the closest safe call for each tug on station, and nothing else" (
  seed: Int,
  is_light: Bool,
) {
  drawn = if is_light { samples.drawn_light(seed, 4, 6) } else { samples.drawn_opposed(seed, 4, 6) }
  sample = with_odd_limits(drawn, seed)
  found = findings.make(sample, 360)
  expect report.usual_report(sample, found, has_calls: true)
    == with_calls(sample, report.usual_report(sample, found))
}

test "--calls adds the closest safe calls under every table of a booking, and nothing else" (
  seed: Int,
) {
  (drawn, asked) = samples.drawn_booking(seed, 4, 5)
  sample = with_odd_limits(drawn, seed)
  booked = booking.make(sample, asked, 360)
  expect report.booking_report(sample, asked, booked, has_calls: true)
    == with_calls(sample, report.booking_report(sample, asked, booked))
}
