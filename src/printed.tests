// Reads a report's orders back from its text, as a pilot would, and holds them to the job's own
// figures. It uses none of the program's checks.
import ./angles { Arc }
import ./job { Job, Thruster, Tug }
import ./loads { Load, Point }
import ./sections { UsualReport }

// `after_held` is what should follow the sentence that says she's held.
pub fn expect_sound_orders(sample: Job, report: UsualReport, after_held: Str) {
  UsualReport { weather, verdict, orders, .. } = report
  rows = orders.lines()[1..].map(line => cells_of(line))
  expect rows.size == sample.tugs.size + sample.ship.thrusters.size

  var forces = List<Force>(), taken = List<Text>(), hardest = 0.0
  for index, tug in sample.tugs {
    row = rows[index]
    expect row[0] == tug.name
    if row[1] == "no station free" { continue }
    expect not taken.has(row[1])
    taken.push(row[1])
    force = read_tug(sample, tug, row) else continue
    forces.push(force)
    hardest = max(hardest, number(row[5], "%"))
  }

  if not verdict.starts_with("NOT HELD. Left unbalanced: ") {
    work = if forces.is_empty() {
      "no work for the tugs"
    } else {
      "the hardest-worked tug at {hardest}% of its pull"
    }

    expect verdict == "HELD, with {work}.{after_held}"
  }

  for index, thruster in sample.ship.thrusters {
    if read_thruster(thruster, rows[sample.tugs.size + index]) is some(force) { forces.push(force) }
  }

  expect_balance(forces, read_load(weather.lines()[3]), read_load(verdict))
}

data Force { at: Point, degrees: F64, tonnes: F64 }

// Returns none if the tug stands by.
fn read_tug(sample: Job, tug: Tug, row: [Text]) -> Force? {
  station =
    sample.ship.stations.first_where(one => one.name == row[1]) else panic("no such station")
  own = tug.attachments?.filter(one => one.station == station.name)
  expect own?.size != 0
  if row[2] == "stand by" { return none }

  [_, _, work, heading, force, of_pull, of_rating] = row else panic("a cell is missing")
  expect work == "pull" or work == "push"
  fitting = (if work == "pull" { station.pull } else { station.push }) else panic("no such fitting")
  (degrees, tonnes) = (number(heading, "°"), number(force, " t"))
  expect is_inside(fitting.angles, degrees)
  if own is some(listed) {
    expect listed.any(one => (one.only?.name else work) == work and is_inside(one.angles, degrees))
  }

  for (most, cell) in [(F64(tug.pull_t), of_pull), (F64(fitting.rating_t), of_rating)] {
    expect 0.0 <= tonnes <= most
    expect tonnes / most - 0.00501 <= number(cell, "%") / 100.0 <= (tonnes + 0.1) / most + 0.005
  }

  Force { at: station.at, degrees, tonnes }
}

// Returns none if the thruster is stopped.
fn read_thruster(thruster: Thruster, row: [Text]) -> Force? {
  expect row[0] == thruster.name
  if row[1] == "stop" { return none }

  [_, "thrust", heading, force] = row else panic("a cell is missing")
  (degrees, tonnes) = (number(heading, "°"), number(force, " t"))
  most = match (thruster.kind, heading[..]) {
    (:azimuth, _) | (:tunnel, "090°" | "270°") | (:propeller, "000°") => thruster.thrust_t
    (:propeller, "180°") => thruster.astern_t else panic("this propeller can't go astern")
    else => panic("this thruster can't drive that way")
  }

  expect 0.0 <= tonnes <= F64(most)
  Force { at: thruster.at, degrees, tonnes }
}

// Each of the three balances allows only for what rounding could have done to it.
fn expect_balance(forces: [Force], weather: Load, left: Load) {
  var total = weather, rounding = Load { forward: 0.12, starboard: 0.12, moment: 3.0 }
  for Force { at, degrees, tonnes } in forces {
    (ahead, across) = (degrees.to_radians().cos(), degrees.to_radians().sin())
    along = Load { forward: ahead, starboard: across, moment: at.x_m * across - at.y_m * ahead }
    swung = Load { forward: across, starboard: ahead, moment: at.x_m * ahead + at.y_m * across }

    // The force was rounded down, by up to 0.1 t, and its heading by up to half a degree.
    total = total.plus(along.times(tonnes + 0.05))
    rounding =
      rounding.plus(sizes(along).times(0.06)).plus(sizes(swung).times((tonnes + 0.1) * 0.0088))
  }

  expect (total.forward - left.forward).abs() <= rounding.forward
  expect (total.starboard - left.starboard).abs() <= rounding.starboard
  expect (total.moment - left.moment).abs() <= rounding.moment
}

fn sizes(load: Load) -> Load {
  Load { forward: load.forward.abs(), starboard: load.starboard.abs(), moment: load.moment.abs() }
}

pub fn is_inside(arc: Arc, degrees: F64) -> Bool {
  (from, to) = (F64(arc.from), F64(arc.to))
  if from > to { return degrees >= from or degrees <= to }
  from <= degrees <= to or from <= degrees + 360.0 <= to
}

pub fn cells_of(line: Str) -> List<Text> {
  line.split_text("  ").map(cell => copy cell.trim()).filter(cell => not cell.is_empty())
}

pub fn number(cell: Str, unit: Str) -> F64 {
  cell.strip_suffix(unit)?.to_float() else panic("expected a number and its unit")
}

fn read_load(text: Str) -> Load {
  Load {
    forward: amount(text, " t ahead") - amount(text, " t astern"),
    starboard: amount(text, " t to starboard") - amount(text, " t to port"),
    moment: amount(text, " t·m bow to starboard") - amount(text, " t·m bow to port"),
  }
}

fn amount(text: Str, label: Str) -> F64 {
  (before, some(_)) = text.cut_text(label) else return 0.0
  before.words().last()?.to_float() else panic("expected a number before its label")
}
