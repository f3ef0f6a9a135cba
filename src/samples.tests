// Jobs that the tests of several modules share.
import random
import ./angles { Arc, Degrees }
import ./cover { Cover }
import ./job { Action, Attachment, Fitting, Job, Capacity, Ship, Station, Thruster, Tonnes, Tug }
import ./loads { Coefficients, Flow, Point, Profile }
import ./placing { Place }
import ./posts { Post }

pub const example_text: Str = embed "../examples/container-ship.json"

pub fn example() -> Job {
  job.read(example_text) catch e { panic("{e.message}") }
}

// A ship of 200 m with no thrusters and no current. A wind of 30 knots from starboard sets her to
// port with 60 tonnes, and doesn't turn her.
pub fn barge(stations: [Station], tugs: [Tug]) -> Job {
  pressure = 0.5 * 1.225 * (30.0 * 1852.0 / 3600.0).powi(2) / 9806.65
  profile = Profile {
    front_area_m2: 10.0 / pressure,
    side_area_m2: 60.0 / pressure,
    coefficients: [
      Coefficients { from: 0, cx: -1.0, cy: 0.0, cn: 0.0 },
      Coefficients { from: 90, cx: 0.0, cy: -1.0, cn: 0.0 },
      Coefficients { from: 180, cx: 1.0, cy: 0.0, cn: 0.0 },
    ],
  }

  Job {
    ship: Ship {
      name: "Barge",
      length_m: 200.0,
      above_water: profile,
      below_water: profile,
      stations: copy stations,
    },
    tugs: copy tugs,
    wind: Flow { from: 90, speed_kn: 30.0 },
    current: Flow { from: 0, speed_kn: 0.0 },
  }
}

// Sets a current that moves the barge to starboard with this force.
pub fn add_current(edit sample: Job, tonnes: F64) {
  sample.current = Flow { from: 270, speed_kn: 30.0 * (tonnes / 60.0 * 1.225 / 1025.0).sqrt() }
}

// A barge that can be held in beam winds of up to 60 knots, except from 29.9975 to 30.0025. Those
// all but cancel her current, and leave 10 kg astern that her line can't lead ahead to hold.
pub fn with_narrow_gap() -> Job {
  var sample = barge([line(0.0, 45, 315)], tugs_of([180]))
  add_current(edit sample, 60.0)
  sample.ship.below_water.coefficients[1].cx = -0.001
  sample
}

// A fitting on the centerline for a towline.
pub fn line(x_m: F64, from: Degrees = 0, to: Degrees = 360, rating_t: Capacity = 500) -> Station {
  Station {
    name: "Line at {x_m}",
    at: Point { x_m },
    pull: Fitting { angles: Arc { from, to }, rating_t },
    push: none,
  }
}

// Tugs with these pulls, named T1, T2 and so on.
pub fn tugs_of(pulls: [Capacity]) -> List<Tug> {
  List.filled_by(pulls.size, i => Tug { name: "T{i + 1}", pull_t: pulls[i], attachments: none })
}

// Attachments for a station, with one from each of these angles to the next.
pub fn pieces(station: Station, cuts: [Degrees]) -> List<Attachment> {
  List.filled_by(cuts.size - 1, i => Attachment {
    station: station.name,
    only: none,
    angles: Arc { from: cuts[i], to: cuts[i + 1] },
  })
}

// The example's hull, with fittings, thrusters, tugs and weather that are drawn from a seed. Round
// numbers are common, because ties are where a solver goes wrong.
pub fn drawn(seed: Int, max_tugs: Int, max_stations: Int) -> Job {
  var rng = random.new(seed), sample = example()
  sample.wind = Flow { from: rng.below(24) * 15, speed_kn: F64(rng.below(30)) }
  sample.current = Flow { from: rng.below(360), speed_kn: F64(rng.below(4)) * 0.25 }
  sample.ship.thrusters.retain(_ => rng.chance(0.5))
  if rng.chance(0.1) {
    at = drawn_point(edit rng)
    pod = Thruster { name: "Pod", kind: :azimuth, at, thrust_t: 15, astern_t: none }
    sample.ship.thrusters.push(pod)
  }

  stations = List.filled_by(rng.between(1, max_stations), i => drawn_station(edit rng, "S{i}"))
  sample.tugs = List.filled_by(rng.between(1, max_tugs), i => drawn_tug(edit rng, "T{i}", stations))
  sample.ship.stations = stations
  sample
}

// A drawn job whose weather is anything from a few grams to a few tonnes.
pub fn drawn_light(seed: Int, max_tugs: Int, max_stations: Int) -> Job {
  var rng = random.stream(seed, 1), sample = drawn(seed, max_tugs, max_stations)
  sample.wind.speed_kn = F64(rng.below(20)).powi(2) / 100.0
  sample.current.speed_kn = F64(rng.below(4)).powi(3) / 1000.0
  for edit thruster in sample.ship.thrusters { thruster.at.y_m += F64(rng.below(2)) * 4.0 }
  sample
}

// A drawn job with the wind against the current, so that a lighter wind may be harder to hold. The
// forecast has hundredths of a knot, which a printed limit doesn't.
pub fn drawn_opposed(seed: Int, max_tugs: Int, max_stations: Int) -> Job {
  var rng = random.stream(seed, 1), sample = drawn(seed, max_tugs, max_stations)
  sample.wind.speed_kn = F64(rng.below(4000)) / 100.0
  sample.current = Flow {
    from: (sample.wind.from + rng.between(150, 210)) % 360,
    speed_kn: sample.wind.speed_kn * F64(rng.below(6)) / 100.0,
  }

  sample
}

// A job of any of those kinds, and something to cover in it. Few drawn ships can spare a tug, so
// some have the example's own stations and thrusters.
pub fn drawn_booking(seed: Int, max_tugs: Int, max_stations: Int) -> (Job, Cover) {
  var rng = random.stream(seed, 2)
  var sample = match rng.below(4) {
    0 => drawn_light(seed, max_tugs, max_stations)
    1 => drawn_opposed(seed, max_tugs, max_stations)
    else => drawn(seed, max_tugs, max_stations)
  }

  if rng.chance(0.4) {
    var ship = example().ship
    rng.shuffle(edit ship.stations)
    ship.stations.truncate(max_stations)
    sample.tugs = List.filled_by(max_tugs, i => drawn_tug(edit rng, "T{i}", ship.stations))
    sample.ship = ship
  }

  asked = Cover {
    gust_kn: sample.wind.speed_kn * (1.0 + F64(rng.below(3)) / 4.0),
    swing: rng.below(3).pow(2),
    has_spare: rng.chance(0.5),
  }

  (sample, asked)
}

// A job with more tugs than stations, where most tugs can do something that a stronger one can't.
pub fn drawn_fleet(seed: Int, tugs: Int, stations: Int) -> Job {
  var rng = random.stream(seed, 5), sample = Job { ..drawn(seed, 1, 1), ship: example().ship }
  rng.shuffle(edit sample.ship.stations)
  sample.ship.stations.truncate(stations)
  sample.tugs = tugs_of(List.filled_by(tugs, _ => Capacity(rng.between(3, 7) * 10)))
  for edit tug in sample.tugs {
    tug.attachments = sample.ship.stations.flat_map(station => drawn_work(edit rng, station))
  }

  sample
}

fn drawn_work(edit rng: random.Rng, station: Station) -> List<Attachment> {
  Action.all.filter_map(action => {
    arc = try station.fitting(action)?.angles
    if rng.chance(0.25) { return none }
    narrowed = Arc { from: arc.from + rng.below(3) * 10, to: arc.to - rng.below(3) * 10 }
    Attachment { station: station.name, only: action, angles: narrowed }
  })
}

// The example in a head wind and no current. Her engine is off the centerline, so it turns her a
// little, and at 1 knot the tugs have less than a kilogram to hold.
pub fn off_center(speed_kn: loads.Knots) -> Job {
  var sample = example()
  sample.wind = Flow { from: 0, speed_kn }
  sample.current.speed_kn = 0.0
  sample.ship.thrusters[1].at.y_m = 4.0
  sample
}

// The example in a wind from starboard, which helps to hold her against a current from port.
pub fn wind_against_current(wind_kn: loads.Knots, current_kn: loads.Knots) -> Job {
  Job {
    ..example(),
    wind: Flow { from: 90, speed_kn: wind_kn },
    current: Flow { from: 270, speed_kn: current_kn },
  }
}

// A ship that's held in a calm and in her forecast of 32 knots, but not in 17.
pub fn with_gap_below_forecast() -> Job {
  job.read(wide_gap) catch e { panic("{e.message}") }
}

const wide_gap: Str = embed "../test/jobs/wide-gap.json"

// The example in a faint beam current, with one tug on a line near the bow thruster. The two have
// almost the same lever, so a fraction of a degree decides which way the line should lead.
pub fn beside_the_thruster(at: Point, angles: Arc) -> Job {
  var sample = example()
  sample.current = Flow { from: 273, speed_kn: 0.01 }
  sample.ship.stations = [Station { ..line(at.x_m, angles.from, angles.to), at }]
  sample.tugs = tugs_of([20])
  sample
}

pub fn drawn_thruster(edit rng: random.Rng, kind: job.ThrusterKind) -> Thruster {
  Thruster {
    name: kind.name,
    kind,
    at: drawn_point(edit rng),
    thrust_t: Tonnes(rng.between(1, 3) * 5),
    astern_t: if kind == :propeller and rng.chance(0.7) {
      Tonnes(rng.between(1, 3) * 4)
    } else {
      none
    },
  }
}

fn drawn_point(edit rng: random.Rng) -> Point {
  Point { x_m: F64(rng.between(-7, 7)) * 20.0, y_m: F64(rng.between(-1, 1)) * 16.0 }
}

fn drawn_arc(edit rng: random.Rng) -> Arc {
  if rng.chance(0.1) { return angles.all_round }
  step = if rng.chance(0.5) { 30 } else { 1 }
  Arc { from: rng.between(0, 360 / step) * step, to: rng.between(0, 360 / step) * step }
}

fn drawn_fitting(edit rng: random.Rng) -> Fitting {
  Fitting { angles: drawn_arc(edit rng), rating_t: Tonnes(rng.between(1, 6) * 20) }
}

fn drawn_station(edit rng: random.Rng, name: Text) -> Station {
  at = drawn_point(edit rng)
  match rng.below(3) {
    0 => Station { name, at, pull: drawn_fitting(edit rng), push: none }
    1 => Station { name, at, pull: none, push: drawn_fitting(edit rng) }
    else => Station { name, at, pull: drawn_fitting(edit rng), push: drawn_fitting(edit rng) }
  }
}

fn drawn_tug(edit rng: random.Rng, name: Text, stations: [Station]) -> Tug {
  pull_t = Tonnes(rng.between(2, 4) * 20)
  if rng.chance(0.7) { return Tug { name, pull_t, attachments: none } }
  Tug { name, pull_t, attachments: drawn_attachments(edit rng, stations) }
}

pub fn drawn_attachments(edit rng: random.Rng, stations: [Station]) -> List<Attachment> {
  var attachments = List<Attachment>()
  for station in stations {
    if rng.chance(0.3) { continue }
    only = if rng.chance(0.7) { none } else { rng.choice(Action.all) }
    attachments.push(Attachment { station: station.name, only, angles: drawn_arc(edit rng) })
  }

  attachments
}

// Every way to give the tugs from `first_tug` on at most one post each, at different stations.
pub fn every_lineup(sample: Job, first_tug: Int = 0) -> List<List<Post>> {
  if first_tug == sample.tugs.size { return [[]] }
  own = posts.all_posts(sample).filter(post => post.tug == first_tug)
  var lineups = List<List<Post>>()
  for rest in every_lineup(sample, first_tug + 1) {
    lineups.push(rest)
    for post in own {
      if rest.all(other => other.station != post.station) { lineups.push(rest + [post]) }
    }
  }

  lineups
}

// choice.stet has its own, so that the tests share nothing with the search that they check.
pub fn place_of(post: Post) -> Place { Place { tug: post.tug, station: post.station } }

// Every way to put some of the tugs, or none, on stations where they can work.
pub fn every_choice_of_stations(sample: Job) -> List<List<Place>> {
  var choices = List<List<Place>>()
  for chosen in every_lineup(sample) {
    places = chosen.map(place_of)
    choices.push_unique(places.sorted_by(place => place.tug))
  }

  choices
}
