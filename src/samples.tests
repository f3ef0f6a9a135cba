// Jobs that the tests of several modules share.
import ./angles { Arc, Degrees }
import ./job { Fitting, Job, Limit, Ship, Station, Tug }
import ./loads { Coefficients, Flow, Point, Profile }

pub const example_text: Str = embed "../examples/container-ship.json"

pub fn example() -> Job {
  job.read(example_text) catch e { panic("{e.message}") }
}

// A ship of 200 m with no thrusters and no current. A wind of 30 knots from starboard sets her to
// port with 60 tonnes, and doesn't turn her.
pub fn barge(stations: [Station], tugs: [Tug]) -> Job {
  pressure = 0.5 * 1.225 * (30.0 * 1852.0 / 3600.0).powi(2) / 9806.65
  profile = Profile {
    front_area_m2: 10.0 / pressure,
    side_area_m2: 60.0 / pressure,
    coefficients: [
      Coefficients { from: 0, cx: -1.0, cy: 0.0, cn: 0.0 },
      Coefficients { from: 90, cx: 0.0, cy: -1.0, cn: 0.0 },
      Coefficients { from: 180, cx: 1.0, cy: 0.0, cn: 0.0 },
    ],
  }

  Job {
    ship: Ship {
      name: "Barge",
      length_m: 200.0,
      above_water: profile,
      below_water: profile,
      stations: copy stations,
    },
    tugs: copy tugs,
    wind: Flow { from: 90, speed_kn: 30.0 },
    current: Flow { from: 0, speed_kn: 0.0 },
  }
}

// A fitting on the centerline for a towline.
pub fn line(x_m: F64, from: Degrees = 0, to: Degrees = 360, rating_t: Limit = 500) -> Station {
  Station {
    name: "Line at {x_m}",
    at: Point { x_m },
    pull: Fitting { angles: Arc { from, to }, rating_t },
    push: none,
  }
}

// Tugs with these pulls, named T1, T2 and so on.
pub fn tugs_of(pulls: [Limit]) -> List<Tug> {
  List.filled_by(pulls.size, i => Tug { name: "T{i + 1}", pull_t: pulls[i], attachments: none })
}
