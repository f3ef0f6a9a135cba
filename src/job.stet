// A berthing job as the pilot enters it: the ship, the tugs and the weather.
import json { Json }
import unicode
import ./angles { Arc, Sector }
import ./loads { Flow, Load, Point, Profile }

pub type Tonnes = Decimal(3)

// A capacity is the most that a tug, a fitting or a thruster is good for. The ranges here are far
// beyond any real ship or tug. They catch wrong units.
pub type Capacity = Tonnes where 0 < it <= 10_000, "must be above 0, and at most 10000"
pub type Length = F64 where 1.0 <= it <= 2000.0, "must be 1 to 2000"
pub type AirDensity = F64 where 0.5 <= it <= 2.0, "must be 0.5 to 2"
pub type WaterDensity = F64 where 900.0 <= it <= 1300.0, "must be 900 to 1300"

pub type Name = Text
  where not it.is_blank() and not it.chars.any(c => c.is_unsafe_to_print()),
    "must be a line of printable text"

pub type Action = pull | push

// A fitting for a towline, or a part of the hull to push on. The angles are the directions in which
// a tug may move the ship from there, so for a towline they're where it may lead.
pub data Fitting { angles: Arc, rating_t: Capacity }

pub data Station { name: Name, at: Point, pull: Fitting?, push: Fitting? }
  where pull is not none or push is not none, "needs pull, push or both"

pub fn Station.fitting(self, action: Action) -> Fitting? {
  match action {
    :pull => @pull
    :push => @push
  }
}

// Is true if this work's angles let a tug pull towards midships, or push away from there. Either
// would put the tug on the deck.
pub fn Station.may_be_reversed(self, action: Action) -> Bool {
  fitting = @fitting(action) else return false
  if @at.x_m == 0.0 and @at.y_m == 0.0 { return false }
  inboard = angles.direction_of(-@at.x_m, -@at.y_m).round().to_int() else panic("it's on the ship")
  degrees = if action == :pull { inboard } else { inboard + 180 }
  fitting.angles.allows(degrees.floor_mod(360) * 1000)
}

// A station that a tug can take, and how the tug is restricted there.
pub data Attachment { station: Name, only: Action?, angles: Arc = angles.all_round }

pub fn Attachment.permits(self, action: Action) -> Bool { @only is none or @only == action }

// A tug that leaves out `attachments` can take any station.
pub data Tug { name: Name, pull_t: Capacity, attachments: List<Attachment>? }

// Returns each range of angles through which this tug can work at a station.
pub fn Tug.arcs_at(self, station: Station, action: Action) -> List<Arc> {
  listed = @attachments else return [angles.all_round]
  listed.filter(one => one.station == station.name and one.permits(action)).map(one => one.angles)
}

pub type ThrusterKind = tunnel | propeller | azimuth

pub data Thruster {
  name: Name,
  kind: ThrusterKind,
  at: Point,
  thrust_t: Capacity,
  astern_t: Capacity?,
} where astern_t is none or kind == :propeller, "only a propeller has astern_t"

// Returns each range of angles in which the thruster can drive the ship, and how hard.
pub fn Thruster.ranges(self) -> List<(Arc, Capacity)> {
  match @kind {
    :tunnel => [(Arc { from: 90, to: 90 }, @thrust_t), (Arc { from: 270, to: 270 }, @thrust_t)]
    :azimuth => [(angles.all_round, @thrust_t)]
    :propeller => {
      ahead = (Arc { from: 0, to: 0 }, @thrust_t)
      if @astern_t is some(astern) {
        [ahead, (Arc { from: 180, to: 180 }, astern)]
      } else {
        [ahead]
      }
    }
  }
}

// One way for a thruster to work, as a post is for a tug.
pub data Drive { sector: Sector, capacity_t: F64 }

// The best force is found a sector at a time, and an azimuth's range is too wide to be one.
pub fn Thruster.drives(self) -> List<Drive> {
  var drives = List<Drive>()
  for (arc, most) in @ranges() {
    for sector in arc.sectors() { drives.push(Drive { sector, capacity_t: F64(most) }) }
  }

  drives
}

pub data Ship {
  name: Name,
  length_m: Length,
  above_water: Profile,
  below_water: Profile,
  thrusters: List<Thruster> = [],
  stations: List<Station>,
}

pub data Job is Json {
  ship: Ship,
  tugs: List<Tug>,
  wind: Flow,
  current: Flow,
  air_density: AirDensity = 1.225,
  water_density: WaterDensity = 1025.0,
}

pub fn Job.wind_load(self, wind: Flow) -> Load {
  @ship.above_water.load(wind, @air_density, @ship.length_m)
}

pub fn Job.current_load(self) -> Load {
  @ship.below_water.load(@current, @water_density, @ship.length_m)
}

pub fn Job.weather_load(self, wind: Flow) -> Load { @wind_load(wind).plus(@current_load()) }

pub fn Job.at_slack_water(self) -> Job {
  claim result.current.speed_kn == 0.0
    and identical(result, Job { ..self, current: result.current })

  Job { ..self, current: Flow { ..@current, speed_kn: 0.0 } }
}

pub fn Job.is_forecast_from(self, from: angles.Degrees) -> Bool { from % 360 == @wind.from % 360 }

pub data Mistake { message: Text }

pub fn Job.keep_tugs(edit self, names: [Text]) {
  for name in names {
    if not @tugs.any(tug => tug.name == name) { fail Mistake { message: "there's no tug {name}" } }
  }

  @tugs.retain(tug => names.has(tug.name))
}

pub fn read(text: Str) -> Job {
  job = json.decode_strict<Job>(text, accepts_non_finite: false) catch e {
    fail Mistake { message: "{e}" }
  }

  ship = job.ship
  check_signs("ship.above_water", ship.above_water)
  check_signs("ship.below_water", ship.below_water)
  check_distinct("tugs", job.tugs.map(tug => tug.name))
  check_distinct("stations", ship.stations.map(station => station.name))
  check_distinct("thrusters", ship.thrusters.map(thruster => thruster.name))
  for station in ship.stations { check_aboard(ship, station.name, station.at) }
  for thruster in ship.thrusters { check_aboard(ship, thruster.name, thruster.at) }
  for tug in job.tugs {
    listed = tug.attachments else continue
    if listed.is_empty() {
      fail Mistake {
        message: "{tug.name}: attachments is empty: list a station, or leave the field out",
      }
    }

    for attachment in listed { check_attachment(ship, tug, attachment) }
  }

  job
}

// Tables are published with either sign, and the wrong one would put the tugs on the wrong side.
fn check_signs(field: Str, profile: Profile) {
  row = profile.find_upstream_row() else return
  fail Mistake {
    message: "\"{field}.coefficients[{row}]\": would draw the ship upstream: "
      + "cx is positive forward, and cy to starboard",
  }
}

fn check_distinct(what: Str, names: [Name]) {
  spoken = names.map(name => unicode.trim(name))
  for index, name in spoken {
    if spoken[..index].has(name) { fail Mistake { message: "two {what} are named {name}" } }
  }
}

// This leaves room for a bow or a stern that overhangs the length between perpendiculars.
fn check_aboard(ship: Ship, name: Str, at: Point) {
  if max(at.x_m.abs(), at.y_m.abs()) > 0.6 * ship.length_m {
    fail Mistake { message: "{name} is off the ship: positions are measured from midships" }
  }
}

fn check_attachment(ship: Ship, tug: Tug, attachment: Attachment) {
  station = ship.stations.first_where(station => station.name == attachment.station)
    else fail Mistake { message: "{tug.name}: the ship has no station {attachment.station}" }
  can_work = Action.all.any(action => {
    fitting = station.fitting(action) else return false
    attachment.permits(action)
      and not angles.common_sectors(fitting.angles, attachment.angles).is_empty()
  })

  if not can_work {
    fail Mistake { message: "{tug.name}: {station.name} allows none of the work listed for it" }
  }
}
