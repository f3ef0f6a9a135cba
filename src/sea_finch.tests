// The ship that most tests of the whole command use. Each of her fittings has just one heading.
import ./angles { Arc }
import ./job { Attachment, Capacity, Fitting, Job, Ship, Thruster, Tug }
import ./loads { Flow, Point }

pub const sea_finch_text: Str = embed "../test/jobs/sea-finch.json"

// How a job differs from her file. Whatever is left out stays as it is there.
pub data SeaFinch {
  wind: Flow? = none,
  current: Flow? = none,
  // The pulls of Atlas, Brage, Castor and Dolly, for as many of them as there are.
  pulls_t: List<Capacity>? = none,
  // The stations that each tug can take.
  attachments: List<List<Text>> = [],
  // These two are above the water.
  front_area_m2: F64? = none,
  side_area_m2: F64? = none,
  bow_thruster_t: Capacity? = none,
  // Her file has no stern thruster, so this adds one.
  stern_thruster_t: Capacity? = none,
  has_engine: Bool = true,
  // From the bow to the stern.
  towline_ratings_t: List<Capacity> = [],
  // Leaves her just this station, with a 50 t towline that has these angles.
  only_towline: (Text, Arc)? = none,
}

const tug_names: List<Text> = ["Atlas", "Brage", "Castor", "Dolly"]

pub fn SeaFinch.job(self) -> Job {
  var sample = job.read(sea_finch_text)
  if @wind is some(wind) { sample.wind = wind }
  if @current is some(current) { sample.current = current }
  if @pulls_t is some(pulls) {
    sample.tugs = List.filled_by(pulls.size, i => {
      Tug { name: tug_names[i], pull_t: pulls[i], attachments: none }
    })
  }

  for tug, stations in @attachments {
    sample.tugs[tug].attachments = stations.map(station => Attachment { station, only: none })
  }

  @refit(edit sample.ship)
  sample
}

fn SeaFinch.refit(self, edit ship: Ship) {
  if @front_area_m2 is some(area) { ship.above_water.front_area_m2 = area }
  if @side_area_m2 is some(area) { ship.above_water.side_area_m2 = area }
  if @bow_thruster_t is some(thrust_t) { ship.thrusters[0].thrust_t = thrust_t }
  if @stern_thruster_t is some(thrust_t) {
    at = Point { x_m: -80.0 }
    ship.thrusters.insert(1, Thruster { ..ship.thrusters[0], name: "Stern thruster", at, thrust_t })
  }

  if not @has_engine {
    ship.thrusters.retain(thruster => thruster.kind != :propeller)
  }

  for index, rating_t in @towline_ratings_t {
    edit station = ship.stations[index]
    station.pull = station.pull.map(fitting => Fitting { ..fitting, rating_t })
  }

  if @only_towline is some((name, arc)) {
    ship.stations.retain(station => station.name == name)
    ship.stations[0].pull = Fitting { angles: arc, rating_t: 50 }
  }
}
