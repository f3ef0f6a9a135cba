// What one placing's failure shows about all the others.
//
// If a placing can't hold some weather, there's a way to move the ship, such as bow to port, in
// which that weather beats all that the tugs and thrusters can do. Every placing has to resist that
// same movement. So adding up what each of its tugs can do about it gives a ceiling on its limit,
// for far less work than a linear program.
import ./angles { Sector }
import ./balance { negligible_t }
import ./cover { Cover }
import ./job { Job }
import ./loads { Flow, Knots, Load, Point }
import ./placing { Draft }
import ./posts { Post }

// Each figure is in tonnes, for or against the one movement.
pub type Weakness {
  // The most that each tug can do from each station.
  help: List<List<F64>>,
  // The most that the thrusters can do, less what the current takes.
  own: F64,
  // What a wind of 1 knot takes, from the worst of the directions asked.
  wind: F64,
}

// `lacking` may be from the answer to any question about this ship.
pub fn Weakness.new(job: Job, asked: Cover, available: [Post], lacking: Load) -> Weakness {
  var help = List.filled(job.tugs.size, List.filled(job.ship.stations.size, 0.0))
  for post in available {
    at = job.ship.stations[post.station].at
    edit most = help[post.tug][post.station]
    most = max(most, best_worth(lacking, at, post.sector, post.capacity_t))
  }

  var own = worth(lacking, job.current_load())
  for thruster in job.ship.thrusters {
    var most = 0.0
    for drive in thruster.drives() {
      most = max(most, best_worth(lacking, thruster.at, drive.sector, drive.capacity_t))
    }

    own += most
  }

  var wind = 0.0
  for from in asked.directions(job) {
    wind = max(wind, -worth(lacking, job.wind_load(Flow { from, speed_kn: 1.0 })))
  }

  Weakness { help, own, wind }
}

fn worth(lacking: Load, load: Load) -> F64 {
  lacking.forward * load.forward + lacking.starboard * load.starboard + lacking.moment * load.moment
}

fn best_worth(lacking: Load, at: Point, sector: Sector, tonnes: F64) -> F64 {
  ahead = worth(lacking, loads.force_at(at, 0.0, 1.0))
  across = worth(lacking, loads.force_at(at, 90.0, 1.0))
  degrees = sector.closest_to(angles.direction_of(ahead, across))
  worth(lacking, loads.force_at(at, F64(degrees), tonnes))
}

// Without this, a wind that only rounding sets against the tugs could get a ceiling of 0.
const rounding_t = 1e-8

// No placing that's made from this draft has a higher limit.
pub fn Weakness.ceiling(self, job: Job, asked: Cover, draft: Draft) -> Knots? {
  left_t = @own + @help_from(draft, asked.has_spare)
  if left_t < -negligible_t { return none }
  reached = @wind_that_takes(left_t + negligible_t)
  if left_t > balance.smallest_work_t { return reached }

  // Nothing is left to resist the wind, and the allowance alone mustn't make every such placing
  // seem worth trying. It only counts if it reaches the gust or the forecast.
  exact = @wind_that_takes(max(left_t, 0.0) + rounding_t)
  for speed in [asked.gust_kn, job.wind.speed_kn] {
    if exact < speed <= reached { return speed }
  }

  exact
}

fn Weakness.wind_that_takes(self, tonnes: F64) -> Knots {
  if @wind == 0.0 { loads.top_speed_kn } else { min((tonnes / @wind).sqrt(), loads.top_speed_kn) }
}

// Fills the draft with the tugs that help most, each at its best place, even if another wants that
// station.
fn Weakness.help_from(self, draft: Draft, loses_the_best: Bool) -> F64 {
  var helps = draft.open.chunks_by(place => place.tug).map(places => {
    var most = 0.0
    for place in places { most = max(most, @help[place.tug][place.station]) }
    most
  })

  helps.sort_by(help => -help)
  helps.truncate(draft.room)
  for place in draft.taken { helps.push(@help[place.tug][place.station]) }

  var total = 0.0, best = 0.0
  for help in helps {
    total += help
    best = max(best, help)
  }

  if loses_the_best { total - best } else { total }
}
