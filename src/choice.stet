// Chooses the tugs and the stations for a booking.
import ./cover { Cover, rank }
import ./fleet
import ./job { Job }
import ./loads { Knots }
import ./placing { Place, Placing }
import ./posts

pub data Choice { placing: Placing, limit: Knots? }

// Returns the best choice of no tugs, of at most one, and so on, up to the first that covers.
pub fn best_by_count(job: Job, cover: Cover) -> List<Choice> {
  var search = Search.new(job, cover)
  var found: List<Choice> = [search.best]
  teams = fleet.choices_worth_trying(job)
  while found.size <= job.tugs.size and not cover.is_met_by(search.best.limit) {
    for team in teams.filter(team => team.size == found.size) {
      search.explore([], team, places_for(job, team))
    }

    found.push(search.best)
  }

  found
}

fn places_for(job: Job, team: [Size]) -> List<Place> {
  var places = List<Place>()
  for post in posts.all_posts(job) {
    if team.has(post.tug) {
      places.push_unique(Place { tug: post.tug, station: post.station })
    }
  }

  places
}

type Search { job: read Job, cover: Cover, best: Choice }

fn Search.new(job: Job, cover: Cover) -> Search {
  limit = cover.weakest(placing.apply(job, [])).limit
  Search { job, cover, best: Choice { placing: [], limit } }
}

// Tries the ways to give each of the `waiting` tugs one of the `free` places.
fn Search.explore(edit self, taken: Placing, waiting: [Size], free: [Place]) {
  tug = waiting.first() else {
    @consider(taken)
    return
  }

  for place in free.filter(place => place.tug == tug) {
    left = free.filter(other => other.tug != tug and other.station != place.station)
    @explore(copy taken + [place], waiting[1..], left)
  }
}

fn Search.consider(edit self, chosen: Placing) {
  limit = @cover.weakest(placing.apply(@job, chosen)).limit
  if rank(limit) > rank(@best.limit) { @best = Choice { placing: chosen, limit } }
}
