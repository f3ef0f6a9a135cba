// The jobs that a tug can be given. Choosing among these is the hard part of the problem: once each
// tug has just one, what's left is a linear program.
//
// A list of posts in which no two clash is a lineup. It fixes each tug's work as well as its
// station, where a placing (placing.stet) fixes only the station.
import ./angles { Arc, Heading, Sector }
import ./job { Action, Job }
import ./orders { Effort, TugOrder, tug_keeps_limits }

// One tug at one station, pulling or pushing within one sector. `capacity_t` is the lesser of the
// tug's pull and the fitting's rating.
pub data Post { tug: Size, station: Size, action: Action, sector: Sector, capacity_t: F64 }

// Two different posts can't both be used if they need the same tug or the same station.
pub fn Post.clashes_with(self, other: Post) -> Bool {
  self != other and (@tug == other.tug or @station == other.station)
}

// `tug` is as strong as `other`, and can do whatever it can at these posts.
pub spec fn stands_in_for(job: Job, posts: [Post], tug: Size, other: Size) -> Bool {
  if max(tug, other) >= job.tugs.size { return false }
  job.tugs[tug].pull_t >= job.tugs[other].pull_t and every order: TugOrder {
    if order.tug == other and offers(posts, order) { offers(posts, TugOrder { ..order, tug }) }
  }
}

pub fn can_replace(job: Job, posts: [Post], tug: Size, other: Size) -> Bool {
  claim if result { stands_in_for(job, posts, tug, other) }

  if job.tugs[tug].pull_t < job.tugs[other].pull_t { return false }
  own = posts.filter(post => post.tug == tug)
  posts.all(post => post.tug != other or can_cover(own, post))
}

// Is true if `tug` is as strong as this post's, and can do its work.
pub fn can_take_over(job: Job, posts: [Post], tug: Size, post: Post) -> Bool {
  job.tugs[tug].pull_t >= job.tugs[post.tug].pull_t
    and can_cover(posts.filter(own => own.tug == tug), post)
}

// It may take two sectors that meet. Missing a longer chain only costs time.
fn can_cover(own: [Post], wanted: Post) -> Bool {
  own.any(first => {
    first.shares_fitting(wanted) and first.sector.start <= wanted.sector.start and own.any(last => {
      last.shares_fitting(wanted)
        and last.sector.start <= first.sector.end
        and wanted.sector.end <= last.sector.end
    })
  })
}

pub fn Post.shares_fitting(self, other: Post) -> Bool {
  @station == other.station and @action == other.action
}

// Lists all the tugs, starting with those that the fewest can replace. Only pass over a tug for one
// that's earlier here. Comparing them in pairs isn't enough, since equal tugs may then each be
// passed over for the next, in a ring.
pub fn best_tugs_first(job: Job, posts: [Post]) -> List<Size> {
  claim every tug in 0..job.tugs.size { result.has(tug) }

  tugs = List.filled_by(job.tugs.size, tug => Size(tug))
  replacements = tugs.map(tug => tugs.count(other => can_replace(job, posts, other, tug)))
  tugs.sorted_by(tug => replacements[tug])
}

pub fn Post.includes(self, order: TugOrder) -> Bool {
  @tug == order.tug
    and @station == order.station
    and @action == order.action
    and @sector.covers(order.effort.heading)
}

pub spec fn offers(posts: [Post], order: TugOrder) -> Bool {
  any post in posts { post.includes(order) }
}

// Is true if the rules allow this order, whatever its force.
spec fn is_allowed(job: Job, order: TugOrder) -> Bool {
  tug_keeps_limits(job, TugOrder { ..order, effort: Effort { ..order.effort, force: 0 } })
}

pub fn all_posts(job: Job) -> List<Post> {
  // The search is offered every station, action and heading that the rules allow, and no other.
  claim every order: TugOrder { offers(result, order) == is_allowed(job, order) }

  var posts = List<Post>()
  for tug in 0..job.tugs.size {
    for station in 0..job.ship.stations.size {
      invariant every order: TugOrder {
        is_done = order.tug < tug or (order.tug == tug and order.station < station)
        offers(posts, order) == (is_done and is_allowed(job, order))
      }

      posts.append(posts_at(job, tug, station, :pull))
      posts.append(posts_at(job, tug, station, :push))
    }
  }

  posts
}

fn posts_at(job: Job, tug: Size, station: Size, action: Action) -> List<Post> {
  require tug < job.tugs.size, station < job.ship.stations.size

  claim every order: TugOrder {
    is_here = order.tug == tug and order.station == station and order.action == action
    offers(result, order) == (is_here and is_allowed(job, order))
  }

  fitting = job.ship.stations[station].fitting(action) else return []
  capacity_t = F64(min(job.tugs[tug].pull_t, fitting.rating_t))
  arcs = job.tugs[tug].arcs_at(job.ship.stations[station], action)
  sectors_within(fitting.angles, arcs)
    .map(sector => Post { tug, station, action, sector, capacity_t })
}

fn sectors_within(outer: Arc, arcs: [Arc]) -> List<Sector> {
  claim every heading: Heading {
    (any sector in result { sector.covers(heading) })
      == (outer.allows(heading) and any arc in arcs { arc.allows(heading) })
  }

  var sectors = List<Sector>()
  for arc in arcs {
    sectors.append(angles.common_sectors(outer, arc).filter(sector => not sectors.has(sector)))
  }

  sectors
}
