// The strongest wind that the tugs can withstand, along with the job's current.
import ./angles { Degrees }
import ./balance { Question }
import ./job { Job }
import ./loads { Flow, Knots }
import ./plan { Plan }
import ./posts { Post, outranks }
import ./search { speed_tolerance_kn }

// Returns the speed up to which every wind from this direction can be held. Returns none if
// the current can't be held in a calm.
//
// A wind can help against the current, and a tug can't work every way from every post, so there may
// be gaps among the speeds that can be held. One choice of posts holds an unbroken range of them.
// So this works down to a calm a range at a time, and lowers the limit at each gap.
pub fn wind_limit(job: Job, posts: [Post], from: Degrees) -> Knots? {
  _ = try held_range(job, posts, Flow { from, speed_kn: 0.0 })
  var range = try held_range(job, posts, Flow { from, speed_kn: loads.top_speed_kn })
  var limit = range.highest
  while range.lowest > speed_tolerance_kn {
    just_below = range.lowest - speed_tolerance_kn
    range = try held_range(job, posts, Flow { from, speed_kn: just_below })
    if range.highest < just_below - speed_tolerance_kn { limit = range.highest }
  }

  limit
}

data Range { lowest: Knots, highest: Knots }

// Finds the strongest wind up to `top` that can be held, and how far down the same posts hold.
fn held_range(job: Job, posts: [Post], top: Flow) -> Range? {
  strongest = try search.strongest_wind(job, posts, top)
  _ = plan.checked(job, strongest.wind, Plan { orders: plan.orders_of(strongest), is_held: true })
  chosen = strongest.work.map(one => one.post)
  weakest = balance.solve(job, chosen, Question { goal: :weakest_wind, wind: strongest.wind })
  Range { lowest: weakest.wind.speed_kn, highest: strongest.wind.speed_kn }
}

// The limit when the tug that would be missed most is lost.
pub data Loss { tug: Size, limit: Knots? }

// Returns none if no tug has a post.
pub fn worst_loss(job: Job, posts: [Post], from: Degrees) -> Loss? {
  tugs = List.filled_by(job.tugs.size, tug => tug).filter(tug => posts.any(post => post.tug == tug))
  var worst: Loss? = none, lowest = F64.infinity()
  for tug in tugs {
    // Losing the better tug would be at least as bad.
    if tugs.any(other => outranks(job, posts, other, tug)) { continue }
    limit = wind_limit(job, posts.filter(post => post.tug != tug), from)
      else return Loss { tug, limit: none }
    if limit < lowest { (worst, lowest) = (Loss { tug, limit }, limit) }
  }

  worst
}
