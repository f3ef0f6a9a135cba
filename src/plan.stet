// Turns the search's answer into orders, which are checked before anyone sees them.
import ./angles
import ./balance { Answer, Force, Question }
import ./job { Job, Tonnes }
import ./loads { Flow }
import ./orders { Effort, Orders, TugOrder }
import ./posts { Post }
import ./search

// If the ship isn't held, the orders are the ones that come closest.
pub data Plan { orders: Orders, is_held: Bool }

pub fn make(job: Job) -> Plan {
  claim orders.keeps_rules(job, result.orders)
  claim if result.is_held { result.orders.hold_the_ship(job, job.wind) }
  claim result.is_held == (holding_answer(job, posts.all_posts(job)) is not none)

  available = posts.all_posts(job)
  holding = holding_answer(job, available)
  eased = without_waste(job, holding else search.least_unbalanced(job, available))
  var first_orders = orders_of(eased).tugs
  first_orders.append(standing_by(job, first_orders))

  // Other work at the same stations may do as well with less force in all.
  max_load = min(holding?.load else eased.load, 1.0)
  answer = search.least_effort(job, posts_on_station(job, first_orders), max_load, eased)
  var given = orders_of(answer)

  // Tugs that are needed mustn't all seem idle, so the largest force is at least a kilogram.
  if answer.work.find_max_by(one => one.force.length()) is some(busiest) {
    edit effort = given.tugs[busiest].effort
    effort.force = max(effort.force, 0.001)
  }

  for order in first_orders {
    if given.tugs.any(working => working.tug == order.tug) { continue }
    given.tugs.push(TugOrder { ..order, effort: Effort { ..order.effort, force: 0 } })
  }

  given.tugs.sort_by(order => order.tug)
  checked(job, job.wind, Plan { orders: given, is_held: holding is not none })
}

// Decides whether these posts can hold the job's own weather. The solver would use tugs to cancel
// even a negligible force, so this first tries doing without them.
pub fn holding_answer(job: Job, available: [Post]) -> Answer? {
  search.lightest_load(job, [], job.wind) else search.lightest_load(job, available, job.wind)
}

// Gives the tugs that have no work the free stations that would help most if the wind rose, and
// then any other free ones.
fn standing_by(job: Job, working: [TugOrder]) -> List<TugOrder> {
  free = posts.all_posts(job).filter(post => is_free(post, working))
  if free.is_empty() { return [] }
  gale = Flow { ..job.wind, speed_kn: loads.top_speed_kn }
  var wanted = List<Post>()
  if search.strongest_wind(job, posts_on_station(job, working) + free, gale) is some(strongest) {
    wanted = strongest.posts().filter(post => free.has(post))
  }

  var waiting = List<TugOrder>()
  for post in wanted + free {
    if not is_free(post, waiting) { continue }
    effort = Effort { heading: (post.sector.start + post.sector.end) * 500 % 360_000, force: 0 }
    waiting.push(TugOrder { tug: post.tug, station: post.station, action: post.action, effort })
  }

  waiting
}

fn is_free(post: Post, given: [TugOrder]) -> Bool {
  given.all(order => order.tug != post.tug and order.station != post.station)
}

// Returns the posts that these tugs can take without leaving their stations.
pub fn posts_on_station(job: Job, given: [TugOrder]) -> List<Post> {
  posts.all_posts(job).filter(post => {
    given.any(order => order.tug == post.tug and order.station == post.station)
  })
}

// The search only cares about the hardest-worked tug, so the others may be fighting each other.
// The result's `load` is the lightest at which these posts come as close to holding her.
fn without_waste(job: Job, found: Answer) -> Answer {
  chosen = found.posts()
  lightest = balance.solve(job, chosen, Question { goal: :lightest_load, wind: job.wind })
  max_load = min(lightest.load, 1.0)
  eased = balance.solve(job, chosen, Question { goal: :least_effort, wind: job.wind, max_load })

  // A tiny `max_load` can be lost in the solver's noise.
  if found.is_held() and not eased.is_held() { return found }
  Answer { ..eased, load: lightest.load }
}

// It's better to stop than to give a pilot an answer that breaks a rule.
fn checked(job: Job, wind: Flow, take plan: Plan) -> Plan {
  claim orders.keeps_rules(job, result.orders)
  claim if result.is_held { result.orders.hold_the_ship(job, wind) }

  if not plan.orders.are_safe(job) { panic("the solver's answer breaks a limit") }
  if plan.is_held and not plan.orders.hold_the_ship(job, wind) {
    panic("the solver's answer doesn't balance")
  }

  plan
}

pub fn orders_of(answer: Answer) -> Orders {
  tugs = answer.work.map(one => {
    Post { tug, station, action, .. } = one.post
    TugOrder { tug, station, action, effort: effort_of(one.force) }
  })

  Orders { tugs, thrusters: answer.thrusts.map(effort_of) }
}

fn effort_of(force: Force) -> Effort {
  Effort {
    heading: angles.heading_of(force.x, force.y),
    force: Tonnes.from_float(force.length(), :half_even) else panic("a force is within its limit"),
  }
}
