// The strongest wind that the tugs can withstand, along with the job's current.
import ./angles { Degrees }
import ./balance { Answer, Question }
import ./job { Job }
import ./loads { Flow, Knots }
import ./plan
import ./posts { Post, best_tugs_first, can_replace, stands_in_for }
import ./ranges { Case, Hold, Range, holds_between }
import ./search { speed_tolerance_kn }

// A limit of none is printed as a dash, and is below every speed, even a calm. The code compares
// limits by this rank, and the claims by `is_at_most`.
pub fn rank(limit: Knots?) -> F64 { limit else -1.0 }

pub spec fn is_at_most(low: Knots?, high: Knots?) -> Bool {
  if low is some(speed) { high is some(top) and speed <= top }
}

pub fn reaches(limit: Knots?, speed_kn: Knots) -> Bool {
  claim result == is_at_most(speed_kn, limit)

  rank(limit) >= speed_kn
}

pub fn lower(a: Knots?, b: Knots?) -> Knots? {
  claim result == if is_at_most(a, b) { a } else { b }

  if rank(a) <= rank(b) { a } else { b }
}

// Returns the speed up to which every wind from this direction can be held. Returns none if
// the current can't be held in a calm.
pub fn wind_limit(job: Job, posts: [Post], from: Degrees) -> Knots? {
  claim withstands(job, posts, from, result)

  case = Case { job, posts, from }
  limit = try unbroken_limit(case)
  forecast = job.wind.speed_kn
  if not job.is_forecast_from(from) or forecast <= limit { return limit }

  // The limit has to agree with the verdict, so this asks for the verdict's own answer, which does
  // without tugs if it can. Unlike the search for a limit, that may leave a negligible force
  // unbalanced, so it may hold a forecast that's well above the limit.
  holding = plan.holding_answer(job, posts)
  if holds_down_to(case, holding, forecast, limit) { forecast } else { limit }
}

// Like `wind_limit`, but the search's tolerance never leaves it just short of a gust that's held.
pub fn limit_for_gust(job: Job, posts: [Post], from: Degrees, gust_kn: Knots) -> Knots? {
  claim withstands(job, posts, from, result)

  limit = try wind_limit(job, posts, from)
  is_just_short = limit < gust_kn <= limit * search.clear_speed_ratio + speed_tolerance_kn
  if not is_just_short { return limit }

  // No verdict is printed for the gust, so there's none to agree with, and one search will do.
  case = Case { job, posts, from }
  holding = search.lightest_load(job, posts, case.wind(gust_kn))
  if holds_down_to(case, holding, gust_kn, limit) { gust_kn } else { limit }
}

// Is true if a limit may be raised to `speed_kn`. `holding` is the answer for that wind, if it's
// held, and its posts have to leave no gap above the limit.
fn holds_down_to(case: Case, holding: Answer?, speed_kn: Knots, limit: Knots) -> Bool {
  claim if result { holds_between(case, limit, speed_kn) }

  found = holding else return false
  lowest_held(case, found, Hold { speed_kn, orders: plan.orders_of(found) }) <= limit
}

// A wind can help against the current, and a tug can't work every way from every post, so there may
// be gaps among the speeds that can be held. One choice of posts holds an unbroken range of them.
// So this works down to a calm a range at a time, and lowers the limit at each gap.
fn unbroken_limit(case: Case) -> Knots? {
  claim if result is some(limit) { holds_between(case, 0.0, limit) }

  _ = try strongest_up_to(case, 0.0)
  strongest = try strongest_up_to(case, loads.top_speed_kn)
  var limit = strongest.wind.speed_kn
  var lowest = lowest_held(case, strongest, hold_of(strongest))
  var step = speed_tolerance_kn
  while lowest > 0.0 {
    invariant holds_between(case, lowest, limit)

    just_below = max(lowest - step, 0.0)
    next = try strongest_up_to(case, just_below)
    if hold_at(case, next.posts(), lowest) is some(joint) {
      lowest = lowest_held(case, next, joint)
    } else if next.wind.speed_kn < just_below or step < smallest_step_kn {
      limit = next.wind.speed_kn
      lowest = lowest_held(case, next, hold_of(next))
    } else {
      // The step has passed over something narrow, which may be a gap or another range.
      step /= 4.0
      continue
    }

    step = speed_tolerance_kn
  }

  limit
}

const smallest_step_kn = 1e-6

fn strongest_up_to(case: Case, top: Knots) -> Answer? {
  search.strongest_wind(case.job, case.posts, case.wind(top))
}

fn hold_of(answer: Answer) -> Hold {
  Hold { speed_kn: answer.wind.speed_kn, orders: plan.orders_of(answer) }
}

fn hold_at(case: Case, chosen: [Post], speed_kn: Knots) -> Hold? {
  question = Question { goal: :least_unbalanced, wind: case.wind(speed_kn) }
  answer = balance.solve(case.job, chosen, question)
  if answer.is_held() { Hold { speed_kn, orders: plan.orders_of(answer) } } else { none }
}

// Returns how far the wind can drop from `highest` before the tugs need other posts than those in
// `found`. That's never above the wind of `found`.
fn lowest_held(case: Case, found: Answer, highest: Hold) -> Knots {
  claim holds_between(case, result, highest.speed_kn)

  chosen = found.posts()
  weakest = Question { goal: :weakest_wind, wind: found.wind }
  lowest = hold_at(case, chosen, 0.0) else hold_of(balance.solve(case.job, chosen, weakest))
  range = Range { posts: copy chosen, lowest, highest }
  if not range.is_safe(case) { panic("the solver's range of winds breaks a rule") }
  range.lowest.speed_kn
}

// The limit when the tug that would be missed most is lost.
pub data Loss { tug: Size, limit: Knots? }

// Lists the tugs that have a post, apart from any whose loss is no worse than a better tug's.
fn tugs_to_lose(job: Job, posts: [Post]) -> List<Size> {
  claim every lost in 0..job.tugs.size {
    if posts.any(post => post.tug == lost) {
      any tug in result { tug == lost or stands_in_for(job, posts, tug, lost) }
    }
  }

  ranked = best_tugs_first(job, posts).filter(tug => posts.any(post => post.tug == tug))
  var tried = List<Size>()
  for rank, tug in ranked {
    invariant every lost in ranked[..rank] {
      any better in tried { better == lost or stands_in_for(job, posts, better, lost) }
    }

    if not tried.any(better => can_replace(job, posts, better, tug)) { tried.push(tug) }
  }

  tried
}

pub spec fn withstands(job: Job, posts: [Post], from: Degrees, limit: Knots?) -> Bool {
  if limit is some(speed) { holds_between(Case { job, posts, from }, 0.0, speed) }
}

pub spec fn withstands_a_loss(job: Job, posts: [Post], from: Degrees, limit: Knots?) -> Bool {
  every tug in tugs_to_lose(job, posts) {
    withstands(job, posts.filter(post => post.tug != tug), from, limit)
  }
}

pub proof fn lower_is_withstood(job: Job, posts: [Post], from: Degrees, low: Knots?, high: Knots?) {
  require is_at_most(low, high)

  claim if withstands(job, posts, from, high) { withstands(job, posts, from, low) }
  claim if withstands_a_loss(job, posts, from, high) { withstands_a_loss(job, posts, from, low) }
}

// Returns none if no tug has a post.
pub fn worst_loss(job: Job, posts: [Post], from: Degrees) -> Loss? {
  claim if result is some(loss) {
    withstands_a_loss(job, posts, from, loss.limit)
  } else {
    tugs_to_lose(job, posts).is_empty()
  }

  var losses = List<(Size, Knots)>()
  for done, tug in tugs_to_lose(job, posts) {
    // Each loss so far is listed, with a limit that the tugs left over withstand.
    invariant losses.size == done and every i, loss in losses {
      loss.0 == tugs_to_lose(job, posts)[i]
        and withstands(job, posts.filter(post => post.tug != loss.0), from, loss.1)
    }

    limit = wind_limit(job, posts.filter(post => post.tug != tug), from)
      else return Loss { tug, limit: none }
    losses.push((tug, limit))
  }

  (tug, limit) = try losses.min_by(loss => loss.1)
  Loss { tug, limit }
}
