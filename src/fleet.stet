// How many tugs to order, and which.
import parallel
import ./chart { Row }
import ./job { Job, Name }
import ./limits
import ./orders { Orders }
import ./plan { Plan }
import ./posts { can_replace, can_take_over }
import ./search

// The best tugs of some number. `limits` is for the job's wind direction, with them on the stations
// that their own plan gives them.
pub data Team { names: List<Name>, hardest_load: F64, limits: Row }

// Some number of tugs holds her just when the plan does, and then so does any greater number. That
// number is 0 just when the plan has no work for them.
pub spec fn agrees_with(best: Plan, teams: [Team?]) -> Bool {
  teams.size > 0
    and (any team in teams { team is not none }) == best.is_held
    and (teams[0] is not none) == (best.is_held and not best.orders.have_tugs_working())
    and every count in 1..teams.size { teams[count - 1] is none or teams[count] is not none }
}

// Returns the best team of no tugs, of one tug, and so on, or none for a number that can't hold.
// `best` is the plan for all of the job's tugs.
pub fn best_teams(job: Job, best: Plan) -> List<Team?> {
  require best.orders.are_safe(job)

  claim result.size == job.tugs.size + 1 and agrees_with(best, result)

  if not best.is_held { return List.filled(job.tugs.size + 1, none) }
  standings = standings_of(job)
  var teams = parallel.filled_by(job.tugs.size, count => {
    if count == 0 { none } else { best_team(job, contenders(standings, count), count) }
  })

  teams.push(team_of(job, best.orders))
  if not best.orders.have_tugs_working() {
    teams[0] = team_of(Job { ..job, tugs: [] }, Orders { ..best.orders, tugs: [] })
  }

  // If she's only just held, two searches may decide differently. An extra tug can always stand
  // off.
  for count in 1..teams.size {
    if teams[count] is none { teams[count] = teams[count - 1] }
  }

  teams
}

pub fn Team.survives_a_lull(self, job: Job) -> Bool {
  claim result == limits.is_at_most(job.wind.speed_kn, @limits.limit)

  not @limits.falls_short_of(job.wind.speed_kn)
}

pub fn Team.survives_a_loss(self, job: Job) -> Bool {
  limits.reaches(@limits.limit_after_loss(), job.wind.speed_kn)
}

fn best_team(job: Job, ranked: [Size], count: Size) -> Team? {
  team = if ranked.size == count { copy ranked } else { try least_loaded(job, ranked, count) }
  chosen = Job { ..job, tugs: team.sorted().map(tug => job.tugs[tug]) }
  own = plan.make(chosen)
  if own.is_held { team_of(chosen, own.orders) } else { none }
}

// Returns the `count` of these tugs that hold her with the lightest load. A better tug may raise
// the limits even if it doesn't lower that load, so each post goes to the best that's free for it.
fn least_loaded(job: Job, ranked: [Size], count: Size) -> List<Size>? {
  available = posts.all_posts(job).filter(post => ranked.has(post.tug))
  of_the_best = available.filter(post => ranked[..count].has(post.tug))
  likeliest = search.lightest_load(job, of_the_best, job.wind)
  taken = (try search.lightest_team(job, available, count, likeliest)).posts()
  var team = List<Size>(), idle = ranked.filter(tug => not taken.any(post => post.tug == tug))
  for post in ranked.flat_map(tug => taken.filter(post => post.tug == tug)) {
    free = ranked.filter(tug => tug == post.tug or idle.has(tug))
    best = free.first_where(tug => can_take_over(job, available, tug, post))
      else panic("a post's own tug can take it")
    team.push(best)
    idle = free.filter(tug => tug != best)
  }

  team + idle[..count - team.size]
}

fn team_of(chosen: Job, given: Orders) -> Team {
  claim chart.is_backed(chosen, plan.posts_on_station(chosen, given.tugs), result.limits)

  Team {
    names: chosen.tugs.map(tug => tug.name),
    hardest_load: given.hardest_load(chosen),
    limits: chart.row(chosen, plan.posts_on_station(chosen, given.tugs), chosen.wind.from),
  }
}

// `betters` counts the tugs ahead of this one that can replace it.
pub data Standing { tug: Size, betters: Size }

pub fn standings_of(job: Job) -> List<Standing> {
  available = posts.all_posts(job)
  ranked = posts.best_tugs_first(job, available)
  List.filled_by(ranked.size, rank => Standing {
    tug: ranked[rank],
    betters: ranked[..rank].count(better => can_replace(job, available, better, ranked[rank])),
  })
}

// Lists the tugs, best first, apart from any that has a whole team of this size to replace it.
pub fn contenders(standings: [Standing], count: Size) -> List<Size> {
  standings.filter(one => one.betters < count).map(one => one.tug)
}
