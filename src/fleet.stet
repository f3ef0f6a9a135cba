// How many tugs to order, and which.
import parallel
import ./chart { Row }
import ./job { Job, Name }
import ./limits
import ./orders { Orders }
import ./plan { Plan }
import ./posts
import ./search

// The best tugs of some number. `limits` is for the job's wind direction, with them on the stations
// that their own plan gives them.
pub data Team { names: List<Name>, hardest_load: F64, limits: Row }

// Some number of tugs holds her just when the plan does, and then so does any greater number. That
// number is 0 just when the plan has no work for them.
pub spec fn agrees_with(best: Plan, teams: [Team?]) -> Bool {
  teams.size > 0
    and (any team in teams { team is not none }) == best.is_held
    and (teams[0] is not none) == (best.is_held and not best.orders.have_tugs_working())
    and every count in 1..teams.size { teams[count - 1] is none or teams[count] is not none }
}

// Returns the best team of no tugs, of one tug, and so on, or none for a number that can't hold.
// `best` is the plan for all of the job's tugs.
pub fn best_teams(job: Job, best: Plan) -> List<Team?> {
  require best.orders.are_safe(job)

  claim result.size == job.tugs.size + 1 and agrees_with(best, result)

  if not best.is_held { return List.filled(job.tugs.size + 1, none) }
  choices = choices_worth_trying(job)
  var teams = parallel.filled_by(job.tugs.size, count => {
    if count == 0 {
      none
    } else {
      best_team(job, choices.filter(choice => choice.size == count))
    }
  })

  teams.push(team_of(job, best.orders))
  if not best.orders.have_tugs_working() {
    teams[0] = team_of(Job { ..job, tugs: [] }, Orders { ..best.orders, tugs: [] })
  }

  // If she's only just held, two searches may decide differently. An extra tug can always stand
  // off.
  for count in 1..teams.size {
    if teams[count] is none { teams[count] = teams[count - 1] }
  }

  teams
}

pub fn Team.survives_a_lull(self, job: Job) -> Bool {
  claim result == limits.is_at_most(job.wind.speed_kn, @limits.limit)

  not @limits.falls_short_of(job.wind.speed_kn)
}

pub fn Team.survives_a_loss(self, job: Job) -> Bool {
  @limits.limit_after_loss() is some(speed) and speed >= job.wind.speed_kn
}

fn best_team(job: Job, choices: [List<Size>]) -> Team? {
  var best: Job? = none, max_load = 1.0
  for choice in choices {
    smaller = Job { ..job, tugs: choice.sorted().map(tug => job.tugs[tug]) }
    answer = search.lightest_load(smaller, posts.all_posts(smaller), max_load) else continue
    best = smaller
    max_load = answer.load - search.load_tolerance
    if max_load < 0.0 { break }
  }

  chosen = try best
  own = plan.make(chosen)
  if own.is_held { team_of(chosen, own.orders) } else { none }
}

fn team_of(chosen: Job, given: Orders) -> Team {
  claim chart.is_backed(chosen, plan.posts_on_station(chosen, given.tugs), result.limits)

  Team {
    names: chosen.tugs.map(tug => tug.name),
    hardest_load: given.hardest_load(chosen),
    limits: chart.row(chosen, plan.posts_on_station(chosen, given.tugs), chosen.wind.from),
  }
}

// Lists sets of tugs, apart from those that pass over a tug for one that's no better.
pub fn choices_worth_trying(job: Job) -> List<List<Size>> {
  available = posts.all_posts(job)
  ranked = posts.best_tugs_first(job, available)
  var choices: List<List<Size>> = [[]]
  for rank, tug in ranked {
    betters = ranked[..rank].filter(better => posts.can_replace(job, available, better, tug))
    ready = choices.filter(choice => betters.all(better => choice.has(better)))
    choices.append(ready.map(choice => choice + [tug]))
  }

  choices
}
