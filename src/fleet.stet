// How many tugs to order, and which.
import parallel
import ./chart { Row }
import ./job { Job, Name }
import ./plan
import ./posts
import ./search

// The best tugs of some number. `limits` is for the job's wind direction, with them on the stations
// that their own plan gives them.
pub data Team { names: List<Name>, hardest_load: F64, limits: Row }

// Returns the best team of no tugs, of one tug, and so on, or none for a number that can't hold.
pub fn best_teams(job: Job) -> List<Team?> {
  choices = choices_worth_trying(job)
  parallel.filled_by(job.tugs.size + 1, count => {
    best_team(job, choices.filter(choice => choice.size == count))
  })
}

pub fn Team.survives_a_loss(self, job: Job) -> Bool {
  @limits.limit_after_loss() is some(speed) and speed >= job.wind.speed_kn
}

fn best_team(job: Job, choices: [List<Size>]) -> Team? {
  var best: Job? = none, max_load = 1.0
  for choice in choices {
    smaller = Job { ..job, tugs: choice.sorted().map(tug => job.tugs[tug]) }
    answer = search.lightest_load(smaller, posts.all_posts(smaller), max_load) else continue
    best = smaller
    max_load = answer.load - search.load_tolerance
    if max_load < 0.0 { break }
  }

  chosen = try best
  given = plan.make(chosen).orders
  Team {
    names: chosen.tugs.map(tug => tug.name),
    hardest_load: given.hardest_load(chosen),
    limits: chart.row(chosen, plan.posts_on_station(chosen, given.tugs), job.wind.from),
  }
}

// Lists sets of tugs, apart from those that pass over a tug for one that's no better.
fn choices_worth_trying(job: Job) -> List<List<Size>> {
  available = posts.all_posts(job)
  tugs = List.filled_by(job.tugs.size, tug => Size(tug))
  betters = tugs.map(tug => tugs.filter(other => posts.outranks(job, available, other, tug)))
  var choices: List<List<Size>> = [[]]

  // In this order, each tug comes after all that outrank it.
  for tug in tugs.sorted_by(tug => betters[tug].size) {
    ready = choices.filter(choice => betters[tug].all(better => choice.has(better)))
    choices.append(ready.map(choice => choice + [tug]))
  }

  choices
}
