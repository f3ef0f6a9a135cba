// Chooses the tugs' posts, by branch and bound. The linear program may split a tug or share a
// station. Where it does, the search tries giving one post priority, and then forbidding it.
import ./balance { Answer, Question }
import ./job { Job }
import ./loads { Flow }
import ./posts { Post, can_replace }

// Placings that differ by less than these count as equally good.
pub const load_tolerance = 0.0005
pub const speed_tolerance_kn = 0.02
const unbalanced_tolerance_t = 0.02
const effort_tolerance_t = 0.1

// With many tugs of nearly the same pull, there are millions of nearly equal placings. After this
// many steps, a search that has an answer only looks for one that's clearly better. It never gives
// up on finding one.
const patience = 5000
const clear_load_gain = 0.01
pub const clear_speed_ratio = 1.01
const clear_unbalanced_gain_t = 1.0
const clear_effort_gain_t = 1.0

// Returns the answer in which the hardest-worked tug is least loaded, if any holds the ship with
// no tug above `max_load`.
pub fn lightest_load(job: Job, posts: [Post], max_load: F64 = 1.0) -> Answer? {
  best(job, posts, Question { goal: :lightest_load, wind: job.wind, max_load })
}

// Returns an answer that holds this wind, if there is one.
pub fn holding(job: Job, posts: [Post], wind: Flow) -> Answer? {
  best(job, posts, Question { goal: :lightest_load, wind })
}

// Returns the answer that comes closest to holding the ship.
pub fn least_unbalanced(job: Job, posts: [Post]) -> Answer {
  best(job, posts, Question { goal: :least_unbalanced, wind: job.wind })
    else panic("every answer to this question counts")
}

// Returns the answer for the strongest wind that can be held, up to the speed of `top`. That says
// nothing about lighter winds.
pub fn strongest_wind(job: Job, posts: [Post], top: Flow) -> Answer? {
  best(job, posts, Question { goal: :strongest_wind, wind: top })
}

// Returns the answer with the least total force, of those that have no tug above `max_load` and
// come as close to holding the ship as `known`, which is one of them.
pub fn least_effort(job: Job, posts: [Post], max_load: F64, take known: Answer) -> Answer {
  may_leave_t = if known.is_held() { 0.0 } else { known.unbalanced_t }
  best(job, posts, Question { goal: :least_effort, wind: job.wind, max_load, may_leave_t }, known)
    else panic("an answer is only replaced by a better one")
}

fn best(job: Job, posts: [Post], question: Question, take known: Answer? = none) -> Answer? {
  var search = Search { job, question, best: known }
  search.explore(posts)
  search.best
}

type Search { job: read Job, question: Question, best: Answer? = none, steps: Int = 0 }

fn Search.explore(edit self, posts: [Post]) {
  @steps += 1
  bound = balance.solve(@job, posts, @question)
  if not @is_promising(bound) { return }
  disputed = most_disputed(bound) else {
    @keep(bound)
    return
  }

  load = if @question.goal == :lightest_load { bound.load } else { 1.0 }
  post = posts
      .filter(post => is_as_good(@job, posts, load, post, disputed))
      .min_by(post => @job.tugs[post.tug].pull_t)
    else disputed
  @explore(posts.filter(other => not other.clashes_with(post)))
  if @is_promising(bound) {
    @explore(posts.filter(other => not is_as_good(@job, posts, load, post, other)))
  }
}

fn Search.keep(edit self, answer: Answer) {
  // A lower cap makes the bounds tighter where a fitting's rating is what limits a tug.
  if @question.goal == :lightest_load { @question.max_load = min(answer.load, 1.0) }
  @best = answer
}

fn Search.is_promising(self, bound: Answer) -> Bool {
  if @question.goal != :least_unbalanced and not bound.leaves_at_most(@question.may_leave_t) {
    return false
  }

  known = @best else return true
  is_patient = @steps <= patience
  match @question.goal {
    :least_unbalanced => {
      gain = known.unbalanced_t - bound.unbalanced_t
      gain > if is_patient { unbalanced_tolerance_t } else { clear_unbalanced_gain_t }
    }
    :lightest_load => {
      known.load - bound.load > if is_patient { load_tolerance } else { clear_load_gain }
    }
    :strongest_wind => {
      (speed, known_speed) = (bound.wind.speed_kn, known.wind.speed_kn)

      // Falling short of the speed that was asked for would be taken for a gap below the limit.
      if speed == @question.wind.speed_kn { return speed > known_speed }
      speed > known_speed + speed_tolerance_kn
        and (is_patient or speed > known_speed * clear_speed_ratio)
    }
    :least_effort => {
      gain = known.effort_t() - bound.effort_t()
      gain > if is_patient { effort_tolerance_t } else { clear_effort_gain_t }
    }
    :weakest_wind => panic("this is only asked once the posts are chosen")
  }
}

// Of the posts that clash with another in the answer, returns the one that does the most work.
fn most_disputed(answer: Answer) -> Post? {
  disputed = answer.work.filter(one => answer.work.any(other => other.post.clashes_with(one.post)))
  disputed.max_by(one => one.force.length())?.post
}

// Is true if any placing that uses `other` can be matched by swapping its tug with that of `post`,
// given that the hardest-worked tug is at `load` or above. So it is for equal tugs, and where a
// fitting's rating would waste the stronger one. Without this, the search tries every permutation.
fn is_as_good(job: Job, posts: [Post], load: F64, post: Post, other: Post) -> Bool {
  if not post.shares_fitting(other) or post.sector != other.sector { return false }
  pull_t = job.tugs[post.tug].pull_t
  (pull_t == job.tugs[other.tug].pull_t or other.limit_t <= load * F64(pull_t))
    and can_replace(job, posts, other.tug, post.tug)
}
