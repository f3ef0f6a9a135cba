// Chooses the tugs' posts, by branch and bound. The linear program gives a bound, but its answer
// may not be a lineup, or may use too many tugs. The search then branches in two, in the first of
// these ways that applies:
// 1. The answer uses more stations than a quota has tugs. One of them is either manned, and takes a
//    whole tug from the quota, or is left empty (`station_over_quota`).
// 2. There are tugs to spare, and it mixes two kinds of work at a station. Either one kind is
//    allowed there, or the other (`split_work`).
// 3. It splits a tug, or shares a station. One post either has priority, or is forbidden
//    (`split_tugs`).
import ./balance { Answer, Question, Quota }
import ./job { Job }
import ./loads { Flow }
import ./posts { Post, can_replace }

// Lineups that differ by less than these count as equally good.
pub const load_tolerance = 0.0005
pub const speed_tolerance_kn = 0.02
const unbalanced_tolerance_t = 0.02
const effort_tolerance_t = 0.1

// With many tugs of nearly the same pull, there are millions of nearly equal lineups. After this
// many steps, a search that has an answer only looks for one that's clearly better. It never gives
// up on finding one.
const patience = 5000
const clear_load_gain = 0.01
pub const clear_speed_ratio = 1.01
const clear_unbalanced_gain_t = 1.0
const clear_effort_gain_t = 1.0

// Returns the answer in which the hardest-worked tug is least loaded, if any holds this wind.
pub fn lightest_load(job: Job, posts: [Post], wind: Flow) -> Answer? {
  best(job, posts, Question { goal: :lightest_load, wind })
}

// Like `lightest_load` in the forecast, but at most this many tugs may work. `known` is such an
// answer, to beat.
pub fn lightest_team(job: Job, posts: [Post], tugs: Size, take known: Answer?) -> Answer? {
  best(job, posts, Question { goal: :lightest_load, wind: job.wind, quota: Quota { tugs } }, known)
}

// Returns the answer that comes closest to holding the ship.
pub fn least_unbalanced(job: Job, posts: [Post]) -> Answer {
  best(job, posts, Question { goal: :least_unbalanced, wind: job.wind })
    else panic("every answer to this question counts")
}

// Returns the answer for the strongest wind that can be held, up to the speed of `top`. That says
// nothing about lighter winds.
pub fn strongest_wind(job: Job, posts: [Post], top: Flow) -> Answer? {
  best(job, posts, Question { goal: :strongest_wind, wind: top })
}

// Returns the answer with the least total force, of those that have no tug above `max_load` and
// come as close to holding the ship as `known`, which is one of them.
pub fn least_effort(job: Job, posts: [Post], max_load: F64, take known: Answer) -> Answer {
  may_leave_t = if known.is_held() { 0.0 } else { known.unbalanced_t }
  best(job, posts, Question { goal: :least_effort, wind: job.wind, max_load, may_leave_t }, known)
    else panic("an answer is only replaced by a better one")
}

fn best(job: Job, posts: [Post], question: Question, take known: Answer? = none) -> Answer? {
  var search = Search { job, question, best: known }
  search.explore(posts)
  search.best
}

type Search { job: read Job, question: Question, best: Answer? = none, steps: Int = 0 }

fn Search.explore(edit self, posts: [Post]) {
  @steps += 1
  bound = balance.solve(@job, posts, @question)
  if not @is_promising(bound) { return }
  if @station_over_quota(bound) is some(station) {
    @explore_manned(posts, station)
    if @is_promising(bound) { @explore(posts.filter(post => post.station != station)) }
  } else if (@split_work(posts, bound) else @split_tugs(posts, bound)) is some((likelier, other)) {
    @explore(likelier)
    if @is_promising(bound) { @explore(other) }
  } else {
    @keep(bound)
  }
}

// If the answer uses more stations than the quota has tugs, returns the busiest that isn't manned.
fn Search.station_over_quota(self, bound: Answer) -> Size? {
  quota = try @question.quota
  var tonnes = Map<Size, F64>()
  for one in bound.work.filter(one => not quota.manned.has(one.post.station)) {
    tonnes.get_or_insert(one.post.station, 0.0) += one.force.length()
  }

  if quota.manned.size + tonnes.size <= quota.tugs { return none }
  tonnes.entry_list().max_by(entry => entry.value)?.key
}

fn Search.explore_manned(edit self, posts: [Post], station: Size) {
  quota = @question.quota else panic("only a quota has stations to man")
  manned = quota.manned + [station]
  @question.quota = Quota { ..quota, manned }
  @explore(posts.filter(post => manned.size < quota.tugs or manned.has(post.station)))
  @question.quota = quota
}

// If the answer mixes two kinds of work at a station, this allows one kind or the other. With tugs
// to spare, forbidding a post at a time would only hand the same mix to each of them in turn.
fn Search.split_work(self, posts: [Post], bound: Answer) -> (List<Post>, List<Post>)? {
  if @question.quota is none and @job.tugs.size <= @job.ship.stations.size { return none }
  (busiest, rival) =
    try most_disputed(bound, (a, b) => a.station == b.station and kind_of(a) != kind_of(b))
  cut = min(kind_of(busiest), kind_of(rival))
  lower = posts.filter(post => post.station != busiest.station or kind_of(post) <= cut)
  upper = posts.filter(post => post.station != busiest.station or kind_of(post) > cut)
  if kind_of(busiest) == cut { (lower, upper) } else { (upper, lower) }
}

// Orders the work at a station: pulling before pushing, and then by the middle of its sector.
fn kind_of(post: Post) -> (Int, Int) { (Int(post.action), post.sector.start + post.sector.end) }

// If the answer splits a tug or shares a station, this gives one post priority or forbids it.
fn Search.split_tugs(self, posts: [Post], bound: Answer) -> (List<Post>, List<Post>)? {
  (disputed, _) = try most_disputed(bound, (a, b) => a.clashes_with(b))
  load = if @question.goal == :lightest_load { bound.load } else { 1.0 }
  post = posts
      .filter(post => is_as_good(@job, posts, load, post, disputed))
      .min_by(post => @job.tugs[post.tug].pull_t)
    else disputed
  (
    posts.filter(other => not other.clashes_with(post)),
    posts.filter(other => not is_as_good(@job, posts, load, post, other)),
  )
}

fn Search.keep(edit self, answer: Answer) {
  // A lower cap makes the bounds tighter where a fitting's rating is what limits a tug.
  if @question.goal == :lightest_load { @question.max_load = min(answer.load, 1.0) }
  @best = answer
}

fn Search.is_promising(self, bound: Answer) -> Bool {
  if @question.goal != :least_unbalanced and not bound.leaves_at_most(@question.may_leave_t) {
    return false
  }

  known = @best else return true
  is_patient = @steps <= patience
  match @question.goal {
    :least_unbalanced => {
      gain = known.unbalanced_t - bound.unbalanced_t
      gain > if is_patient { unbalanced_tolerance_t } else { clear_unbalanced_gain_t }
    }
    :lightest_load => {
      known.load - bound.load > if is_patient { load_tolerance } else { clear_load_gain }
    }
    :strongest_wind => {
      (speed, known_speed) = (bound.wind.speed_kn, known.wind.speed_kn)

      // Falling short of the speed that was asked for would be taken for a gap below the limit.
      if speed == @question.wind.speed_kn { return speed > known_speed }
      speed > known_speed + speed_tolerance_kn
        and (is_patient or speed > known_speed * clear_speed_ratio)
    }
    :least_effort => {
      gain = known.effort_t() - bound.effort_t()
      gain > if is_patient { effort_tolerance_t } else { clear_effort_gain_t }
    }
    :weakest_wind => panic("this is only asked once the posts are chosen")
  }
}

// Returns the busiest post that has a rival in the answer, along with that rival.
fn most_disputed(answer: Answer, are_rivals: fn(Post, Post) -> Bool) -> (Post, Post)? {
  for one in answer.work.sorted_by(one => -one.force.length()) {
    rival = answer.work.first_where(other => are_rivals(one.post, other.post)) else continue
    return (one.post, rival.post)
  }

  none
}

// Is true if any lineup that uses `other` can be matched by swapping its tug with that of `post`,
// given that the hardest-worked tug is at `load` or above. So it is for equal tugs, and where a
// fitting's rating would waste the stronger one. Without this, the search tries every permutation.
fn is_as_good(job: Job, posts: [Post], load: F64, post: Post, other: Post) -> Bool {
  if not post.shares_fitting(other) or post.sector != other.sector { return false }
  pull_t = job.tugs[post.tug].pull_t
  (pull_t == job.tugs[other.tug].pull_t or other.capacity_t <= load * F64(pull_t))
    and can_replace(job, posts, other.tug, post.tug)
}
