// Chooses the tugs and the stations for a booking, by branch and bound. The tugs are placed one at
// a time, and the bounds come from the weaknesses of placings that were tried earlier.
import ./angles { Degrees }
import ./balance { Question }
import ./cover { Cover, rank }
import ./fleet
import ./job { Job }
import ./loads { Flow, Knots }
import ./placing { Place, Placing }
import ./posts { Post, can_replace }
import ./search
import ./weakness { Weakness }

pub data Choice { placing: Placing, limit: Knots? }

// This adds to the tolerance of the limits themselves.
const tolerance_kn = 0.01

// After this many steps for one number of tugs, a placing has to be clearly better, or the first to
// cover.
const usual_patience = 1_000_000

// With fewer tugs than this left to place, trying them all is quicker than a linear program.
const many_waiting = 4

// A lighter wind may be too faint to show a weakness.
const lightest_trial_kn = 1.0

// Returns the best choice of no tugs, of at most one, and so on, up to the first that covers.
pub fn best_by_count(job: Job, asked: Cover, patience: Int = usual_patience) -> List<Choice> {
  var chooser = Chooser.new(job, asked, patience)
  var found: List<Choice> = [chooser.best]
  teams = fleet.choices_worth_trying(job).filter(team => team.size <= job.ship.stations.size)
  while found.size <= job.tugs.size and not asked.is_met_by(chooser.best.limit) {
    chooser.steps = 0
    for team in teams.filter(team => team.size == found.size) {
      chooser.explore(team, chooser.places_for(team))
    }

    found.push(chooser.best)
  }

  found
}

type Chooser {
  job: read Job,
  asked: Cover,
  patience: Int,
  available: List<Post>,
  best: Choice,
  // The directions that have set some placing's limit, latest first. Others seldom do.
  hard: List<Degrees>,
  weaknesses: List<Weakness> = [],
  steps: Int = 0,
}

fn Chooser.new(job: Job, asked: Cover, patience: Int) -> Chooser {
  alone = asked.weakest(placing.apply(job, []))
  best = Choice { placing: [], limit: alone.limit }
  Chooser { job, asked, patience, available: posts.all_posts(job), best, hard: [alone.from] }
}

fn Chooser.places_for(self, team: [Size]) -> List<Place> {
  var places = @available.filter(post => team.has(post.tug)).map(place_of)
  places.dedup()
  places
}

fn place_of(post: Post) -> Place { Place { tug: post.tug, station: post.station } }

// `open` has the place of each tug that's been placed, and those that the `waiting` may still take.
fn Chooser.explore(edit self, waiting: [Size], open: [Place]) {
  if waiting.size >= many_waiting and @rules_out(open) { return }
  tug = waiting.first() else {
    @consider(copy open)
    return
  }

  own = open.filter(place => place.tug == tug)
  @steps += own.size
  bounds = own.map(place => (place, @ceiling(once_placed(open, place))))
  var untried = copy open
  for (place, ceiling) in bounds.sorted_by(bound => -rank(bound.1)) {
    if not @would_improve(ceiling) { break }
    @explore(waiting[1..], once_placed(untried, place))

    // An equal tug would do no better at that station.
    untried.retain(other => other.station != place.station or not @are_equal(tug, other.tug))
  }
}

fn once_placed(open: [Place], taken: Place) -> List<Place> {
  open.filter(
    place => place == taken or (place.tug != taken.tug and place.station != taken.station)
  )
}

fn Chooser.are_equal(self, a: Size, b: Size) -> Bool {
  a == b
    or (@job.tugs[a].pull_t == @job.tugs[b].pull_t
      and can_replace(@job, @available, a, b)
      and can_replace(@job, @available, b, a))
}

// Returns the lowest limit that's worth finding. No tolerance takes that past the gust.
fn Chooser.wanted_kn(self) -> F64 {
  known = @best.limit else return 0.0
  ratio = if @steps <= @patience { 1.0 } else { search.clear_speed_ratio }
  better = max(known + tolerance_kn, known * ratio)
  if known < @asked.gust_kn { min(better, @asked.gust_kn) } else { better }
}

fn Chooser.would_improve(self, limit: Knots?) -> Bool { rank(limit) >= @wanted_kn() }

// Stops at the first weakness that rules these places out.
fn Chooser.ceiling(self, open: [Place]) -> Knots? {
  var lowest: Knots = loads.top_speed_kn
  for known in reverse @weaknesses {
    lowest = min(lowest, try known.ceiling(@job, @asked, open))
    if not @would_improve(lowest) { break }
  }

  lowest
}

// Is true if some hard weather shows that no placing from `open` would improve on the best.
fn Chooser.rules_out(edit self, open: [Place]) -> Bool {
  crews = @crews(open)
  speed_kn = @wanted_kn().clamp(lightest_trial_kn, loads.top_speed_kn)
  for wind in @hard.map(from => Flow { from, speed_kn }) + [Flow { from: 0, speed_kn: 0.0 }] {
    for crew in crews {
      answer = balance.solve(@job, crew, Question { goal: :least_unbalanced, wind })
      if answer.is_held() { continue }
      found = Weakness.new(@job, @asked, @available, answer.lacking)
      is_telling = not @would_improve(found.ceiling(@job, @asked, open))
      if is_telling { @weaknesses.push(found) }
      if is_telling or wind.speed_kn <= @wanted_kn() { return true }
    }
  }

  false
}

// Returns the posts that are left after each loss, or with no spare, all of them.
fn Chooser.crews(self, open: [Place]) -> List<List<Post>> {
  all = @available.filter(post => open.has(place_of(post)))
  if not @asked.has_spare { return [all] }
  open.chunks_by(place => place.tug).map(lost => all.filter(post => post.tug != lost[0].tug))
}

// A linear program may have a tug push and pull at once, so this is the stricter test.
fn Chooser.holds_hard_winds(self, chosen: Placing) -> Bool {
  crews = @crews(chosen)
  speed_kn = min(@wanted_kn(), loads.top_speed_kn)
  @hard.all(
    from => crews.all(crew => search.holding(@job, crew, Flow { from, speed_kn }) is not none)
  )
}

// The cheapest tests come first, and few placings pass them.
fn Chooser.consider(edit self, take chosen: Placing) {
  if @rules_out(chosen) or not @holds_hard_winds(chosen) { return }
  placed = placing.apply(@job, chosen)
  if not @hard.all(from => @would_improve(@asked.limit_from(placed, from))) { return }
  weakest = @asked.weakest(placed)
  @hard = [weakest.from] + @hard.filter(from => from != weakest.from)
  if rank(weakest.limit) > rank(@best.limit) {
    @best = Choice { placing: chosen, limit: weakest.limit }
  }
}
