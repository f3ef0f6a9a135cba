// Chooses the tugs and the stations for a booking, by branch and bound. The tugs are placed or left
// out one at a time, and the bounds come from the weaknesses of placings that were tried earlier.
import ./angles { Degrees }
import ./balance { Question }
import ./cover { Cover }
import ./fleet
import ./job { Job }
import ./limits { rank }
import ./loads { Flow, Knots }
import ./placing { Draft, Place, Placing }
import ./posts { Post, can_replace, can_take_over }
import ./search
import ./weakness { Weakness }

pub data Choice { placing: Placing, limit: Knots? }

// This adds to the tolerance of the limits themselves.
const tolerance_kn = 0.01

// After this many steps for one number of tugs, a placing has to be clearly better, or the first to
// cover.
const usual_patience = 1_000_000

// With fewer tugs than this left to place, trying them all is quicker than a linear program.
const many_waiting = 4

// A lighter wind may be too faint to show a weakness.
const lightest_trial_kn = 1.0

// Returns the best choice of no tugs, of at most one, and so on, up to the first that covers.
pub fn best_by_count(job: Job, asked: Cover, patience: Int = usual_patience) -> List<Choice> {
  var chooser = Chooser.new(job, asked, patience)
  var found: List<Choice> = [chooser.best]
  standings = fleet.standings_of(job)
  while found.size <= job.tugs.size and not asked.is_met_by(chooser.best.limit) {
    chooser.steps = 0
    open = chooser.places_strongest_first(fleet.contenders(standings, found.size))
    chooser.explore(Draft { open, room: found.size })
    found.push(chooser.best)
  }

  found
}

type Chooser {
  job: read Job,
  asked: Cover,
  patience: Int,
  available: List<Post>,
  best: Choice,
  // The directions that have set some placing's limit, latest first. Others seldom do.
  hard: List<Degrees>,
  weaknesses: List<Weakness> = [],
  steps: Int = 0,
}

fn Chooser.new(job: Job, asked: Cover, patience: Int) -> Chooser {
  alone = asked.weakest(placing.apply(job, []))
  best = Choice { placing: [], limit: alone.limit }
  Chooser { job, asked, patience, available: posts.all_posts(job), best, hard: [alone.from] }
}

fn Chooser.places_strongest_first(self, tugs: [Size]) -> List<Place> {
  var places = tugs
    .sorted_by(tug => -@job.tugs[tug].pull_t)
    .flat_map(tug => @available.filter(post => post.tug == tug).map(place_of))
  places.dedup()
  places
}

fn place_of(post: Post) -> Place { Place { tug: post.tug, station: post.station } }

// Tries the next tug at each of its stations, and then leaves it out.
fn Chooser.explore(edit self, draft: Draft) {
  if draft.room == 0 {
    @consider(copy draft.taken)
    return
  }

  if draft.is_short() or (draft.room >= many_waiting and @rules_out(draft)) { return }
  tug = draft.open[0].tug
  own = draft.open.filter(place => place.tug == tug)
  @steps += own.size
  bounds = own.map(place => (place, @ceiling(draft.once_taken(place))))
  var untried = Draft { ..draft, open: copy draft.open[own.size..] }
  for (place, ceiling) in bounds.sorted_by(bound => -rank(bound.1)) {
    if not @would_improve(ceiling) { break }
    @explore(untried.once_taken(place))

    // An equal tug would do no better at that station.
    untried.open.retain(other => other.station != place.station or not @are_equal(tug, other.tug))
  }

  if not untried.is_short() { @explore_without(tug, untried) }
}

// Once a tug is left out, another is only worth a station where it can do something that this one
// can't. The strongest come first, so that soon rules out most of a large fleet.
fn Chooser.explore_without(edit self, tug: Size, take draft: Draft) {
  own = @available.filter(post => post.tug == tug)
  unmatched = @available.filter(post => not can_take_over(@job, own, tug, post))
  worthwhile = Set.of(unmatched.map(place_of))
  draft.open.retain(place => worthwhile.has(place))
  if @would_improve(@ceiling(draft)) { @explore(draft) }
}

fn Chooser.are_equal(self, a: Size, b: Size) -> Bool {
  a == b
    or (@job.tugs[a].pull_t == @job.tugs[b].pull_t
      and can_replace(@job, @available, a, b)
      and can_replace(@job, @available, b, a))
}

// Returns the lowest limit that's worth finding. No tolerance takes that past the gust.
fn Chooser.wanted_kn(self) -> F64 {
  known = @best.limit else return 0.0
  ratio = if @steps <= @patience { 1.0 } else { search.clear_speed_ratio }
  better = max(known + tolerance_kn, known * ratio)
  if known < @asked.gust_kn { min(better, @asked.gust_kn) } else { better }
}

fn Chooser.would_improve(self, limit: Knots?) -> Bool { rank(limit) >= @wanted_kn() }

// Stops at the first weakness that rules this draft out.
fn Chooser.ceiling(self, draft: Draft) -> Knots? {
  var lowest: Knots = loads.top_speed_kn
  for known in reverse @weaknesses {
    lowest = min(lowest, try known.ceiling(@job, @asked, draft))
    if not @would_improve(lowest) { break }
  }

  lowest
}

// Is true if some hard weather shows that no placing from this draft would improve on the best.
fn Chooser.rules_out(edit self, draft: Draft) -> Bool {
  crews = @crews(draft)
  speed_kn = @wanted_kn().clamp(lightest_trial_kn, loads.top_speed_kn)
  for wind in @hard.map(from => Flow { from, speed_kn }) + [Flow { from: 0, speed_kn: 0.0 }] {
    for crew in crews {
      answer = balance.solve(@job, crew, Question { goal: :least_unbalanced, wind })
      if answer.is_held() { continue }
      found = Weakness.new(@job, @asked, @available, answer.lacking)
      is_telling = not @would_improve(found.ceiling(@job, @asked, draft))
      if is_telling { @weaknesses.push(found) }
      if is_telling or wind.speed_kn <= @wanted_kn() { return true }
    }
  }

  false
}

// Returns the posts that are left after each loss, or with no spare, all of them. Any tug's loss
// gives a true bound, so this only tries the first ones that would fill the draft.
fn Chooser.crews(self, draft: Draft) -> List<List<Post>> {
  places = draft.taken + draft.open
  all = @available.filter(post => places.has(place_of(post)))
  if not @asked.has_spare { return [all] }
  tugs = places.chunks_by(place => place.tug).map(own => own[0].tug)
  tugs[..draft.taken.size + draft.room].sorted().map(lost => all.filter(post => post.tug != lost))
}

// A linear program may have a tug push and pull at once, so this is the stricter test.
fn Chooser.holds_hard_winds(self, chosen: Placing) -> Bool {
  crews = @crews(Draft { taken: chosen })
  speed_kn = min(@wanted_kn(), loads.top_speed_kn)
  @hard.all(
    from => crews.all(crew => search.lightest_load(@job, crew, Flow { from, speed_kn }) is not none)
  )
}

// The cheapest tests come first, and few placings pass them.
fn Chooser.consider(edit self, take chosen: Placing) {
  if @rules_out(Draft { taken: chosen }) or not @holds_hard_winds(chosen) { return }
  placed = placing.apply(@job, chosen)
  if not @hard.all(from => @would_improve(@asked.limit_from(placed, from))) { return }
  weakest = @asked.weakest(placed)
  @hard = [weakest.from] + @hard.filter(from => from != weakest.from)
  if rank(weakest.limit) > rank(@best.limit) {
    @best = Choice { placing: chosen, limit: weakest.limit }
  }
}
