// Balances the weather with a given list of posts, as a linear program.
//
// A tug may be split among its posts here, and a station shared. That can only flatter the answer,
// so it's a bound for the search, and it's the true answer if no two posts in it clash.
//
// A force is mixed from forces at whole degrees. Between two of them, that gives away at most
// 0.004% of a tug's pull.
import vectors { Vec2, vec2 }
import ./angles { Sector }
import ./job { Drive, Job }
import ./loads { Flow, Load, Point }
import ./posts { Post }
import ./simplex { Column, Entry, Prices }

pub type Goal = least_unbalanced | lightest_load | least_effort | strongest_wind | weakest_wind

// If the goal is a wind, its speed is chosen from 0 up to that of `wind`. No tug may use more than
// `max_load` of its pull. Up to `may_leave_t` may be left unbalanced if that saves effort.
pub data Question {
  goal: Goal,
  wind: Flow,
  max_load: F64 = 1.0,
  may_leave_t: F64 = 0.0,
  quota: Quota? = none,
} where may_leave_t == 0.0 or goal == :least_effort

// At most `tugs` may work. Each station in `manned` takes a whole one, however little it does.
pub data Quota { tugs: Size, manned: List<Size> = [] } where manned.size <= tugs

// In tonnes, with x forward and y to starboard.
pub type Force = Vec2<F64>

pub data Work { post: Post, force: Force }

// `load` is the hardest-worked tug's share of its pull, and is only found if that's the goal. If
// she isn't held, `lacking` weighs the three parts of a load by the tonnes that they'd make up.
pub data Answer {
  work: List<Work>,
  thrusts: List<Force>,
  wind: Flow,
  load: F64,
  unbalanced_t: F64,
  lacking: Load,
}

// A tenth of a kilogram.
pub const negligible_t = 1e-4

// A gram. Less is the solver's noise, and any more counts as work, since forces that are each
// negligible can add up to one that isn't.
pub const smallest_work_t = 1e-6

pub fn Answer.is_held(self) -> Bool { @leaves_at_most(0.0) }

pub fn Answer.leaves_at_most(self, tonnes: F64) -> Bool { @unbalanced_t <= tonnes + negligible_t }

pub fn Answer.posts(self) -> List<Post> { @work.map(one => one.post) }

// The total force of the tugs and thrusters.
pub fn Answer.effort_t(self) -> F64 {
  @work.sum(one => one.force.length()) + @thrusts.sum(thrust => thrust.length())
}

// What a column stands for. One unit of a tug's or a thruster's column is `force`.
type Unknown =
  | tug(post: Size, force: Force)
  | thruster(index: Size, force: Force)
  | load
  | wind
  | unbalanced(row: Size, sign: F64)

// The rows are, in order:
// - The three balances.
// - The goal's row.
// - A row for each thruster, which keeps it within its thrust.
// - A room row for each tug, each station and any quota, which limits the posts that draw on it.
// - If the goal is the lightest load, a load row for each room row, in the same order. It keeps the
//   total load of those posts within the hardest load, times the room.
type Program {
  job: read Job,
  posts: [Post],
  question: read Question,
  // Each drive comes with the index of its thruster.
  drives: List<(Size, Drive)>,
  // The balances are in this unit, which is the largest force available.
  unit_t: F64,
  // The wind's column is the strongest wind divided by `wind_units`, so that it isn't large.
  strongest_wind: Load,
  wind_units: F64,
}

const balance_rows = 3

// This limits the wind if the goal is a wind, and otherwise what's left unbalanced to save effort.
const goal_row = 3

fn Program.thruster_row(self, thruster: Size) -> Size { goal_row + 1 + thruster }
fn Program.first_room_row(self) -> Size { @thruster_row(@job.ship.thrusters.size) }
fn Program.tug_row(self, tug: Size) -> Size { @first_room_row() + tug }
fn Program.station_row(self, station: Size) -> Size { @tug_row(@job.tugs.size) + station }

fn Program.quota_row(self) -> Size? {
  if @question.quota is none { none } else { @station_row(@job.ship.stations.size) }
}

// Returns none if this post doesn't draw on a quota. At a manned station, its tug is already
// counted.
fn Program.quota_row_for(self, post: Post) -> Size? {
  quota = try @question.quota
  if quota.manned.has(post.station) { none } else { @quota_row() }
}

fn Program.room_rows(self) -> Size {
  @job.tugs.size + @job.ship.stations.size + if @question.quota is none { 0 } else { 1 }
}

fn Program.has_load_rows(self) -> Bool { @question.goal == :lightest_load }
fn Program.load_row(self, room_row: Size) -> Size { room_row + @room_rows() }

// A tug or a station has room for one post, and a quota for as many as it has tugs left.
fn Program.room_in(self, room_row: Size) -> F64 {
  if @question.quota is some(quota) and room_row == @quota_row() {
    F64(quota.tugs - quota.manned.size)
  } else {
    1.0
  }
}

fn Goal.is_a_wind(self) -> Bool { self is :strongest_wind | :weakest_wind }

// If the weather can't be held, this gets as close as it can, and then pursues the goal.
pub fn solve(job: Job, posts: [Post], question: Question) -> Answer {
  program = Program.new(job, posts, question)
  optimum = simplex.minimize<Unknown>(
    program.targets(),
    balance_rows,
    prices => program.best_column(prices),
  )
  program.answer(optimum)
}

fn Program.new(job: Job, posts: [Post], question: Question) -> Program {
  var drives = List<(Size, Drive)>(), unit_t = 1.0
  for index, thruster in job.ship.thrusters {
    for drive in thruster.drives() {
      drives.push((index, drive))
      unit_t = max(unit_t, drive.capacity_t)
    }
  }

  for post in posts { unit_t = max(unit_t, post.capacity_t) }
  strongest_wind = job.wind_load(question.wind)
  wind_units = max(strongest_wind.tonnes(job.ship.length_m) / unit_t, 1.0)
  Program { job, posts, question, drives, unit_t, strongest_wind, wind_units }
}

fn Program.balances(self, load: Load) -> [F64; 3] {
  half_length = @job.ship.length_m / 2.0
  [load.forward / @unit_t, load.starboard / @unit_t, load.moment / half_length / @unit_t]
}

fn Program.targets(self) -> List<F64> {
  fixed = if @question.goal.is_a_wind() {
    @job.current_load()
  } else {
    @job.weather_load(@question.wind)
  }

  var targets = List<F64>()
  targets.extend(@balances(fixed.times(-1.0)))
  targets.push(
    if @question.goal.is_a_wind() { @wind_units } else { @question.may_leave_t / @unit_t }
  )
  targets.grow_by(@job.ship.thrusters.size, 1.0)
  for at in 0..@room_rows() { targets.push(@room_in(@first_room_row() + at)) }
  if @has_load_rows() { targets.grow_by(@room_rows(), 0.0) }
  targets
}

// The cost is for one unit, which is `tonnes` of force.
fn Program.effort_cost(self, tonnes: F64) -> F64 {
  if @question.goal == :least_effort { tonnes / @unit_t } else { 0.0 }
}

// What a tonne is worth at one point on the ship, and the direction in which it's worth most.
data Worth { per_tonne: Force, best_degrees: F64 }

const compass = List.filled_by(721, degrees => {
  vec2(F64(degrees).to_radians().cos(), F64(degrees).to_radians().sin())
})

fn Program.worth_at(self, point: Point, prices: Prices) -> Worth {
  turning = prices.rows[2] / (@job.ship.length_m / 2.0)
  per_tonne =
    vec2(prices.rows[0] - turning * point.y_m, prices.rows[1] + turning * point.x_m) / @unit_t
  Worth { per_tonne, best_degrees: angles.direction_of(per_tonne.x, per_tonne.y) }
}

fn Worth.best_force(self, sector: Sector, tonnes: F64) -> Force {
  compass[sector.closest_to(@best_degrees)] * tonnes
}

// This is the solver's inner loop, and building a column takes an allocation. So it only builds the
// best one, and has the others' gains from `post_gain` and `drive_gain`. Those must agree with
// `column`, or the solver would be offered the wrong column, and might stop before the optimum.
fn Program.best_column(self, prices: Prices) -> Column<Unknown>? {
  ship = @job.ship
  var best: Unknown? = none, best_gain = 0.0
  at_stations = ship.stations.map(station => @worth_at(station.at, prices))
  for index, post in @posts {
    (force, gain) = @post_gain(post, at_stations[post.station], prices)
    if gain > best_gain { (best, best_gain) = (:tug(index, force), gain) }
  }

  for (index, drive) in @drives {
    (force, gain) = @drive_gain(index, drive, prices)
    if gain > best_gain { (best, best_gain) = (:thruster(index, force), gain) }
  }

  if @goal_unknown(prices) is some(unknown) {
    column = @column(unknown)
    if column.gain(prices) > best_gain { return column }
  }

  @column(try best)
}

// Returns the post's best force at these prices, and what the column for that would gain.
fn Program.post_gain(self, post: Post, worth: Worth, prices: Prices) -> (Force, F64) {
  pull_t = F64(@job.tugs[post.tug].pull_t)
  tonnes = min(post.capacity_t, pull_t * @question.max_load)
  force = worth.best_force(post.sector, tonnes)
  (tug_row, station_row) = (@tug_row(post.tug), @station_row(post.station))
  var gain = force.dot(worth.per_tonne)
    + prices.rows[tug_row]
    + prices.rows[station_row]
    - @effort_cost(tonnes) * prices.cost_weight
  if @has_load_rows() {
    gain += tonnes / pull_t
      * (prices.rows[@load_row(tug_row)] + prices.rows[@load_row(station_row)])
  }

  if @quota_row_for(post) is some(quota_row) {
    gain += prices.rows[quota_row]
    if @has_load_rows() { gain += tonnes / pull_t * prices.rows[@load_row(quota_row)] }
  }

  (force, gain)
}

// Returns the drive's best force at these prices, and what the column for that would gain.
fn Program.drive_gain(self, thruster: Size, drive: Drive, prices: Prices) -> (Force, F64) {
  worth = @worth_at(@job.ship.thrusters[thruster].at, prices)
  force = worth.best_force(drive.sector, drive.capacity_t)
  gain = force.dot(worth.per_tonne)
    + prices.rows[@thruster_row(thruster)]
    - @effort_cost(drive.capacity_t) * prices.cost_weight
  (force, gain)
}

fn Program.goal_unknown(self, prices: Prices) -> Unknown? {
  match @question.goal {
    :lightest_load => :load
    :strongest_wind | :weakest_wind => :wind
    :least_effort if @question.may_leave_t > 0.0 => {
      row = try prices.rows[..balance_rows].find_max_by(price => price.abs())
      :unbalanced(row, prices.rows[row].sign())
    }
    :least_unbalanced | :least_effort => none
  }
}

fn Program.column(self, unknown: Unknown) -> Column<Unknown> {
  match unknown {
    :tug(index, force) => {
      post = @posts[index]
      var entries = @force_entries(@job.ship.stations[post.station].at, force)
      load = force.length() / F64(@job.tugs[post.tug].pull_t)
      @draw_on(edit entries, @tug_row(post.tug), load)
      @draw_on(edit entries, @station_row(post.station), load)
      if @quota_row_for(post) is some(quota_row) { @draw_on(edit entries, quota_row, load) }
      Column { tag: unknown, cost: @effort_cost(force.length()), entries }
    }
    :thruster(index, force) => {
      var entries = @force_entries(@job.ship.thrusters[index].at, force)
      entries.push(Entry { row: @thruster_row(index), amount: 1.0 })
      Column { tag: unknown, cost: @effort_cost(force.length()), entries }
    }
    :load => {
      entries = List.filled_by(@room_rows(), at => {
        room_row = @first_room_row() + at
        Entry { row: @load_row(room_row), amount: -@room_in(room_row) }
      })

      Column { tag: unknown, cost: 1.0, entries }
    }
    :wind => {
      var entries = @load_entries(@strongest_wind.times(1.0 / @wind_units))
      entries.push(Entry { row: goal_row, amount: 1.0 })
      Column {
        tag: unknown,
        cost: if @question.goal == :weakest_wind { 1.0 } else { -1.0 },
        entries,
      }
    }
    :unbalanced(row, sign) => Column {
      tag: unknown,
      cost: 0.0,
      entries: [Entry { row, amount: sign }, Entry { row: goal_row, amount: 1.0 }],
    }
  }
}

// Counts a post against a tug, a station or the quota. `load` is its share of its tug's pull.
fn Program.draw_on(self, edit entries: List<Entry>, room_row: Size, load: F64) {
  entries.push(Entry { row: room_row, amount: 1.0 })
  if @has_load_rows() {
    entries.push(Entry { row: @load_row(room_row), amount: load })
  }
}

fn Program.force_entries(self, at: Point, force: Force) -> List<Entry> {
  moment = vec2(at.x_m, at.y_m).cross(force)
  @load_entries(Load { forward: force.x, starboard: force.y, moment })
}

fn Program.load_entries(self, load: Load) -> List<Entry> {
  amounts = @balances(load)
  List.filled_by(balance_rows, row => Entry { row, amount: amounts[row] })
}

fn Program.answer(self, optimum: simplex.Optimum<Unknown>) -> Answer {
  var forces = List.filled(@posts.size, Force.zero())
  var thrusts = List.filled(@job.ship.thrusters.size, Force.zero())
  var load = 0.0, wind_share = if @question.goal.is_a_wind() { 0.0 } else { 1.0 }
  var unbalanced = optimum.missed
  for (unknown, value) in optimum.values {
    match unknown {
      :tug(index, force) => forces[index] += force * value
      :thruster(index, force) => thrusts[index] += force * value
      :load => load = value
      :wind => wind_share = value / @wind_units
      :unbalanced(_, _) => unbalanced += value
    }
  }

  // The solver may miss the wind that was asked for by a little, either way.
  if wind_share > 1.0 - 1e-8 { wind_share = 1.0 }

  work = List.filled_by(@posts.size, index => Work { post: @posts[index], force: forces[index] })
  prices = optimum.missed_prices.rows
  Answer {
    work: work.filter(one => one.force.length() > smallest_work_t),
    thrusts,
    wind: Flow { ..@question.wind, speed_kn: @question.wind.speed_kn * wind_share.sqrt() },
    load,
    unbalanced_t: unbalanced * @unit_t,
    lacking: Load {
      forward: prices[0],
      starboard: prices[1],
      moment: prices[2] / (@job.ship.length_m / 2.0),
    },
  }
}
