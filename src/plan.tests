import random
import ./job { Capacity }
import ./loads { Coefficients, Load }
import ./model { can_hold }
import ./samples { barge, drawn, every_lineup, line, tugs_of }
import ./thrift

fn Plan.efforts(self) -> List<(Int, Tonnes)> {
  @orders.tugs.map(order => (order.effort.heading, order.effort.force))
}

test "two equal tugs share a beam wind" {
  plan = make(barge([line(100.0), line(-100.0)], tugs_of([50, 50])))
  expect plan.is_held and plan.efforts() == [(90_000, 30), (90_000, 30)]
}

test "a tug may use all of its pull, but not a kilogram more" {
  expect make(barge([line(0.0)], tugs_of([60]))).is_held
  expect not make(barge([line(0.0)], tugs_of([59.999]))).is_held
}

test "a towline doesn't push a ship that's blown towards its tug" {
  sample = barge([line(0.0, 225, 315)], tugs_of([100]))
  plan = make(sample)
  expect not plan.is_held and plan.orders.tugs.all(order => order.effort.force == 0)
  expect plan.orders.unbalanced(sample, sample.wind).starboard.is_near(-60.0, 1e-6)
}

test "what a weak fitting can't take is left unbalanced" {
  sample = barge([line(0.0, 0, 180, 25)], tugs_of([100]))
  plan = make(sample)
  expect not plan.is_held and plan.efforts() == [(90_000, 25)]
  expect plan.orders.unbalanced(sample, sample.wind).starboard.is_near(-35.0, 1e-6)
}

test "with no tugs or stations, only a calm is held" {
  var sample = barge([], [])
  expect not make(sample).is_held
  sample.wind.speed_kn = 0.0
  expect make(sample).is_held
}

fn Plan.total_t(self) -> F64 {
  F64(@orders.tugs.sum(order => order.effort.force) + @orders.thrusters.sum(effort => effort.force))
}

test "a tug with pull to spare doesn't fight the thruster, if its station lets it do better" {
  var sample = samples.example()
  sample.wind = Flow { from: 150, speed_kn: 20.0 }
  sample.current = Flow { from: 170, speed_kn: 1.0 }
  sample.ship.thrusters.truncate(1)
  sample.ship.stations = [line(-70.0), line(128.0, 315, 285)]
  sample.tugs = tugs_of([60, 60])
  expect make(sample).total_t().is_near(46.7, 0.1)
}

// A station where a tug can pull to starboard or push to port, but do nothing ahead or astern.
fn abeam(x_m: F64) -> job.Station {
  job.Station { ..line(x_m, 90, 90, 80), push: line(x_m, 270, 270, 80).pull }
}

test "when she isn't held, a tug that would stand by takes over work that it can do with less" {
  var sample = samples.example()
  sample.wind = Flow { from: 20, speed_kn: 15.0 }
  sample.current.speed_kn = 0.0
  sample.ship.thrusters = []
  sample.ship.stations = [abeam(0.0), abeam(-90.0), abeam(-140.0)]
  sample.tugs = tugs_of([40, 70, 40])
  for index, edit tug in sample.tugs {
    tug.attachments = samples.pieces(sample.ship.stations[index], [0, 360])
  }

  plan = make(sample)
  expect not plan.is_held
  expect plan.orders.tugs.map(order => F64(order.effort.force).round_to(1)) == [14.2, 0.0, 3.5]
  expect plan.orders.unbalanced(sample, sample.wind).tonnes(sample.ship.length_m).round_to(1) == 3.3
}

// Once she's no longer turning, each tonne at her very end adds as much to the moment as it takes
// from the sideways force.
test "no force is spent on trading one unbalanced load for an equal one" {
  var sample = samples.example()
  sample.wind = Flow { from: 29, speed_kn: 33.0 }
  sample.current = Flow { from: 172, speed_kn: 2.0 }
  _ = sample.ship.thrusters.remove(0)
  sample.tugs = tugs_of([60, 60])
  plan = make(sample)
  expect not plan.is_held and plan.total_t().is_near(113.3, 0.1)
  expect plan.orders.unbalanced(sample, sample.wind).tonnes(sample.ship.length_m).round_to(1) == 6.7
}

test "in a calm, a tug stands by where it would help if the wind rose" {
  var sample = barge([line(100.0), line(0.0), line(-100.0)], tugs_of([50]))
  sample.wind.speed_kn = 0.0
  expect make(sample).orders.tugs.map(order => (order.station, order.effort.force)) == [(1, 0)]
}

test "a tug goes without a station only if none is free" {
  sample = barge([line(0.0), line(10.0, 270, 270)], tugs_of([70, 5, 5]))
  expect make(sample).orders.tugs.map(order => (order.tug, order.station)) == [(0, 0), (1, 1)]
}

fn random_thrust(thruster: job.Thruster, edit rng: random.Rng) -> Effort {
  (arc, most) = rng.choice(thruster.ranges()) else panic("a thruster can drive some way")
  Effort {
    heading: rng.between(arc.from, arc.end()) % 360 * 1000,
    force: Tonnes.units(most.units * rng.between(0, 2) / 2),
  }
}

// Gives each thruster a random effort, and each tug a random order that keeps the rules, if it
// finds one in a few tries.
fn random_orders(sample: Job, edit rng: random.Rng) -> Orders {
  thrusters = sample.ship.thrusters.map(thruster => random_thrust(thruster, edit rng))
  var given = Orders { tugs: [], thrusters }
  for tug in 0..sample.tugs.size {
    for _ in 0..20 {
      effort = Effort { heading: rng.below(360) * 1000, force: Tonnes(rng.between(1, 4) * 20) }
      action = if rng.chance(0.5) { job.Action.pull } else { :push }
      given.tugs.push(TugOrder {
        tug,
        station: rng.below(sample.ship.stations.size),
        action,
        effort,
      })

      if given.are_safe(sample) { break }
      _ = given.tugs.pop()
    }
  }

  given
}

// Changes the ship so that a wind of 30 knots from some side exactly cancels these orders and the
// current.
fn fit_weather(edit sample: Job, given: Orders) {
  applied = given.unbalanced(sample, Flow { from: 0, speed_kn: 0.0 })
  pressure = 0.5 * 1.225 * (30.0 * 1852.0 / 3600.0).powi(2) / 9806.65
  from = angles.nearest_degree(angles.heading_of(applied.forward, applied.starboard)) % 358 + 1
  Load { forward, starboard, moment } = applied.times(-1.0 / (pressure * 10_000.0))
  row = Coefficients { from, cx: forward, cy: starboard, cn: moment / sample.ship.length_m }
  none_from = Coefficients { from: 0, cx: 0.0, cy: 0.0, cn: 0.0 }
  sample.ship.above_water = loads.Profile {
    front_area_m2: 10_000.0,
    side_area_m2: 10_000.0,
    coefficients: [none_from, row, Coefficients { ..none_from, from: 360 }],
  }

  sample.wind = Flow { from, speed_kn: 30.0 }
}

// The orders come from no solver, so this catches one that gives up or settles too early.
test "weather that some orders hold is held, with no tug worked harder" (seed: Int) {
  var sample = drawn(seed, 4, 6), rng = random.new(seed)
  given = random_orders(sample, edit rng)
  fit_weather(edit sample, given)
  expect given.are_safe(sample) and given.hold_the_ship(sample, sample.wind)

  plan = make(sample)
  expect plan.is_held
  expect plan.orders.hardest_load(sample) <= given.hardest_load(sample) + 0.0006
}

test "a plan that doesn't hold leaves no more unbalanced than random orders do" (seed: Int) {
  var sample = drawn(seed, 4, 6), rng = random.new(seed)
  sample.wind.speed_kn *= 2.0
  length_m = sample.ship.length_m
  left = make(sample).orders.unbalanced(sample, sample.wind).tonnes(length_m)
  for _ in 0..20 {
    other = random_orders(sample, edit rng).unbalanced(sample, sample.wind)
    expect left <= other.tonnes(length_m) + 0.05
  }
}

fn expect_best_by_the_model(sample: Job) {
  plan = make(sample)
  lineups = every_lineup(sample)
  if plan.is_held {
    // The search may settle for 0.0005 more, and whole degrees and kilograms cost a little.
    load = plan.orders.hardest_load(sample)
    expect can_hold(sample, lineups, sample.wind, max_load: load + 0.0001, slack_t: 0.001)
    expect load < 0.0006 or not can_hold(sample, lineups, sample.wind, max_load: load - 0.0006)
  } else {
    left = plan.orders.unbalanced(sample, sample.wind).tonnes(sample.ship.length_m)
    expect not can_hold(sample, lineups, sample.wind, slack_t: max(left - 0.04, 0.0))
  }
}

test "the model finds no lighter load, and leaves no less unbalanced" (seed: Int) {
  expect_best_by_the_model(drawn(seed, 3, 4))
}

// Few drawn jobs are held with everything at work, and nearly all of these are.
test "the model finds no better plan with tugs and thrusters all at work in a current" (seed: Int) {
  var sample = drawn(seed, 3, 4), rng = random.new(seed)
  sample.ship.thrusters = job.ThrusterKind.all.map(kind => samples.drawn_thruster(edit rng, kind))
  sample.current.speed_kn += 0.25
  fit_weather(edit sample, random_orders(sample, edit rng))
  expect_best_by_the_model(sample)
}

test "no other work at the same stations holds her with less force in all" (seed: Int) {
  var sample = drawn(seed, 4, 5), rng = random.new(seed)
  sample.ship.thrusters = job.ThrusterKind.all.map(kind => samples.drawn_thruster(edit rng, kind))
  fit_weather(edit sample, random_orders(sample, edit rng))
  plan = make(sample)
  holding = holding_answer(sample, posts.all_posts(sample)) else panic("the weather fits")
  question = Question { goal: :least_effort, wind: sample.wind, max_load: min(holding.load, 1.0) }
  station_posts = posts_on_station(sample, plan.orders.tugs)
  for lineup in every_lineup(sample) {
    if not lineup.all(post => station_posts.has(post)) { continue }
    other = balance.solve(sample, lineup, question)
    if other.unbalanced_t > 1e-7 { continue }
    expect plan.total_t() <= Plan { orders: orders_of(other), is_held: true }.total_t() + 0.11
  }
}

fn expect_no_waste(sample: Job) {
  plan = make(sample)

  // A kilogram more unbalanced can save tonnes, so the judge is given figures that aren't rounded.
  available = posts.all_posts(sample)
  found = holding_answer(sample, available) else search.least_unbalanced(sample, available)
  exact = balance.solve(sample, found.posts(), Question { goal: :lightest_load, wind: sample.wind })
  left = plan.orders.unbalanced(sample, sample.wind).tonnes(sample.ship.length_m)
  expect left <= exact.unbalanced_t + 0.01
  expect plan.orders.hardest_load(sample) <= exact.load + 0.0001

  station_posts = posts_on_station(sample, plan.orders.tugs)
  for lineup in every_lineup(sample) {
    // A tug with a post may still do nothing, so there's no need to try it without one.
    if lineup.count(post => station_posts.has(post)) < plan.orders.tugs.size { continue }
    least = thrift.least_force(sample, lineup, exact.load, exact.unbalanced_t) else continue
    expect plan.total_t() <= least + 0.105
  }
}

test "held or not, no other work at the same stations does as well with less force" (seed: Int) {
  expect_no_waste(drawn(seed, 4, 5))
}

// Waste is rare unless some tugs have pull to spare, or one is at her very end, where different
// loads can be left unbalanced for the same sum.
test "no force is wasted where many kinds of work come equally close to holding her" (seed: Int) {
  var sample = drawn(seed, 1, 1), rng = random.stream(seed, 1)
  sample.ship.thrusters.retain(thruster => thruster.kind == :tunnel)
  sample.ship.stations = List.filled_by(4, index => job.Station {
    ..abeam(F64(rng.between(-5, 5)) * sample.ship.length_m / 10.0),
    name: "S{index}",
  })

  sample.tugs = tugs_of(List.filled_by(4, _ => Capacity(Tonnes(rng.between(1, 7) * 10))))
  expect_no_waste(sample)
}

test "a load of less than a kilogram is held, by tugs that are given work" {
  plan = make(samples.off_center(each(0.8, 1.0, 1.5, 2.0)))
  expect plan.is_held and plan.orders.have_tugs_working()
}

fn expect_verdict_by_the_model(sample: Job) {
  plan = make(sample)

  // The verdict turns at 0.0001 t.
  for (lineups, is_held) in [
    (every_lineup(sample), plan.is_held),
    (
      every_lineup(Job { ..sample, tugs: [] }),
      plan.is_held and not plan.orders.have_tugs_working(),
    ),
  ] {
    slack_t = if is_held { 0.00011 } else { 0.00008 }
    expect can_hold(sample, lineups, sample.wind, slack_t: slack_t) == is_held
  }
}

test "in very light weather, the model agrees on whether she's held and needs tugs" (seed: Int) {
  expect_verdict_by_the_model(samples.drawn_light(seed, 3, 4))
}

test "a job that once left the model undecided" {
  expect_verdict_by_the_model(samples.drawn_light(-187765455, 3, 4))
}

test "she's held if that takes a line at the very end of a half turn" {
  var sample = samples.beside_the_thruster(
    loads.Point { x_m: 128.1, y_m: -16.0 },
    angles.Arc { from: 90, to: 270 },
  )
  sample.wind.speed_kn = 0.0
  expect can_hold(sample, every_lineup(sample), sample.wind)
  expect make(sample).is_held
}
