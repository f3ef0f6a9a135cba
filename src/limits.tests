import ./model { can_hold }
import ./posts { all_posts }
import ./samples { add_current, barge, drawn, every_lineup, line, tugs_of }

fn beam_limit(sample: Job) -> F64? {
  wind_limit(sample, all_posts(sample), 90).map(speed => speed.round_to(1))
}

test "four times the pull holds twice the wind" {
  expect beam_limit(barge([line(100.0), line(-100.0)], tugs_of([30, 30]))) == 30.0
  expect beam_limit(barge([line(100.0), line(-100.0)], tugs_of([120, 120]))) == 60.0
}

test "a wind with no force on the ship is held up to the top speed" {
  var sample = barge([], [])
  expect beam_limit(sample) == 0.0
  sample.ship.above_water.side_area_m2 = 0.0
  expect beam_limit(sample) == 200.0
}

test "there's no limit if only a wind can hold her against the current" {
  var sample = barge([line(0.0)], tugs_of([40]))
  add_current(edit sample, 60.0)
  expect plan.make(sample).is_held and beam_limit(sample) is none
}

test "a limit carries on where a tug swings from one side to the other" {
  var sample = barge([line(0.0)], tugs_of([180]))
  add_current(edit sample, 60.0)
  expect beam_limit(sample) == 60.0
}

test "a limit stops at a gap, though stronger winds can be held" {
  // A head current of 10 t can't be held when the line would have to lead within 45° of the bow.
  var sample = barge([line(0.0, 45, 315)], tugs_of([500]))
  add_current(edit sample, 70.0)
  for edit row in sample.ship.below_water.coefficients {
    row.cx = if row.from == 90 { -6.0 / 7.0 } else { row.cx }
  }

  expect beam_limit(sample) == 30.0
  sample.wind.speed_kn = 33.0
  expect not plan.make(sample).is_held
  sample.wind.speed_kn = 60.0
  expect plan.make(sample).is_held
}

test "a limit stops at a gap that's narrower than the search's tolerance" {
  var sample = samples.with_narrow_gap()
  expect not plan.make(sample).is_held
  expect wind_limit(sample, all_posts(sample), 90) is some(limit) and limit.is_near(29.9975, 0.0001)

  // A second station bridges just that gap.
  sample.ship.stations.push(line(0.0, 315, 45, 0.02))
  expect wind_limit(sample, all_posts(sample), 90) is some(bridged) and bridged.is_near(60.0, 0.001)
}

test "a limit reaches a forecast that's only just held" {
  var sample = barge([line(0.0)], tugs_of([60]))
  sample.wind.speed_kn = each(30.0, 30.00002)
  expect plan.make(sample).is_held
  expect wind_limit(sample, all_posts(sample), 90) is some(limit) and limit >= sample.wind.speed_kn
}

test "a limit reaches a forecast that's too light to need tugs" {
  expect wind_limit(samples.off_center(0.4), [], 0) == 0.4
  expect wind_limit(samples.off_center(1.0), [], 0) is some(limit) and limit < 0.5
}

test "a limit is found if it takes a line at the very end of a half turn" {
  var sample = samples.beside_the_thruster(loads.Point { x_m: 140.0, y_m: 0.1 }, angles.all_round)
  sample.ship.thrusters.truncate(1)
  sample.current.from = 270
  sample.wind = Flow { from: 180, speed_kn: 38.0 }
  expect_limit_by_the_model(sample)
}

test "the worst loss needn't be of the strongest tug" {
  sample = barge([line(100.0), line(90.0), line(-100.0)], tugs_of([90, 80, 30]))
  station_posts = all_posts(sample).filter(post => post.tug == post.station)
  loss = worst_loss(sample, station_posts, 90) else panic("there are tugs")
  expect loss.tug == 2 and loss.limit.map(speed => speed.round_to(1)) == 11.0
  expect worst_loss(sample, [], 90) is none
}

fn is_held(sample: Job, lineups: [List<Post>], speed_kn: Knots, slack_t: F64 = 1e-4) -> Bool {
  question = Question { goal: :least_unbalanced, wind: Flow { ..sample.wind, speed_kn } }
  lineups.any(lineup => balance.solve(sample, lineup, question).unbalanced_t <= slack_t)
}

// A limit may stop at a narrow gap, so this lists many speeds, all within 0.03 knots above it.
fn just_above(limit: Knots) -> List<F64> {
  List.filled_by(1000, step => limit + 0.03 * (1.0 - F64(step) / 1000.0).powi(2))
}

fn expect_limit_by_every_lineup(sample: Job) {
  lineups = every_lineup(sample)
  limit = wind_limit(sample, all_posts(sample), sample.wind.from) else {
    expect not is_held(sample, lineups, 0.0)
    return
  }

  for eighth in 0..=8 { expect is_held(sample, lineups, limit * F64(eighth) / 8.0) }

  // A wind of almost nothing is held to within the solver's tolerance.
  if 1.0 < limit < 199.0 {
    expect just_above(limit).any(speed => not is_held(sample, lineups, speed, slack_t: 1e-6))
  }
}

test "winds up to the limit are held by some lineup, and one just above by none" (seed: Int) {
  expect_limit_by_every_lineup(drawn(seed, 3, 3))
}

test "a limit may be one where 0.03 knots more leaves only 60 grams unbalanced" {
  expect_limit_by_every_lineup(drawn(132712516703735168, 3, 3))
}

test "no tug's loss is worse than the worst" (seed: Int) {
  sample = drawn(seed, 4, 5)
  available = all_posts(sample)
  worst = worst_loss(sample, available, sample.wind.from) else {
    expect available.is_empty()
    return
  }

  lowest = worst.limit else return
  for tug in 0..sample.tugs.size {
    limit = wind_limit(sample, available.filter(post => post.tug != tug), sample.wind.from)
    expect limit is some(speed) and speed >= lowest - 0.02
  }
}

fn expect_limit_by_the_model(sample: Job) {
  lineups = every_lineup(sample)
  limit = wind_limit(sample, all_posts(sample), sample.wind.from) else {
    expect not can_hold(sample, lineups, Flow { ..sample.wind, speed_kn: 0.0 })
    return
  }

  for eighth in 0..=8 {
    lighter = Flow { ..sample.wind, speed_kn: limit * F64(eighth) / 8.0 }
    expect can_hold(sample, lineups, lighter, slack_t: 0.0002)
  }

  // The model counts 10 grams as nothing, and the wind just above a very low limit adds no more.
  if 1.0 < limit < 199.0 {
    expect just_above(limit)
      .any(speed_kn => not can_hold(sample, lineups, Flow { ..sample.wind, speed_kn }))
  }
}

test "the model holds the winds up to a limit, and not one just above" (seed: Int, is_light: Bool) {
  expect_limit_by_the_model(
    if is_light { samples.drawn_light(seed, 3, 4) } else { drawn(seed, 3, 4) }
  )
}
