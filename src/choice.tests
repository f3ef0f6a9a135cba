import ./loads { Flow }
import ./samples { barge, drawn_booking, every_choice_of_stations, line, tugs_of }

fn limits_of(sample: Job, asked: Cover) -> List<F64> {
  best_by_count(sample, asked).map(one => (rank(one.limit) * 10.0).floor() / 10.0)
}

test "three of the example's tugs, well placed, withstand a loss that its advice takes four for" {
  sample = Job { ..samples.example(), wind: Flow { from: 280, speed_kn: 25.0 } }
  found = limits_of(sample, Cover { gust_kn: 25.0, has_spare: true })
  expect found.size == 4 and found[3] == 26.3
}

test "if nothing covers there's a choice for each number of tugs, though the stations run out" {
  sample = barge([line(0.0)], tugs_of([20, 50, 30]))
  expect limits_of(sample, Cover { gust_kn: 30.0 }) == [0.0, 27.3, 27.3, 27.3]
  expect limits_of(barge([], []), Cover { gust_kn: 30.0 }) == [0.0]
}

fn every_choice(sample: Job, asked: Cover) -> List<Choice> {
  every_choice_of_stations(sample).map(chosen => {
    Choice { placing: chosen, limit: asked.weakest(placing.apply(sample, chosen)).limit }
  })
}

fn expect_best_of(all: [Choice], sample: Job, asked: Cover) {
  expect_within(1.0, best_by_count(sample, asked), all, sample, asked)
  expect_within(1.01, best_by_count(sample, asked, patience: 0), all, sample, asked)
}

// A search that's out of patience may settle for a lower limit, but never for more tugs.
fn expect_within(ratio: F64, found: [Choice], all: [Choice], sample: Job, asked: Cover) {
  fewest = all.filter(one => rank(one.limit) >= asked.gust_kn).map(one => one.placing.size).min()
  expect found.size - 1 == (fewest else sample.tugs.size)
  expect asked.is_met_by(found[found.size - 1].limit) == (fewest is not none)
  for count, best in found {
    expect best.placing.size <= count
    expect all.has(Choice { ..best, placing: best.placing.sorted_by(place => place.tug) })
    for other in all.filter(other => other.placing.size <= count) {
      expect rank(other.limit) <= max(rank(best.limit), rank(best.limit) * ratio) + 0.03
    }
  }
}

test "the search does as well as trying every choice of stations" (seed: Int) {
  (sample, asked) = drawn_booking(seed, 3, 4)
  expect_best_of(every_choice(sample, asked), sample, asked)
}

fn expect_best_at_each_limit(sample: Job, asked: Cover) {
  all = every_choice(sample, asked)
  for count in 0..=sample.tugs.size {
    highest = all.filter(one => one.placing.size <= count).max_by(one => rank(one.limit))
    gust_kn = highest?.limit else continue
    if gust_kn < sample.wind.speed_kn { continue }
    close = Cover { ..asked, gust_kn }
    expect_best_of(every_choice(sample, close), sample, close)
  }
}

test "a gust that some placing only just covers takes no more tugs than that" (seed: Int) {
  (sample, asked) = drawn_booking(seed, 3, 4)
  expect_best_at_each_limit(sample, asked)
}

test "no extra tug is booked when the limit found for a better tug is just below a lesser one's" {
  seed = each(5038, 26595, 31058, 49604)
  (drawn, asked) = drawn_booking(seed, 3, 4)
  sample = Job { ..drawn, wind: Flow { from: seed % 360, speed_kn: 0.0 } }
  expect_best_at_each_limit(sample, Cover { ..asked, swing: 0 })
}

test "the best placing is found with enough tugs for a linear program to rule out several" (
  seed: Int,
) {
  (sample, asked) = drawn_booking(seed, 4, 4)
  steady = Cover { ..asked, gust_kn: 200.0, swing: 0 }
  expect_best_of(every_choice(sample, steady), sample, steady)
}

test "the best placing is found when most of the tugs have to be left out" (
  seed: Int,
  has_spare: Bool,
) {
  sample = samples.drawn_fleet(seed, 5, 3)
  asked = Cover { gust_kn: 2.0 * sample.wind.speed_kn, has_spare }
  expect_best_of(every_choice(sample, asked), sample, asked)
}

test "a station that's better by less than the tolerance is found, if only that one covers" {
  var stations = [job.Capacity(59.99), 60.01].map(rating_t => {
    job.Station { ..line(0.0, rating_t: rating_t), name: "{rating_t}" }
  })

  if each(false, true) { stations.reverse() }
  var sample = barge(stations, tugs_of([70, 70]))
  for index, edit tug in sample.tugs { tug.attachments = samples.pieces(stations[index], [0, 360]) }
  sample.wind.speed_kn = 10.0
  expect limits_of(sample, Cover { gust_kn: 30.0 }) == [0.0, 30.0]
}

test "a placing covers a forecast that it only holds to within a negligible force" {
  var sample = barge([line(0.0)], tugs_of([60]))
  sample.wind.speed_kn = 30.00002
  expect best_by_count(sample, Cover { gust_kn: 30.00002 })[1].limit == 30.00002
}
