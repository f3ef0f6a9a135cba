import ./loads { Flow }
import ./samples { barge, drawn_booking, every_choice_of_stations, line, tugs_of }

fn limits_of(sample: Job, asked: Cover) -> List<F64> {
  best_by_count(sample, asked).map(one => (rank(one.limit) * 10.0).floor() / 10.0)
}

test "three of the example's tugs, well placed, withstand a loss that its advice takes four for" {
  sample = Job { ..samples.example(), wind: Flow { from: 280, speed_kn: 25.0 } }
  found = limits_of(sample, Cover { gust_kn: 25.0, has_spare: true })
  expect found.size == 4 and found[3] == 26.3
}

test "if nothing covers there's a choice for each number of tugs, though the stations run out" {
  sample = barge([line(0.0)], tugs_of([20, 50, 30]))
  expect limits_of(sample, Cover { gust_kn: 30.0 }) == [0.0, 27.3, 27.3, 27.3]
  expect limits_of(barge([], []), Cover { gust_kn: 30.0 }) == [0.0]
}

fn every_choice(sample: Job, asked: Cover) -> List<Choice> {
  every_choice_of_stations(sample).map(chosen => {
    Choice { placing: chosen, limit: asked.weakest(placing.apply(sample, chosen)).limit }
  })
}

fn expect_best_of(all: [Choice], sample: Job, asked: Cover) {
  found = best_by_count(sample, asked)
  fewest = all.filter(one => rank(one.limit) >= asked.gust_kn).map(one => one.placing.size).min()
  expect found.size - 1 == (fewest else sample.tugs.size)
  expect asked.is_met_by(found[found.size - 1].limit) == (fewest is not none)
  for count, best in found {
    expect best.placing.size <= count
    expect all.has(Choice { ..best, placing: best.placing.sorted_by(place => place.tug) })
    for other in all.filter(other => other.placing.size <= count) {
      expect rank(other.limit) <= rank(best.limit) + 0.03
    }
  }
}

test "the search does as well as trying every choice of stations" (seed: Int) {
  (sample, asked) = drawn_booking(seed, 3, 4)
  expect_best_of(every_choice(sample, asked), sample, asked)
}

test "a gust that some placing only just covers takes no more tugs than that" (seed: Int) {
  (sample, asked) = drawn_booking(seed, 3, 4)
  all = every_choice(sample, asked)
  for count in 0..=sample.tugs.size {
    highest = all.filter(one => one.placing.size <= count).max_by(one => rank(one.limit))
    gust_kn = (rank(highest?.limit) * 1000.0 - 0.5).floor() / 1000.0
    if gust_kn >= sample.wind.speed_kn { expect_best_of(all, sample, Cover { ..asked, gust_kn }) }
  }
}
