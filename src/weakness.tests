import random
import ./limits { rank }
import ./placing { Place }
import ./samples { barge, drawn_booking, every_choice_of_stations, line, place_of, tugs_of }

test "what a beam wind shows of one tug gives the limits of the others" {
  sample = barge([line(0.0), line(1.0)], tugs_of([15, 225]))
  question = balance.Question { goal: :least_unbalanced, wind: sample.wind }
  available = posts.all_posts(sample)
  failed = balance.solve(sample, available.filter(post => post.tug + post.station == 0), question)
  asked = Cover { gust_kn: 30.0 }
  found = Weakness.new(sample, asked, available, failed.lacking)
  expect rank(found.ceiling(sample, asked, Draft { taken: [Place { tug: 0, station: 0 }] }))
    .is_near(15.0, 0.01)
  expect rank(found.ceiling(sample, asked, Draft { taken: [Place { tug: 1, station: 0 }] }))
    .is_near(58.09, 0.01)
}

fn expect_true_ceilings(seed: Int) {
  (sample, asked) = drawn_booking(seed, 3, 3)
  var rng = random.stream(seed, 3)
  available = posts.all_posts(sample)
  anywhere = available.map(place_of)
  weaknesses = List.filled_by(20, _ => {
    wind = Flow { ..sample.wind, speed_kn: F64(rng.below(60)) }
    question = balance.Question { goal: :least_unbalanced, wind }
    failed = balance.solve(sample, available.filter(_ => rng.chance(0.3)), question)
    Weakness.new(sample, asked, available, failed.lacking)
  })

  for chosen in every_choice_of_stations(sample) {
    limit = rank(asked.weakest(placing.apply(sample, chosen)).limit)
    for found in weaknesses {
      ceiling = rank(found.ceiling(sample, asked, Draft { taken: chosen }))
      for room in 0..=chosen.size {
        draft = Draft { taken: copy chosen[room..], open: copy anywhere, room }
        expect ceiling <= rank(found.ceiling(sample, asked, draft)) + 1e-6
      }

      // The solver's noise is a force, of some tens of milligrams, so it adds to a speed's square.
      expect limit * limit.abs() <= ceiling * ceiling.abs() + 0.05 * 0.05
      if limit >= asked.gust_kn { expect ceiling >= asked.gust_kn }
    }
  }
}

test "no placing's limit is above a ceiling, whatever weather showed the weakness" (seed: Int) {
  expect_true_ceilings(seed)
}

test "a limit of 0.02 knots may be nothing but the solver's noise" { expect_true_ceilings(59397) }

test "a ceiling allows for a faint current that's only held to within a negligible force" {
  expect_true_ceilings(4294968016000)
}
