import ./posts { Post, all_posts }
import ./samples { drawn, every_choice_of_stations, example, place_of }

test "the placed tugs keep the file's order, and so do those left after a loss" {
  placed = apply(example(), [3, 0, 2].map(tug => Place { tug, station: tug }))
  expect placed.tugs.map(tug => tug.name) == ["Atlas", "Castor", "Dolly"]
  expect without(placed, 1).tugs == [placed.tugs[0], placed.tugs[2]]
}

test "a placed tug can do all that it could at its station, and nothing else" (seed: Int) {
  sample = drawn(seed, 3, 3)
  for placing in every_choice_of_stations(sample) {
    kept = all_posts(sample)
      .filter(post => placing.has(place_of(post)))
      .map(post => Post { ..post, tug: placing.count(place => place.tug < post.tug) })
    expect all_posts(apply(sample, placing)) == kept
  }
}
