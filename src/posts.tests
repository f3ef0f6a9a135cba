import ./samples { example }

test "a tug has a post for each sector in which it can work" {
  posts = all_posts(example())
  expect posts.count(post => post.tug == 0) == 12
  expect posts.filter(post => post.tug == 3).map(post => (post.station, post.action, post.sector))
    == [
      (0, :pull, Sector { start: 315, end: 405 }),
      (1, :push, Sector { start: 70, end: 110 }),
      (3, :push, Sector { start: 70, end: 110 }),
    ]
}

test "a post is limited by the weaker of the tug and the fitting" {
  posts = all_posts(example()).filter(post => post.tug == 0 and post.station == 1)
  expect posts.map(post => (post.action, post.capacity_t)) == [(:pull, 45.0), (:push, 70.0)]
}

test "a tug can replace, and comes before, one that's no stronger and can do no more" {
  var sample = example()
  expect can_replace(sample, all_posts(sample), 0, each(1, 2, 3))
  expect can_replace(sample, all_posts(sample), 1, 2)
  expect best_tugs_first(sample, all_posts(sample)) == [0, 1, 2, 3]
  backwards = Job { ..sample, tugs: sample.tugs.reversed() }
  expect best_tugs_first(backwards, all_posts(backwards)) == [3, 1, 2, 0]

  sample.tugs[3].pull_t = 100
  expect not can_replace(sample, all_posts(sample), 3, 0)
  expect not can_replace(sample, all_posts(sample), 0, 3)
}
