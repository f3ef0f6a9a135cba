import ./job { Attachment }
import ./samples { barge, drawn, line, tugs_of }

fn teams_for(sample: Job) -> List<Team?> { best_teams(sample, plan.make(sample)) }

fn names_of(teams: [Team?]) -> List<Text> { teams.map(team => team?.names.join(" ") else "none") }

test "the strongest tugs are ordered first" {
  teams = teams_for(barge([line(100.0), line(0.0), line(-100.0)], tugs_of([20, 40, 50])))
  expect names_of(teams) == ["none", "none", "T2 T3", "T1 T2 T3"]
}

test "a weaker tug is ordered if the stronger one can't reach the right station" {
  var sample = barge([line(100.0), line(0.0)], tugs_of([90, 60]))
  sample.tugs[0].attachments = [Attachment { station: "Line at 100", only: none }]
  expect names_of(teams_for(sample)) == ["none", "T2", "T1 T2"]
}

test "it takes a spare tug to survive a loss" {
  var sample = barge([line(0.0), line(0.0)], tugs_of([70, 70]))
  sample.ship.stations[1].name = "Beside it"
  expect teams_for(sample).map(team => team?.survives_a_loss(sample)) == [none, false, true]
}

fn expect_best_teams(sample: Job) {
  teams = teams_for(sample)
  for mask in 0..1 << sample.tugs.size {
    var smaller = Job { ..sample, tugs: [] }
    for index, tug in sample.tugs {
      if ((mask >> index) & 1) == 1 { smaller.tugs.push(tug) }
    }

    other = plan.make(smaller)
    if not other.is_held { continue }
    team = teams[smaller.tugs.size] else panic("some tugs of this number hold her")
    expect team.names.size == smaller.tugs.size
    expect team.hardest_load <= other.orders.hardest_load(smaller) + 0.0011
  }
}

test "no other tugs of the same number do better" (seed: Int, is_light: Bool) {
  expect_best_teams(if is_light { samples.drawn_light(seed, 4, 5) } else { drawn(seed, 4, 5) })
}

test "with more tugs than stations, no other tugs of the same number do better" (seed: Int) {
  expect_best_teams(samples.drawn_fleet(seed, 6, 4))
}

test "no team passes over a stronger tug that can do all the work of one of its own" (seed: Int) {
  sample = each(samples.drawn_fleet(seed, 8, 2), drawn(seed, 6, 5))
  available = posts.all_posts(sample)
  for team in teams_for(sample).filter_map(team => team) {
    for inside, own in sample.tugs {
      for outside, other in sample.tugs {
        if team.names.has(own.name) and not team.names.has(other.name) {
          expect other.pull_t == own.pull_t
            or not posts.can_replace(sample, available, outside, inside)
        }
      }
    }
  }
}
