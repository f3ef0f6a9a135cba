// A slow judge of how little force will do. It has no search, and lists every whole degree as a
// column of its own, so all that it shares with the solver is the simplex method.
import ./job { Job }
import ./loads { Load, Point }
import ./posts { Post }
import ./samples { barge, line, tugs_of }
import ./simplex { Column, Entry }

// Returns the least total force of the thrusters and the placed tugs, if they can leave at most
// `slack_t` unbalanced with no tug above `max_load` of its pull.
pub fn least_force(sample: Job, lineup: [Post], max_load: F64, slack_t: F64) -> F64? {
  var program = Program { half_length: sample.ship.length_m / 2.0 }
  program.targets = program.balances(sample.weather_load(sample.wind).times(-1.0))

  slack = program.add_limit(slack_t)
  for row in 0..3 {
    for amount in [1.0, -1.0] { program.add_column(0.0, [Entry { row, amount }, slack]) }
  }

  for post in lineup {
    limit = program.add_limit(min(post.capacity_t, F64(sample.tugs[post.tug].pull_t) * max_load))
    at = sample.ship.stations[post.station].at
    for degrees in post.sector.start..=post.sector.end { program.add_tonne(at, degrees, limit) }
  }

  for thruster in sample.ship.thrusters {
    for (arc, most) in thruster.ranges() {
      limit = program.add_limit(F64(most))
      for degrees in arc.from..=arc.end() { program.add_tonne(thruster.at, degrees, limit) }
    }
  }

  optimum = simplex.minimize<F64>(
    program.targets,
    3,
    prices => program.columns.max_by(column => column.gain(prices)),
  )
  if optimum.missed > 1e-6 { return none }
  optimum.values.sum(((cost, value)) => cost * value)
}

// All in tonnes. The first three rows are the balances, and a column's tag is its cost.
type Program { half_length: F64, targets: List<F64> = [], columns: List<Column<F64>> = [] }

fn Program.balances(self, load: Load) -> List<F64> {
  [load.forward, load.starboard, load.moment / @half_length]
}

// Returns the entry that counts a column against the new limit.
fn Program.add_limit(edit self, tonnes: F64) -> Entry {
  @targets.push(tonnes)
  Entry { row: @targets.size - 1, amount: 1.0 }
}

fn Program.add_column(edit self, cost: F64, take entries: List<Entry>) {
  @columns.push(Column { tag: cost, cost, entries })
}

fn Program.add_tonne(edit self, at: Point, degrees: Int, limit: Entry) {
  amounts = @balances(loads.force_at(at, F64(degrees), 1.0))
  @add_column(1.0, List.filled_by(3, row => Entry { row, amount: amounts[row] }) + [limit])
}

test "the least force is what the weather needs, less what may be left unbalanced" {
  sample = barge([line(0.0, 0, 180)], tugs_of([100]))
  lineup = posts.all_posts(sample)
  expect least_force(sample, lineup, 1.0, 0.0)?.round_to(6) == 60.0
  expect least_force(sample, lineup, 0.5, 15.0)?.round_to(6) == 45.0
  expect least_force(sample, lineup, 0.5, 9.99) is none
}
