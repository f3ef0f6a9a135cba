// The revised simplex method, for a linear program with few rows and very many columns. The columns
// are never listed. The caller is shown a price for each row, and offers the best one at those
// prices.
//
// The first rows are equations, and the others are upper limits. The solver first gets as close to
// the equations as it can, and then lowers the cost without moving away from them. The tolerances
// suit entries of about 1.

pub data Entry { row: Size, amount: F64 }

// A variable that can't be negative. The tag is for the caller to recognize it by.
pub data Column<Tag> { tag: Tag, cost: F64, entries: List<Entry> }

// A column is worth using if its entries at these prices come to more than its cost times
// `cost_weight`, which is 0 until the equations are met as well as they can be.
pub data Prices { rows: List<F64>, cost_weight: F64 }

pub fn Column.gain<Tag: Plain>(self, prices: Prices) -> F64 {
  @entries.sum(entry => entry.amount * prices.rows[entry.row]) - @cost * prices.cost_weight
}

// `missed` is the total by which the equations aren't met, and `missed_prices` show that no column
// could lower it. A column that isn't listed is 0.
pub data Optimum<Tag> { missed: F64, missed_prices: Prices, values: List<(Tag, F64)> }

type Variable<Tag> = shortfall | slack | offered(Tag, F64)

// Each row has one basic variable and its value. `inverse` is stored a row at a time.
type Basis<Tag> {
  equations: Size,
  variables: List<Variable<Tag>>,
  values: List<F64>,
  inverse: List<F64>,
  is_costing: Bool = false,
}

const smallest_gain = 1e-10
const smallest_pivot = 1e-9
const almost_zero = 1e-12
const smallest_nudge = 1e-10

// `targets` has the right-hand side of each row, and every column must be bounded by some limit or
// cost.
pub fn minimize<Tag: Plain>(
  targets: [F64],
  equations: Size,
  offer: fn(Prices) -> Column<Tag>?,
) -> Optimum<Tag> {
  var basis = starting_basis<Tag>(targets, equations)
  missed_prices = basis.improve(offer)
  missed = basis.write_off_shortfalls()
  basis.is_costing = true
  _ = basis.improve(offer)

  var values = List<(Tag, F64)>()
  for row, variable in basis.variables {
    if variable is :offered(tag, _) { values.push((tag, basis.values[row])) }
  }

  Optimum { missed, missed_prices, values }
}

fn starting_basis<Tag: Plain>(targets: [F64], equations: Size) -> Basis<Tag> {
  size = targets.size
  var variables = List<Variable<Tag>>(), values = List<F64>()
  var inverse = List.filled(size * size, 0.0)
  for row, target in targets {
    if row < equations {
      variables.push(:shortfall)
      values.push(target.abs())
      inverse[row * size + row] = if target < 0.0 { -1.0 } else { 1.0 }
    } else {
      variables.push(:slack)
      values.push(target)
      inverse[row * size + row] = 1.0
    }
  }

  Basis { equations, variables, values, inverse }
}

// From here on, the equations count as met where they stand.
fn Basis.write_off_shortfalls<Tag: Plain>(edit self) -> F64 {
  var missed = 0.0
  for row, variable in @variables {
    if variable is :shortfall { missed += replace(edit @values[row], 0.0) }
  }

  missed
}

// Returns the prices at which nothing more can be gained.
fn Basis.improve<Tag: Plain>(edit self, offer: fn(Prices) -> Column<Tag>?) -> Prices {
  for turn in 0..1000 * @values.size {
    prices = @prices()
    var best = @best_own_column(prices)
    if offer(prices) is some(column) {
      gain = column.gain(prices)
      if gain > best.gain {
        best = Candidate {
          variable: :offered(column.tag, column.cost),
          entries: column.entries,
          gain,
        }
      }
    }

    // Rounding errors grow with the prices.
    if best.gain <= smallest_gain * (1.0 + prices.rows.sum(price => price.abs())) { return prices }
    @nudge_off_zero(turn)
    if not @bring_in(best) { return prices }
  }

  panic("the simplex method is going round in circles")
}

// A basic variable at 0 allows steps that gain nothing, and those can go round for ever. So each is
// raised by a different tiny amount, which is the same as changing the targets slightly.
fn Basis.nudge_off_zero<Tag: Plain>(edit self, turn: Int) {
  for row in 0..@values.size {
    if @values[row] < almost_zero and not @is_written_off(row) {
      @values[row] = smallest_nudge * (1.0 + F64(turn * @values.size + row).sqrt() % 1.0)
    }
  }
}

fn Basis.prices<Tag: Plain>(self) -> Prices {
  size = @values.size
  var rows = List.filled(size, 0.0)
  for row, variable in @variables {
    cost = match variable {
      :shortfall => if @is_costing { 0.0 } else { 1.0 }
      :slack => 0.0
      :offered(_, cost) => if @is_costing { cost } else { 0.0 }
    }

    if cost == 0.0 { continue }
    for at, amount in @inverse[row * size..(row + 1) * size] { rows[at] += cost * amount }
  }

  Prices { rows, cost_weight: if @is_costing { 1.0 } else { 0.0 } }
}

type Candidate<Tag> { variable: Variable<Tag>, entries: List<Entry>, gain: F64 }

// Returns the slack or shortfall that would gain most.
fn Basis.best_own_column<Tag: Plain>(self, prices: Prices) -> Candidate<Tag> {
  var best_row = 0, best_gain = F64.min_value()
  for row, price in prices.rows {
    if row < @equations and @is_costing { continue }
    gain = if row < @equations { price.abs() - 1.0 } else { price }
    if gain > best_gain { (best_row, best_gain) = (row, gain) }
  }

  Candidate {
    variable: if best_row < @equations { :shortfall } else { :slack },
    entries: [Entry { row: best_row, amount: prices.rows[best_row].sign() }],
    gain: best_gain,
  }
}

// Returns false if no variable falls fast enough to pivot on. Every column is bounded, so the gain
// was then a rounding error, or as small as one.
fn Basis.bring_in<Tag: Plain>(edit self, candidate: Candidate<Tag>) -> Bool {
  size = @values.size
  rates = List.filled_by(
    size,
    row => candidate.entries.sum(entry => @inverse[row * size + entry.row] * entry.amount),
  )
  leaving = @leaving_row(rates) else return false
  step = @values[leaving] / rates[leaving]
  pivot_row = @inverse[leaving * size..(leaving + 1) * size].map(amount => amount / rates[leaving])
  for row, rate in rates {
    if rate == 0.0 { continue }
    is_written_off = @is_written_off(row)
    @values[row] = if is_written_off { 0.0 } else { max(@values[row] - rate * step, 0.0) }
    for at, edit amount in @inverse[row * size..(row + 1) * size] { amount -= rate * pivot_row[at] }
  }

  for at, amount in pivot_row { @inverse[leaving * size + at] = amount }
  @values[leaving] = step
  @variables[leaving] = candidate.variable
  true
}

fn Basis.is_written_off<Tag: Plain>(self, row: Size) -> Bool {
  @is_costing and @variables[row] is :shortfall
}

// Harris's ratio test: of the variables that reach 0 at about the same step, the one that falls
// fastest leaves, since dividing by a small rate would magnify rounding errors.
fn Basis.leaving_row<Tag: Plain>(self, rates: [F64]) -> Size? {
  // A shortfall that's been written off may not move either way.
  falls = List.filled_by(rates.size, row => if @is_written_off(row) {
    rates[row].abs()
  } else {
    rates[row]
  })

  var longest_step = F64.infinity()
  for row, fall in falls {
    if fall > smallest_pivot {
      longest_step = min(longest_step, (@values[row] + almost_zero) / fall)
    }
  }

  var leaving: Size? = none, fastest = smallest_pivot
  for row, fall in falls {
    if fall > fastest and @values[row] <= longest_step * fall { (leaving, fastest) = (row, fall) }
  }

  leaving
}
