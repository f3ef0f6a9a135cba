// Solves a program whose columns are listed, each as its cost and then its entries. Returns by how
// much the equations were missed, and each column's value.
fn solve(targets: [F64], equations: Size, listed: [List<F64>]) -> (F64, List<F64>) {
  columns = List.filled_by(listed.size, tag => {
    entries = List.filled_by(targets.size, row => Entry { row, amount: listed[tag][row + 1] })
    Column { tag, cost: listed[tag][0], entries }
  })

  optimum = minimize<Int>(targets, equations, prices => columns.max_by(one => one.gain(prices)))
  var values = List.filled(listed.size, 0.0)
  for (tag, value) in optimum.values { values[tag] = value.round_to(6) }
  (optimum.missed.round_to(6), values)
}

test "the solver finds the best corner within the limits" {
  // The most of 3x + 5y, where x <= 4, 2y <= 12 and 3x + 2y <= 18.
  expect solve([4.0, 12.0, 18.0], 0, [[-3.0, 1.0, 0.0, 3.0], [-5.0, 0.0, 2.0, 2.0]])
    == (0.0, [2.0, 6.0])
}

test "the solver meets an equation at the least cost" {
  // The least of x + 2y, where -x - y = -5 and x <= 3.
  expect solve([-5.0, 3.0], 1, [[1.0, -1.0, 1.0], [2.0, -1.0, 0.0]]) == (0.0, [3.0, 2.0])
}

test "an equation that can't be met is missed by as little as possible, whatever the cost" {
  expect solve([5.0, 3.0], 1, [[9.0, 1.0, 1.0]]) == (2.0, [3.0])
}

test "one equation is overshot if that brings another closer" {
  // x = 1 and 3x = 6 are missed by 1 in all when x is 2.
  expect solve([1.0, 6.0, 9.0], 2, [[0.0, 1.0, 3.0, 1.0]]) == (1.0, [2.0])
}

test "an equation that's met from the start stays met" {
  expect solve([0.0, 1.0], 1, [[-1.0, each(-1.0, 1.0), 1.0]]) == (0.0, [0.0])
}

test "Beale's program, on which the plain method cycles, is solved" {
  columns: List<List<F64>> = [
    [-0.75, 0.25, 0.5, 0.0],
    [20.0, -8.0, -12.0, 0.0],
    [-0.5, -1.0, -0.5, 1.0],
    [6.0, 9.0, 3.0, 0.0],
  ]
  expect solve([0.0, 0.0, 1.0], 0, columns) == (0.0, [1.0, 0.0, 1.0, 0.0])
}
