// Proposes weights for some needs, under which the needs ask for as many seats as they can.
//
// This is a linear program: make the weighted needs as large as possible, while no kind of voter
// gives more than 1 weighted point. It's solved by the simplex method, in floats. Poor weights can
// only slow the search, since seating.stet works out exactly what any weights allow.
import ./budget { Budget }
import ./charges

// The weight that stands for 1.
const scale = 1 << 30

// Anything smaller is taken for a rounding error.
const tolerance = 1e-9

// The method can go round in circles, but otherwise takes far fewer turns than this. Each turn is
// charged for, so this too can decide where a search stops.
const max_turns_per_need = 10

// Each row gives a variable's value in its last column, less a multiple of each other column's
// variable. There's a row for each kind, and then one for the weighted needs. A variable is either
// the weight of a need, or else none, for the points that a kind has to spare.
type Tableau { rows: List<List<F64>>, row_needs: List<Size?>, column_needs: List<Size?> }

pub fn most_demanding(kinds: [List<u8>], needs: [Size], edit budget: Budget) -> List<Size> {
  var tableau = Tableau {
    rows: kinds.map(kind => kind.map(points => F64(points)) + [1.0])
      + [needs.map(need => -F64(need)) + [0.0]],
    row_needs: List.filled(kinds.size, none),
    column_needs: List.filled_by(needs.size, at => some(Size(at))),
  }

  for _ in 0..max_turns_per_need * needs.size {
    budget.spend(charges.to_pivot(kinds.size, needs.size))
    (row, column) = tableau.next_pivot() else break
    tableau.pivot(row, column)
  }

  var weights = List.filled(needs.size, Size(0))
  for row, need in tableau.row_needs {
    if need is some(at) {
      weights[at] = (tableau.rows[row][needs.size] * F64(scale)).round().to_int_clamped(0, scale)
    }
  }

  weights
}

// The column that gains most by rising, and the row that's first to reach zero as it does.
fn Tableau.next_pivot(self) -> (Size, Size)? {
  last = @column_needs.size
  losses = @rows[@row_needs.size][..last]
  column = try losses.find_min_by(loss => loss)
  if losses[column] > -tolerance { return none }

  row = try @rows[..@row_needs.size].find_min_by(cells => {
    if cells[column] > tolerance { cells[last] / cells[column] } else { F64.infinity() }
  })

  if @rows[row][column] > tolerance { (row, column) } else { none }
}

// Exchanges a row's variable with a column's.
fn Tableau.pivot(edit self, row: Size, column: Size) {
  divisor = replace(edit @rows[row][column], 1.0)
  solved = @rows[row].map(cell => cell / divisor)
  for edit cells in @rows {
    factor = replace(edit cells[column], 0.0)
    for at, cell in solved { cells[at] -= factor * cell }
  }

  @rows[row] = solved
  swap(edit @row_needs[row], edit @column_needs[column])
}

test "the weights favor the need that's hardest to meet" {
  var budget = Budget.new(10_000)
  expect most_demanding([[2, 0], [0, 1]], [3, 3], edit budget) == [scale / 2, scale]
  expect most_demanding([[1, 1]], [3, 5], edit budget) == [0, scale]
}
