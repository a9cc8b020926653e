// Cholesky factorization (table = L × Lᵀ) and substitution, one block at a time.
//
// Every sum is taken in a fixed order, so a block's bytes depend only on its inputs.
import math
import ./blocks { Block, Column, height }

// Almost no stiffness was left in this equation once the earlier ones were eliminated.
pub data WeakPivot { equation: Int }

// A block's one update, which turns its coefficients into the same rows of L. `factored(index)`
// gives an earlier block of L, and each row's pivot has to be above its entry in `least_pivots`.
pub fn update<E>(
  take block: Block,
  least_pivots: Column,
  factored: fn(Int) -> Block fails E,
) -> Block fails WeakPivot | E {
  // The update is never applied to its own result.
  proved require block.state is :assembled
  claim if succeeds {
    result.state is :factored and result.shape == old block.shape
  }

  shape = block.shape
  var columns = take block.columns
  for index in shape.first_needed()..shape.index {
    eliminate_earlier(edit columns, shape.first_column, factored(index))
  }

  eliminate_own(edit columns, shape.first_row(), least_pivots)
  Block { shape, state: :factored, columns }
}

// Finishes the columns that lie below the diagonal of `earlier`.
fn eliminate_earlier(edit columns: [Column], first_column: Int, earlier: Block) {
  top = earlier.shape.first_row()
  start = max(first_column, earlier.shape.first_column)
  for position in max(first_column, top)..top + height {
    (at, row) = (position - first_column, position - top)
    rest = reduced(
      columns[at],
      columns[start - first_column..at],
      earlier.columns_between(start, position),
      row,
    )
    columns[at] = divided(rest, earlier.column(position)[row])
  }
}

// Finishes the last columns, which hold the block's own diagonal.
fn eliminate_own(edit columns: [Column], first_row: Int, least_pivots: Column) {
  for row in 0..height {
    at = columns.size - height + row
    rest = reduced(columns[at], columns[..at], columns[..at], row)

    // This is worded so that a NaN fails too.
    if not (rest[row] > least_pivots[row]) { fail WeakPivot { equation: first_row + row } }

    root = rest[row].sqrt()
    columns[at] = divided(rest, root)
    columns[at][..row].fill(0.0)
    columns[at][row] = root
  }
}

// Subtracts from `target` each of `columns`, multiplied by the matching entry in one row of
// `multipliers`. Nearly all of the arithmetic is done here.
simd fn reduced(target: Column, columns: [Column], multipliers: [Column], row: Int) -> Column {
  require columns.size == multipliers.size, 0 <= row < height

  var rest = target
  for at in 0..columns.size {
    multiplier = multipliers[at][row]
    for lane in 0..height { rest[lane] -= columns[at][lane] * multiplier }
  }

  rest
}

fn divided(take column: Column, divisor: F64) -> Column {
  for edit value in column { value /= divisor }
  column
}

// Replaces each list of loads with the movements that they cause. However many lists there are, it
// reads the blocks of L once forward and once backward, and holds one at a time.
pub fn substitute<E>(edit lists: [List<F64>], factored: fn(Int) -> Block fails E) fails E {
  require lists.size > 0, lists.all(values => values.size == lists[0].size)
  require lists[0].size % height == 0

  count = lists[0].size / height
  for index in 0..count {
    block = factored(index)
    for edit values in lists { substitute_forward(edit values, block) }
  }

  for index in reverse 0..count {
    block = factored(index)
    for edit values in lists { substitute_backward(edit values, block) }
  }
}

fn substitute_forward(edit values: [F64], block: Block) {
  top = block.shape.first_row()
  for at, column in block.columns {
    position = block.shape.first_column + at
    if position >= top { values[position] /= column[position - top] }
    known = values[position]
    for row in max(position + 1 - top, 0)..height { values[top + row] -= column[row] * known }
  }
}

fn substitute_backward(edit values: [F64], block: Block) {
  top = block.shape.first_row()
  for at, column in reverse block.columns {
    position = block.shape.first_column + at
    below = max(position + 1 - top, 0)
    values[position] -= math.dot(column[below..], values[top + below..top + height])
    if position >= top { values[position] /= column[position - top] }
  }
}
