import random
import ./blocks { Shape }

type Table = List<List<F64>>

const size = 3 * height

// The lower triangle of a positive definite table, whose blocks start at these columns.
fn random_table(seed: Int, first_columns: [Int]) -> Table {
  var rng = random.new(seed), table = List.filled(size, List.filled(size, 0.0))
  for row in 0..size {
    for column in first_columns[row / height]..row { table[row][column] = rng.float() - 0.5 }
    table[row][row] = F64(size)
  }

  table
}

// The textbook's factorization, of a whole table at once.
fn plain_factor(take table: Table) -> Table {
  for row in 0..size {
    for column in 0..=row {
      var rest = table[row][column]
      for k in 0..column { rest -= table[row][k] * table[column][k] }
      table[row][column] = if column == row { rest.sqrt() } else { rest / table[column][column] }
    }
  }

  table
}

fn cut_block(table: Table, shape: Shape) -> Block {
  var columns = List.filled(shape.width(), [0.0; height])
  for at, edit column in columns {
    for row in 0..height {
      column[row] = table[shape.first_row() + row][shape.first_column + at]
    }
  }

  Block { shape, state: :assembled, columns }
}

fn factor_by_blocks(table: Table, first_columns: [Int]) -> List<Block> {
  var done = List<Block>()
  for index, first_column in first_columns {
    block = update(cut_block(table, Shape { index, first_column }), [1e-9; height], i => done[i])
    done.push(block)
  }

  done
}

test "block by block, the factor is exactly the textbook's" {
  first_columns = [0, each(0, 47, 48), each(0, 20, 48, 95, 96)]
  table = random_table(1, first_columns)
  expected = plain_factor(table)
  for block in factor_by_blocks(table, first_columns) {
    expect block.columns == cut_block(expected, block.shape).columns
  }
}

test "substitution finds the movements that the loads came from" {
  first_columns = [0, each(0, 30, 48), each(5, 70, 96)]
  table = random_table(2, first_columns)
  movements = List.filled_by(size, i => F64(i % 7 - 3))
  var values = List.filled(size, 0.0)
  for row in 0..size {
    for column in 0..size {
      values[row] += table[max(row, column)][min(row, column)] * movements[column]
    }
  }

  done = factor_by_blocks(table, first_columns)
  var lists = [values, values.map(load => -2.0 * load)]
  substitute(edit lists, index => done[index])
  for row in 0..size {
    expect lists[0][row].is_near(movements[row], 1e-12) and lists[1][row] == -2.0 * lists[0][row]
  }
}

test "an equation with no stiffness left is named" {
  var table = random_table(3, [0, 0, 0])
  table[100][100] = each(0.0, -1.0, F64.nan())
  expect factor_by_blocks(table, [0, 0, 0]) fails WeakPivot { equation: 100 }
}
