// The stiffness table is symmetric, so only its lower triangle is kept. That's cut into blocks of
// whole rows, and each block leaves out the columns of zeros to its left, which Cholesky
// factorization never fills in.

// A block's rows: the equations of eight rigid joints. One column of 48 also fits in a processor's
// vector registers. Changing it changes the work file's format.
pub const height = 48

pub type Column = [F64; height]

// Where a block lies in the table. Its columns run from `first_column` to the end of its diagonal.
pub data Shape { index: Size, first_column: Size } where first_column <= index * height

pub fn Shape.first_row(self) -> Int { @index * height }

pub fn Shape.width(self) -> Int { @first_row() + height - @first_column }

// Factoring a block reads every block from this one up to the one before it.
pub fn Shape.first_needed(self) -> Int { @first_column / height }

// A block holds stiffness coefficients until its one update replaces them with the factor's.
pub type State = assembled | factored

pub data Block { shape: Shape, state: State, columns: List<Column> }

// The columns from `start` up to `end`, which are positions in the whole table.
pub fn Block.columns_between(self, start: Int, end: Int) -> [Column] {
  @columns[start - @shape.first_column..end - @shape.first_column]
}

pub fn Block.column(self, position: Int) -> read Column { @columns[position - @shape.first_column] }
