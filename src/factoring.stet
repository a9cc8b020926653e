// Brings a work file from whatever a kill or an earlier design left in it to the factor of this
// design's table.
import ./blocks { State }
import ./cholesky
import ./equations { Equations }
import ./work_file { WorkFile }

// Finishes any interrupted commit, and returns each block's state. That's none for a block whose
// coefficients have to be assembled.
pub fn recover(work: WorkFile, equations: Equations) -> List<State?> {
  var states = List.filled_by(equations.shapes.size, index => work.stored_state(index))
  if work.staged_block() is some(staged) and states[staged.shape.index] != :factored {
    work.restore(staged)
    states[staged.shape.index] = :factored
  }

  states
}

// The blocks that need their update, earliest first.
pub fn unfinished(states: [State?]) -> List<Int> {
  claim every index in 0..states.size { result.has(index) == (states[index] != :factored) }
  claim every index in result { 0 <= index < states.size }
  claim every at in 1..result.size { result[at - 1] < result[at] }

  var indexes = List<Int>()
  for index, state in states {
    if state != :factored { indexes.push(index) }
  }

  indexes
}

// Updates the unfinished blocks, or only the first `most` of them, and returns how many are left.
pub fn advance(work: WorkFile, equations: Equations, states: [State?], most: Size? = none) -> Int {
  proved require work.is_for(equations)

  // A finished block is never updated or assembled again, and no block is updated twice.
  claim before update_block(_, _, index) {
    0 <= index < states.size
      and states[index] != :factored
      and not update_block(index: index) called
  }

  claim before WorkFile.assemble(_, _, indexes) {
    every index in indexes { 0 <= index < states.size and states[index] is none }
  }

  claim never uses files except [update_block, WorkFile.assemble, WorkFile.trim]

  // If none are left, then none was skipped. And none are left unless there was a limit.
  claim if succeeds and result == 0 {
    every index in 0..states.size {
      states[index] == :factored or update_block(index: index) returned _
    }
  }

  claim if succeeds and most is none { result == 0 }

  pending = unfinished(states)
  work.assemble(equations, pending.filter(index => states[index] is none))

  installment = pending.first_items(most else pending.size)
  for index in installment {
    update_block(work, equations, index) catch cholesky.WeakPivot(weak) {
      work.trim()
      fail weak
    }
  }

  work.trim()
  pending.size - installment.size
}

fn update_block(work: WorkFile, equations: Equations, index: Int) {
  claim WorkFile.commit.calls.size <= 1
  claim if succeeds { WorkFile.commit returned _ }
  claim before WorkFile.commit(_, block) { block.state is :factored }
  claim never uses files except [WorkFile.read, WorkFile.commit]

  coefficients = work.read(index, :assembled)
  work.commit(
    cholesky.update(
      coefficients,
      equations.least_pivots(index),
      earlier => work.read(earlier, :factored),
    )
  )
}
