// Brings a work file from whatever a kill or an earlier design left in it to the factor of this
// design's table.
import io
import ./blocks { State }
import ./cholesky
import ./equations { Equations }
import ./work_file { WorkFile }

// Whether the file was found to have this block's result, in its place or in the stage.
pub spec fn was_found_finished(index: Int) -> Bool {
  WorkFile.stored_state(index: index) returned some(:factored)
    or any WorkFile.staged_block(_) returned some(staged) { staged.shape.index == index }
}

// Whether the file was found to have nothing valid for this block, or only coefficients that a
// failed sync may have lost.
pub spec fn was_found_missing(index: Int) -> Bool {
  not was_found_finished(index)
    and (WorkFile.stored_state(index: index) returned none or WorkFile.is_in_doubt returned true)
}

// Finishes any interrupted commit, and returns each block's state. That's none for a block whose
// coefficients have to be assembled.
pub fn recover(work: WorkFile, equations: Equations) -> List<State?> {
  proved require work.is_for(equations)

  // The states are the file's own.
  claim if succeeds {
    result.size == equations.shapes.size and WorkFile.staged_block returned _
  }

  claim if succeeds {
    every index, state in result { (state == :factored) == was_found_finished(index) }
  }

  // But coefficients that are in doubt count as missing.
  claim if succeeds {
    every index, state in result {
      (state is none) == was_found_missing(index)
        and (state != :assembled or WorkFile.stored_state(index: index) returned state)
    }
  }

  // All that it may write is the staged block, once.
  claim never uses files except [
    WorkFile.stored_state,
    WorkFile.staged_block,
    WorkFile.is_in_doubt,
    WorkFile.restore,
  ]

  claim before WorkFile.restore(_, block) {
    WorkFile.staged_block returned some(block) and not WorkFile.restore called
  }

  // A staged block is back in its place before the stage can be used again.
  claim if succeeds {
    every index, state in result {
      state != :factored
        or WorkFile.stored_state(index: index) returned some(:factored)
        or any WorkFile.restore(_, block) returned _ { block.shape.index == index }
    }
  }

  var states = List<State?>()
  for index in 0..equations.shapes.size {
    invariant states.size == index
    invariant every done, state in states { WorkFile.stored_state(index: done) returned state }
    invariant every WorkFile.stored_state(_, done) returned state {
      0 <= done < index and states[done] == state
    }

    states.push(work.stored_state(index))
  }

  if work.is_in_doubt() {
    states = states.map(state => if state == :factored { state } else { none })
  }

  // Even if the block's place has its result, a failed sync may have lost that.
  if work.staged_block() is some(staged) {
    work.restore(staged)
    states[staged.shape.index] = :factored
  }

  states
}

// The blocks that need their update, earliest first.
pub fn unfinished(states: [State?]) -> List<Int> {
  claim every index in 0..states.size { result.has(index) == (states[index] != :factored) }
  claim every index in result { 0 <= index < states.size }
  claim every at in 1..result.size { result[at - 1] < result[at] }

  var indexes = List<Int>()
  for index, state in states {
    if state != :factored { indexes.push(index) }
  }

  indexes
}

// Updates the unfinished blocks, or only the first `most` of them, and returns how many are left.
pub fn advance(work: WorkFile, equations: Equations, states: [State?], most: Size? = none) -> Int {
  proved require work.is_for(equations)

  // A finished block is never updated or assembled again, and no block is updated twice.
  claim before update_block(_, _, index) {
    0 <= index < states.size
      and states[index] != :factored
      and not update_block(index: index) called
  }

  claim before WorkFile.assemble(_, _, indexes) {
    every index in indexes { 0 <= index < states.size and states[index] is none }
  }

  claim before WorkFile.cut_off(_, first) {
    not update_block called and every index, state in states { index < first or state is none }
  }

  claim never uses files except [update_block, WorkFile.assemble, WorkFile.cut_off, WorkFile.trim]

  // The stage isn't used again or removed while it may have the only whole copy of a block.
  claim before update_block(_, _, _) { WorkFile.commit never failed }
  claim before WorkFile.trim(_) { WorkFile.commit never failed }

  // A run that ends by itself leaves no stage behind, even if the structure is unstable.
  claim if succeeds or fails cholesky.WeakPivot { WorkFile.trim returned _ }

  // If none are left, then none was skipped. And none are left unless there was a limit.
  claim if succeeds and result == 0 {
    every index in 0..states.size {
      states[index] == :factored or update_block(index: index) returned _
    }
  }

  claim if succeeds { result >= 0 and (most is not none or result == 0) }

  pending = unfinished(states)
  missing = pending.filter(index => states[index] is none)

  // Space that the file had just gained when a sync failed stays lost until it's cut off. That can
  // only lie after the last block that's kept. The cut also takes the file's mark away, so the
  // earlier blocks have to be safe by then.
  tail = states.find_last_where(state => state is not none).map(index => index + 1) else 0
  work.assemble(equations, missing.filter(index => index < tail))
  work.cut_off(tail)
  work.assemble(equations, missing.filter(index => index >= tail))

  installment = pending.first_items(most else pending.size)
  for at, index in installment {
    invariant WorkFile.commit never failed
    invariant every done in installment[..at] { update_block(index: done) returned _ }
    invariant every later in installment[at..] { not update_block(index: later) called }

    update_block(work, equations, index) catch cholesky.WeakPivot(weak) {
      work.trim()
      fail weak
    }
  }

  work.trim()
  pending.size - installment.size
}

fn update_block(work: WorkFile, equations: Equations, index: Int) {
  proved require work.is_for(equations)

  // It updates this block's stored coefficients once, and commits just that result.
  claim cholesky.update.calls.size <= 1
  claim before cholesky.update(block, least_pivots, _) {
    WorkFile.read(index: index, state: :assembled) returned block
      and identical(least_pivots, equations.least_pivots(index))
  }

  claim before WorkFile.commit(_, block) {
    block.shape.index == index and cholesky.update returned block
  }

  // It builds on no blocks but those whose fingerprints are part of this one's.
  claim before WorkFile.read(_, other, state) {
    if state is :assembled {
      other == index
    } else {
      equations.shapes[index].first_needed() <= other < index
    }
  }

  claim WorkFile.commit.calls.size <= 1
  claim if succeeds { WorkFile.commit returned _ }
  claim fails io.Error or WorkFile.commit never failed
  claim before WorkFile.commit(_, block) { block.state is :factored }
  claim never uses files except [WorkFile.read, WorkFile.commit]

  coefficients = work.read(index, :assembled)
  work.commit(
    cholesky.update(
      coefficients,
      equations.least_pivots(index),
      earlier => work.read(earlier, :factored),
    )
  )
}
