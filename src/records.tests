import ./samples { cantilever, equations_of, factor_in_memory }

const fingerprint: Fingerprint = [7; 32]

// The same block, before and after its update.
fn both_states() -> [Block; 2] {
  equations = equations_of(cantilever(16))
  [equations.assemble(1), (factor_in_memory(equations) catch _ { panic("it's stable") })[1]]
}

test "a block reads back as it was written" {
  for block in both_states() {
    record = encode(block, fingerprint)
    expect record.size % page_size == 0
    expect decode(record, block.shape, fingerprint) == block
    expect decode(record, block.shape, [8; 32]) is none
  }
}

test "half an update is neither state" {
  [before, after] = both_states()
  (old_record, new_record) = (encode(before, fingerprint), encode(after, fingerprint))
  for cut in 512..columns_at + before.shape.width() * column_size by 512 {
    expect decode(concat([new_record[..cut], old_record[cut..]]), before.shape, fingerprint) is none
    expect decode(concat([old_record[..cut], new_record[cut..]]), before.shape, fingerprint) is none
  }
}

test "damage anywhere is noticed" (position: u16, flipped: u8?) {
  block = both_states()[1]
  var record = encode(block, fingerprint)
  at = Int(position) % record.size
  if flipped is some(bit) { record[at] ^= u8(1) << (bit % 8) } else { record.truncate(at) }
  expect decode(record, block.shape, fingerprint) is none
}

test "a state that this format doesn't have is neither state" {
  block = both_states()[1]
  var record = encode(block, fingerprint)
  record.store_le64(state_at, 2)
  record.store_le64(0, checksum(record))
  expect decode(record, block.shape, fingerprint) is none
}
