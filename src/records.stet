// How a block is stored. All numbers are little-endian.
//
//   8 bytes    xxHash64 of the rest, which shows a write that was cut short
//   8 bytes    0 if the block is assembled, and 1 if it's factored
//   32 bytes   the block's fingerprint
//   the rest   its columns as 64-bit floats, and then zeros up to a whole page
//
// The state and the values share one checksum, so a record never says that it's assembled while it
// holds part of an update.
import xxh
import ./blocks { Block, Column, Shape, State, height }
import ./fingerprints { Fingerprint }

// Records never share a page, so a torn write can't harm a neighbor.
pub const page_size = 4096

const state_at = 8
const fingerprint_at = 16
const columns_at = 48
const column_size = 8 * height

pub fn size(shape: Shape) -> Int {
  claim result > 0 and result % page_size == 0

  (columns_at + shape.width() * column_size).round_up(page_size)
}

// The value that a record has in this column and row.
spec fn value_at(record: [u8], at: Int, row: Int) -> F64 {
  F64.from_bits(record.le64(columns_at + at * column_size + 8 * row) else 0)
}

// Whether a record has these as its first columns.
pub spec fn has_columns(record: [u8], columns: [Column]) -> Bool {
  every at, column in columns {
    every row, value in column { identical(value_at(record, at, row), value) }
  }
}

pub fn encode(block: Block, fingerprint: Fingerprint) -> List<u8> {
  // What's written is taken for a whole record in the same state.
  claim result.size == size(block.shape)
  claim state_of(result, block.shape, fingerprint) == block.state
  claim has_columns(result, block.columns)

  var record = List.filled(size(block.shape), u8(0))
  record.store_le64(state_at, u64(Int(block.state)))
  record[fingerprint_at..columns_at].copy_from(fingerprint)
  for at, column in block.columns {
    invariant has_columns(record, block.columns[..at])

    encode_column(edit record[columns_at + at * column_size..][..column_size], column)
  }

  record.store_le64(0, checksum(record))
  record
}

// The state of the block that these bytes hold. It's none unless they're a whole record with this
// fingerprint.
pub fn state_of(record: [u8], shape: Shape, fingerprint: Fingerprint) -> State? {
  claim if result is some(state) {
    record[16..48] == fingerprint[..]
      and record.le64(0) == xxh.xxh64(record[8..])
      and record.le64(8) == if state is :factored { u64(1) } else { u64(0) }
  }

  // No good record is turned down.
  claim if record.size == size(shape)
      and record[16..48] == fingerprint[..]
      and record.le64(0) == xxh.xxh64(record[8..])
      and record.le64(8) is some(0) | some(1) {
    result is not none
  }

  if record.size != size(shape) or record[fingerprint_at..columns_at] != fingerprint[..] {
    return none
  }

  if record.load_le64(0) != checksum(record) { return none }
  match record.load_le64(state_at) {
    0 => :assembled
    1 => :factored
    else => none
  }
}

pub fn decode(record: [u8], shape: Shape, fingerprint: Fingerprint) -> Block? {
  claim result?.state == state_of(record, shape, fingerprint)
  claim if result is some(block) { block.shape == shape }
  claim if result is some(block) {
    block.columns.size == shape.width() and has_columns(record, block.columns)
  }

  state = try state_of(record, shape, fingerprint)
  columns = List.filled_by(
    shape.width(),
    at => decode_column(record[columns_at + at * column_size..][..column_size]),
  )
  Block { shape, state, columns }
}

fn encode_column(edit bytes: [u8], column: Column) {
  require bytes.size == column_size
  claim every row, value in column { bytes.le64(8 * row) == value.bits() }

  for row, value in column {
    // Storing a value leaves the earlier ones alone.
    invariant every done in 0..row { bytes.le64(8 * done) == column[done].bits() }

    bytes.store_le64(8 * row, value.bits())
  }
}

fn decode_column(bytes: [u8]) -> Column {
  require bytes.size == column_size
  claim every row, value in result { identical(value, F64.from_bits(bytes.load_le64(8 * row))) }

  var column = [0.0; height]
  for row in 0..height { column[row] = F64.from_bits(bytes.load_le64(8 * row)) }
  column
}

fn checksum(record: [u8]) -> u64 { xxh.xxh64(record[state_at..]) }

// A block reads back with every value as it was written.
pub proof fn reads_back(block: Block, fingerprint: Fingerprint) {
  require block.columns.size == block.shape.width()
  claim if decode(encode(block, fingerprint), block.shape, fingerprint) returns decoded {
    decoded is some(read_back) and identical(read_back, block)
  }
}
