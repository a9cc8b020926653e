// How a block is stored. All numbers are little-endian.
//
//   8 bytes    xxHash64 of the rest, which shows a write that was cut short
//   8 bytes    0 if the block is assembled, and 1 if it's factored
//   32 bytes   the block's fingerprint
//   the rest   its columns as 64-bit floats, and then zeros up to a whole page
//
// The state and the values share one checksum, so a record never says that it's assembled while it
// holds part of an update.
import xxh
import ./blocks { Block, Column, Shape, State, height }
import ./fingerprints { Fingerprint }

// Records never share a page, so a torn write can't harm a neighbor.
pub const page_size = 4096

const state_at = 8
const fingerprint_at = 16
const columns_at = 48
const column_size = 8 * height

pub fn size(shape: Shape) -> Int {
  (columns_at + shape.width() * column_size).round_up(page_size)
}

pub fn encode(block: Block, fingerprint: Fingerprint) -> List<u8> {
  var record = List.filled(size(block.shape), u8(0))
  record.store_le64(state_at, u64(Int(block.state)))
  record[fingerprint_at..columns_at].copy_from(fingerprint)
  for at, column in block.columns {
    edit bytes = record[columns_at + at * column_size..][..column_size]
    for row, value in column { bytes.store_le64(8 * row, value.bits()) }
  }

  record.store_le64(0, checksum(record))
  record
}

// The state of the block that these bytes hold. It's none unless they're a whole record with this
// fingerprint.
pub fn state_of(record: [u8], shape: Shape, fingerprint: Fingerprint) -> State? {
  claim if result is some(state) {
    record[16..48] == fingerprint[..]
      and record.le64(0) == xxh.xxh64(record[8..])
      and record.le64(8) == if state is :factored { u64(1) } else { u64(0) }
  }

  if record.size != size(shape) or record[fingerprint_at..columns_at] != fingerprint[..] {
    return none
  }

  if record.load_le64(0) != checksum(record) { return none }
  match record.load_le64(state_at) {
    0 => :assembled
    1 => :factored
    else => none
  }
}

pub fn decode(record: [u8], shape: Shape, fingerprint: Fingerprint) -> Block? {
  claim result?.state == state_of(record, shape, fingerprint)

  state = try state_of(record, shape, fingerprint)
  columns = List.filled_by(
    shape.width(),
    at => decode_column(record[columns_at + at * column_size..][..column_size]),
  )
  Block { shape, state, columns }
}

fn decode_column(bytes: [u8]) -> Column {
  require bytes.size == column_size

  var column = [0.0; height]
  for row in 0..height { column[row] = F64.from_bits(bytes.load_le64(8 * row)) }
  column
}

fn checksum(record: [u8]) -> u64 { xxh.xxh64(record[state_at..]) }
