// The one file in which the table is built and factored:
//
//   a header page | a record for each block, in order | the stage, while a run is unfinished
//
// The file has no cursor or counter that could disagree with the blocks. Each record says for
// itself how far it has come, and which design it's good for.
//
// Bytes that a failed sync has lost still read back, and the run may be killed before it can cut
// them off. So whatever it may have lost has to be written again by the next run. A result is found
// in the stage. For any other write, the file is first marked as in doubt, by a stray byte beyond
// its last whole page. The next staged block or the trim takes that mark away.
import io
import system { Disk }
import ./blocks { Block, Shape, State }
import ./equations { Equations }
import ./fingerprints { Fingerprint }
import ./records { page_size }

// Raise the number if the records or the arithmetic change, so that old blocks aren't built on.
const header = "bridge work file, format 1\n"

// The rest of the header's page.
const padding: List<u8> = List.filled(page_size - header.size, u8(0))

// A run that has just been killed may hold its lock for a moment.
const lock_wait = 2s

// A disk that has just failed a sync may fail the cut that follows, and then recover.
const cut_tries = 3

pub table Refusal | message: Str {
  foreign         | "this isn't a work file of this program, so it's left alone: choose another, or remove it if you don't need it"
  in_use          | "another run is using the work file"
  changed         | "the work file was changed or damaged during this run, so run it again"
  overwritten     | "the work file was emptied or written over during this run, so remove it or choose another, and then run it again"
}

type Slot { shape: Shape, fingerprint: Fingerprint, offset: Int }

spec fn Slot.end(self) -> Int { @offset + records.size(@shape) }

// The state of this slot's block, if a file with these contents has it whole at `start`.
spec fn Slot.state_at(self, contents: List<u8>, start: Int) -> State? {
  record = try contents.slice(start, start + records.size(@shape))
  records.state_of(record, @shape, @fingerprint)
}

// Whether a file with these contents has this very block at `start`, with this slot's fingerprint.
spec fn Slot.has_at(self, contents: List<u8>, start: Int, block: Block) -> Bool {
  @state_at(contents, start) == block.state
    and block.shape == @shape
    and block.columns.size == @shape.width()
    and records.has_columns(contents[start..start + records.size(@shape)], block.columns)
}

pub type WorkFile { file: io.File, slots: List<Slot>, stage_offset: Int }
  claim every index, slot in @slots { slot.shape.index == index }

  // The header, the blocks and the stage each have whole pages of their own.
  claim @stage_offset >= page_size and @stage_offset % page_size == 0
  claim every slot in @slots {
    slot.offset >= page_size and slot.offset % page_size == 0 and slot.end() <= @stage_offset
  }

  claim every later in 0..@slots.size {
    every earlier in 0..later { @slots[earlier].end() <= @slots[later].offset }
  }

// Whether the file was opened for these equations.
pub spec fn WorkFile.is_for(self, equations: Equations) -> Bool {
  @slots.map(slot => slot.shape) == equations.shapes
    and @slots.map(slot => slot.fingerprint) == fingerprints.of_blocks(equations)
}

// Whether the block has the shape of its place in the file.
pub spec fn WorkFile.has_place_for(self, block: Block) -> Bool {
  @slots.get(block.shape.index)?.shape == block.shape
}

// Whether this run has locked the file, and has found that it's a work file or may become one.
pub spec fn is_ours() -> Bool {
  io.File.lock(shared: false) returned _
    and (has_header returned true or is_unwritten returned true)
}

// Opens or creates the file, and locks it until it's dropped.
pub fn open(path: Path, equations: Equations) -> WorkFile {
  claim if succeeds { result.is_for(equations) }

  // What it finds in the file can't be another run's work in progress.
  claim before has_header(_) { io.File.lock(shared: false) returned _ }
  claim before is_unwritten(_) { io.File.lock(shared: false) returned _ }

  // It writes nothing but the header's page, it cuts no block off, and what it hands on is synced.
  claim before io.File.write_at(_, offset, bytes) {
    (offset == 0 and bytes == header.bytes)
      or (offset == header.size and offset + bytes.size == page_size)
  }

  claim before io.File.resize(_, size) {
    is_unwritten returned true or (last io.File.size returned found and size > found)
  }

  claim if succeeds { io.File.sync returned _ }

  var slots = List<Slot>(), offset = page_size
  wanted = fingerprints.of_blocks(equations)
  for index, fingerprint in wanted {
    // The slots so far are these equations'. The proof is slow without this.
    invariant slots.map(slot => slot.shape) == equations.shapes[..index]
      and slots.map(slot => slot.fingerprint) == wanted[..index]

    shape = equations.shapes[index]
    slots.push(Slot { shape, fingerprint, offset })
    offset += records.size(shape)
  }

  file = io.open_to_write(path)
  if file.stat().kind is not :file { fail Refusal.foreign }
  file.lock(wait: lock_wait) catch io.Error { reason: :busy, .. } { fail Refusal.in_use }
  if is_unwritten(file) {
    // Even a whole header is written afresh, since a failed sync may have lost it. Only a cut frees
    // such a page, and a file that lost its header would be refused from then on.
    file.resize(0)
    write_durably(file, 0, header)
  } else if has_header(file) {
    clear_padding(file)

    // A killed run's last write may only be in memory, and this run is about to rely on it.
    sync(file, unsynced_from: 0)
  } else {
    fail Refusal.foreign
  }

  WorkFile { file, slots, stage_offset: offset }
}

// Clears any damage in the header's page. If the file is in doubt, an earlier repair may be lost.
fn clear_padding(file: io.File) {
  if not is_marked(file) and file.read_exact(header.size, padding.size) == padding { return }
  mark(file, end: file.size().round_up(page_size))
  file.write_at(header.size, padding)
}

// Marks the file as in doubt, and drops whatever it has beyond `end`, which is a page's end.
fn mark(file: io.File, end: Int) { file.resize(end + 1) }

fn is_marked(file: io.File) -> Bool { file.size() % page_size != 0 }

// Whether coefficients that read back may not be on the disk.
pub fn WorkFile.is_in_doubt(self) -> Bool { is_marked(@file) }

fn has_header(file: io.File) -> Bool {
  claim never uses files except [files.read]
  claim every contents: List<u8> {
    if succeeds and io.holds(file.name, contents) { result == contents.starts_with(header) }
  }

  file.read_exact(0, header.size) is some(start) and start == header.bytes
}

// Whether the file holds no more than its header, or what a power cut left of that.
fn is_unwritten(file: io.File) -> Bool {
  claim never uses files except [files.read]
  claim every contents: List<u8> {
    if succeeds and io.holds(file.name, contents) {
      result
        == (contents.size <= header.size
          and every at, byte in contents { byte == 0 or byte == header[at] })
    }
  }

  if file.size() > header.size { return false }
  for at, byte in file.read_all() {
    if byte != 0 and byte != header.get(at) { return false }
  }

  true
}

// The state of the block in its own place. It's none if that's missing, torn or another design's.
pub fn WorkFile.stored_state(self, index: Int) -> State? {
  claim never uses files except [files.read]
  claim every contents: List<u8> {
    if succeeds and io.holds(@file.name, contents) {
      result == @slots[index].state_at(contents, @slots[index].offset)
    }
  }

  slot = @slots[index]
  record = try @file.read_exact(slot.offset, records.size(slot.shape))
  records.state_of(record, slot.shape, slot.fingerprint)
}

// The factored block that's whole in the stage, if it's one of this design's.
pub fn WorkFile.staged_block(self) -> Block? {
  claim never uses files except [files.read]
  claim if succeeds and result is some(block) { block.state is :factored and @has_place_for(block) }
  claim every contents: List<u8> {
    if succeeds and io.holds(@file.name, contents) {
      match result {
        some(block) => @slots[block.shape.index].has_at(contents, @stage_offset, block)
        none => every slot in @slots { slot.state_at(contents, @stage_offset) != :factored }
      }
    }
  }

  largest = try @slots.map(slot => records.size(slot.shape)).max()
  var stage = List.filled(largest, u8(0))
  size = @file.read_at(@stage_offset, edit stage)
  for slot in @slots {
    record = stage[..size].first_items(records.size(slot.shape))
    if records.decode(record, slot.shape, slot.fingerprint) is some(block)
        and block.state is :factored {
      return block
    }
  }

  none
}

// Reads a block that the caller knows to be in this state.
pub fn WorkFile.read(self, index: Int, state: State) -> Block {
  claim never uses files except [files.read]
  claim if succeeds {
    result.state == state and result.shape == @slots[index].shape
  }

  claim every contents: List<u8> {
    if succeeds and io.holds(@file.name, contents) {
      @slots[index].has_at(contents, @slots[index].offset, result)
    }
  }

  // Just running it again is only advised for a file that the next run will take as a work file.
  claim every contents: List<u8> {
    if fails Refusal.changed and io.holds(@file.name, contents) { contents.starts_with(header) }
  }

  slot = @slots[index]
  if @file.read_exact(slot.offset, records.size(slot.shape)) is some(record)
      and records.decode(record, slot.shape, slot.fingerprint) is some(block)
      and block.state == state {
    return block
  }

  // Even a file that's empty now may be refused later, since a copy onto it may have just begun.
  fail if has_header(@file) { Refusal.changed } else { Refusal.overwritten }
}

// Writes these blocks' coefficients, in rising order. They need no staging, since writing them
// again gives the same bytes.
pub fn WorkFile.assemble(self, equations: Equations, indexes: [Int]) {
  proved require @is_for(equations)
  claim never uses files except [io.File.resize, io.File.write_at, sync]

  // The file is marked before anything is written, and the mark cuts no block off.
  claim before io.File.resize(_, size) { size > @stage_offset and size % page_size != 0 }
  claim before io.File.write_at(_, _, _) { io.File.resize returned _ }

  // It writes these blocks' coefficients in their own places, and nothing else.
  claim before io.File.write_at(_, offset, bytes) {
    any index in indexes {
      @slots.get(index) is some(slot)
        and offset == slot.offset
        and bytes == records.encode(equations.assemble(index), slot.fingerprint)
    }
  }

  claim if succeeds {
    every index in indexes { io.File.write_at(at: @slots[index].offset) returned _ }
  }

  claim if succeeds {
    after io.File.write_at returned _ { io.File.sync returned _ }
  }

  first = indexes.first() else return
  mark(@file, end: @stage_offset)
  for at, index in indexes {
    // The blocks so far have been written. The proof is slow without this.
    invariant every done in indexes[..at] {
      0 <= done < @slots.size and io.File.write_at(at: @slots[done].offset) returned _
    }

    slot = @slots[index]
    @file.write_at(slot.offset, records.encode(equations.assemble(index), slot.fingerprint))
  }

  sync(@file, unsynced_from: @slots[first].offset)
}

// Removes this block and all that follows it, if there's such a block.
pub fn WorkFile.cut_off(self, first: Int) {
  claim before io.File.resize(_, size) { @slots.get(first)?.offset == size }
  claim never uses files except [io.File.resize]

  if @slots.get(first) is some(slot) { @file.resize(slot.offset) }
}

// Replaces a block's coefficients with the result of its update. At every moment, the disk has
// either the whole coefficients or the whole result.
pub fn WorkFile.commit(self, block: Block) {
  proved require block.state is :factored and @has_place_for(block)
  spec place = @slots[block.shape.index].offset
  spec wanted = records.encode(block, @slots[block.shape.index].fingerprint)

  // It writes nothing but this block, and if it succeeds, the block is safe in its own place.
  claim before write_durably(_, offset, bytes) {
    bytes == wanted and (offset == @stage_offset or offset == place)
  }

  claim if succeeds { write_durably(offset: place, bytes: wanted) returned _ }

  // Nothing is overwritten until the same bytes are safe in the stage.
  claim before write_durably(_, offset, bytes) {
    offset == @stage_offset or write_durably(offset: @stage_offset, bytes: bytes) returned _
  }

  claim never uses files except [write_durably]

  slot = @slots[block.shape.index]
  record = records.encode(block, slot.fingerprint)
  write_durably(@file, @stage_offset, record)
  write_durably(@file, slot.offset, record)
}

// Finishes a commit that may have been interrupted, by copying the staged block to its place.
pub fn WorkFile.restore(self, staged: Block) {
  proved require staged.state is :factored and @has_place_for(staged)
  spec place = @slots[staged.shape.index].offset
  spec wanted = records.encode(staged, @slots[staged.shape.index].fingerprint)

  // The stage is left alone, since it may have the only whole copy.
  claim before write_durably(_, offset, bytes) { offset == place and bytes == wanted }
  claim if succeeds { write_durably(offset: place, bytes: wanted) returned _ }
  claim never uses files except [write_durably]

  slot = @slots[staged.shape.index]
  write_durably(@file, slot.offset, records.encode(staged, slot.fingerprint))
}

// Ends the file after its last block, without the stage, the mark or what a larger design left
// behind. So once every block is factored, the file's bytes don't depend on its history.
pub fn WorkFile.trim(self) {
  // It touches neither the header nor a block.
  claim before io.File.resize(_, size) { size == @stage_offset }
  claim if succeeds {
    after io.File.resize returned _ { io.File.sync returned _ }
  }

  claim never uses files except [files.read, io.File.resize, sync]

  if @file.size() == @stage_offset { return }
  @file.resize(@stage_offset)
  sync(@file, unsynced_from: @stage_offset)
}

fn write_durably(file: io.File, offset: Int, bytes: [u8]) {
  claim before io.File.write_at(_, at, data) { at == offset and data == bytes }
  claim before sync(_, unsynced_from) { unsynced_from == offset }
  claim never uses files except [io.File.write_at, sync]
  claim if succeeds { io.File.write_at(at: offset, data: bytes) returned _ }
  claim if succeeds {
    after io.File.write_at returned _ { io.File.sync returned _ }
  }

  file.write_at(offset, bytes)
  sync(file, unsynced_from: offset)
}

// After a failed sync, Linux still reads back the bytes that it has lost, and no later sync saves
// them. So they're cut off at once.
fn sync(file: io.File, unsynced_from: Int) {
  claim before Disk.truncate_and_reopen(_, size) { size == unsynced_from and io.File.sync failed _ }
  claim succeeds or Disk.truncate_and_reopen called
  claim never uses files except [io.File.sync, Disk.truncate_and_reopen]

  file.sync() catch error {
    // If every try fails, the next run writes them again, as it does after a kill.
    for _ in 0..cut_tries {
      if Disk.truncate_and_reopen(file.handle, unsynced_from) is :ok(_) { break }
    }

    fail error
  }
}
