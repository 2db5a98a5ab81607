// Brings a draft up to date with an original that may be changing. Nothing here can say that the
// two are equal, since the original may change again behind it.

must only panic explicitly

import io
import ./drafts { Draft }
import ./linux { File, Linux, Offset }
import ./pieces { Piece, block_size }
import ./skips { Run, Skips }
import ./sweep { Sweep }
import ./turns

// Whether a write begins at the edge of a 4 KiB block, and puts more than zeros in each block.
pub spec fn spares_holes(at: Int, bytes: [u8]) -> Bool {
  at % 4096 == 0 and has_no_empty_block(bytes, 0, bytes.size)
}

spec fn has_no_empty_block(bytes: [u8], from: Int, to: Int) -> Bool {
  every start in from..to {
    if start % 4096 == 0 { has_data(bytes, start, min(start + 4096, to)) }
  }
}

spec fn has_data(bytes: [u8], from: Int, to: Int) -> Bool {
  any place in from..to { 0 <= place < bytes.size and bytes[place] != 0 }
}

// The original has been cut to this size, and the draft has to be kept before it follows.
pub data Cut { size: Offset }

// Returns the original's size, or fails with Cut.
pub fn size_to_follow(original: File, draft: Draft) -> Offset {
  size = Linux.status(original.number).size
  if draft.must_keep_before(size) { fail Cut { size } }
  size
}

// An original, the draft that's to follow it, and the free space that each write has to leave.
// A pass's `skipped` is the record of the blocks that can't be read, which outlasts the Mirror.
pub type Mirror { original: read File, draft: read Draft, reserve: Offset? }
  claim not @draft.is_kept

pub fn Mirror.new(original: File, draft: Draft, reserve: Offset?) -> Mirror {
  proved require not draft.is_kept

  Mirror { original, draft, reserve }
}

fn Mirror.size_to_follow(self) -> Offset { size_to_follow(@original, @draft) }

// Copies any growth, tries the skipped blocks again, and goes over the sweep's next stretch.
pub fn Mirror.follow(self, edit skipped: Skips, edit sweep: Sweep) {
  @catch_up(edit skipped)
  @retry(edit skipped)
  stretch = sweep.plan(Linux.status(@original.number))
  size = @draft.size()
  reached = @mend(edit skipped, min(sweep.at, size), size, stretch)
  sweep.move_to(reached, size)
}

// Copies what the original has gained at its end, or cuts off what it has lost.
fn Mirror.catch_up(self, edit skipped: Skips) {
  size = @size_to_follow()
  copied = @draft.size()
  if copied < size { _ = @mend(edit skipped, pieces.block_start(copied), size) }

  @set_size(edit skipped, size)
}

// Goes over the whole file.
pub fn Mirror.mend_all(self, edit skipped: Skips) {
  size = @size_to_follow()
  _ = @mend(edit skipped, 0, size)
  @set_size(edit skipped, size)
}

// Tries the skipped blocks again.
fn Mirror.retry(self, edit skipped: Skips) {
  for run in copy skipped.runs {
    _ = @mend(edit skipped, pieces.block_start(run.from), run.to)
  }
}

fn Mirror.set_size(self, edit skipped: Skips, reached: Offset) {
  // The original may have been cut during the pass.
  size = min(reached, @size_to_follow())

  // A cut that leaves only zeros in a block doesn't free it, and no later pass would find a
  // difference there. So that block is cleared first.
  start = pieces.block_start(size)
  if start < size < @draft.size() {
    block = Linux.read(@draft.file.number, start, block_size)
    kept = block.first_items(size - start)
    if is_zeros(kept) and not is_zeros(block) { @draft.clear(start, kept.size, @reserve) }
  }

  @draft.resize(size)
  skipped.update(size, Int.max_value(), [])
}

// Rewrites the blocks that differ between `from` and `end`, and returns where it stopped.
pub fn Mirror.mend(
  self,
  edit skipped: Skips,
  from: Offset,
  end: Offset,
  max_pieces: Int? = none,
) -> Offset {
  proved require from >= end or from % block_size == 0
  claim if succeeds { result >= end or result % block_size == 0 }

  var at = from, count = 0
  while count != max_pieces {
    piece = pieces.next(@original, @draft.file, at, end) else {
      skipped.update(at, end, [])
      return end
    }

    failed = @mend_piece(piece)
    skipped.update(at, piece.at + piece.size, failed)
    at = piece.at + piece.size
    count += 1
    if at < end { turns.give_way() }
  }

  at
}

// Returns the blocks that it had to skip.
fn Mirror.mend_piece(self, piece: Piece) -> List<Run> {
  proved require piece.at % block_size == 0 and piece.at + piece.size <= Int.max_value()
  claim before io.File.write_at(_, at, bytes) {
    spares_holes(at, bytes) or last Linux.punch_hole returned false
  }

  var failed = List<Run>()
  wanted = Linux.read(@original.number, piece.at, piece.size) catch e {
    if e != linux.io_error { fail e }
    @read_by_blocks(piece, edit failed)
  }

  var found = Linux.read(@draft.file.number, piece.at, wanted.size)

  // The draft will be lengthened with a hole.
  found.grow_to(wanted.size, 0)
  needed = patches(wanted, found)

  // What was written after a cut mustn't get into the copy that's to be kept.
  if not needed.is_empty() { _ = @size_to_follow() }
  for patch in needed {
    match patch.kind {
      :data => {
        proof patch_spares_holes(patch, wanted, piece.at)
        @draft.write(piece.at + patch.from, wanted[patch.from..patch.to], @reserve)
      }
      :hole => @draft.clear(piece.at + patch.from, patch.to - patch.from, @reserve)
    }
  }

  failed
}

// A block that can't be read is given as the draft has it, so that it's left as it is.
fn Mirror.read_by_blocks(self, piece: Piece, edit failed: List<Run>) -> List<u8> {
  proved require piece.at + piece.size <= Int.max_value()
  claim if succeeds { result.size <= piece.size }

  var bytes = List<u8>()
  while bytes.size < piece.size {
    (at, count) = (piece.at + bytes.size, min(block_size, piece.size - bytes.size))
    block = Linux.read(@original.number, at, count) catch e {
      if e != linux.io_error { fail e }
      failed.push(Run { from: at, to: at + count })
      var copied = Linux.read(@draft.file.number, at, count)
      copied.grow_to(count, 0)
      copied
    }

    bytes.extend(block)
    if block.size < count { break }
  }

  bytes
}

type Kind = data | hole
data Patch { kind: Kind, from: Size, to: Size }

// Whether it's a run of whole blocks, none of which is empty if they're to be written.
spec fn Patch.fits(self, wanted: [u8]) -> Bool {
  @from < @to <= wanted.size
    and @from % block_size == 0
    and (@to % block_size == 0 or @to == wanted.size)
    and (@kind is :hole or has_no_empty_block(wanted, @from, @to))
}

proof fn patch_spares_holes(patch: Patch, wanted: [u8], at: Int) {
  require patch.fits(wanted), patch.kind is :data, at % block_size == 0
  claim spares_holes(at + patch.from, wanted[patch.from..patch.to])

  bytes = wanted[patch.from..patch.to]
  prove every start in 0..bytes.size {
    if start % 4096 == 0 { has_data(bytes, start, min(start + 4096, bytes.size)) }
  }
}

const empty_block: [u8; block_size] = [0; block_size]

fn is_zeros(block: [u8]) -> Bool {
  require block.size <= block_size
  claim result == every byte in block { byte == 0 }

  block == empty_block[..block.size]
}

// Lists the runs of blocks that differ. A block of zeros is never written, so it stays a hole.
fn patches(wanted: [u8], found: [u8]) -> List<Patch> {
  require wanted.size == found.size
  claim every patch in result { patch.fits(wanted) }

  var list = List<Patch>()
  for from in 0..wanted.size by block_size {
    invariant every patch in list { patch.fits(wanted) }

    to = min(from + block_size, wanted.size)
    if wanted[from..to] == found[from..to] { continue }
    kind: Kind = if is_zeros(wanted[from..to]) { :hole } else { :data }
    prove from % block_size == 0
    if list.last() is some(last) and last.kind == kind and last.to == from {
      prove Patch { ..last, to }.fits(wanted)
      list[list.size - 1].to = to
    } else {
      list.push(Patch { kind, from, to })
    }
  }

  list
}
