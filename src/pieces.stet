// Walks through two files side by side, and steps over the holes that they share.

must only panic explicitly

import tasks
import ./linux { File, Linux, Offset }

// The smallest hole that's kept, which is the block of most Linux disks.
pub const block_size = 4096

// How much is read at once. It's small enough to stay in the processor's cache.
pub const piece_size = 32 * block_size

pub data Piece { at: Offset, size: Size }

// The user has asked the tool to stop.
pub data Interrupted {}

pub Interrupted is Shown {
  fn text(self) -> LogLine { "it was interrupted" }
}

// Returns the next piece between `from` and `end` in which either file may have data. It begins at
// the edge of a block, if `from` does.
pub fn next(first: File, second: File, from: Offset, end: Offset) -> Piece? {
  claim if succeeds and result is some(piece) {
    from <= piece.at < piece.at + piece.size <= end
      and (piece.size == piece_size or piece.at + piece.size == end)
      and (piece.at % block_size == 0 or from % block_size != 0)
  }

  if not tasks.yield_now() { fail Interrupted {} }

  // If a damaged disk can't say where the data is, it may be right here.
  in_first = Linux.next_data(first.number, from) catch e {
    if e == linux.io_error { from } else { fail e }
  }

  var found = min(in_first else end, end)
  if found > from {
    found = min(Linux.next_data(second.number, from) else end, found)
  }

  if found == end { return none }
  at = max(from, block_start(found))
  Piece { at, size: min(end - at, piece_size) }
}

pub fn block_start(at: Offset) -> Offset { at - at % block_size }
