// Decides which old parts of a growing file to look at again. Linux doesn't say where a file has
// changed, so a sweep goes round and round it, a stretch at a time.

must only panic explicitly

import ./linux { Offset, Status }
import ./pieces { block_size }

// How many pieces a stretch has: 32 MiB after a change, and 1 MiB otherwise. A quiet file is still
// swept, since a write through a mapping needn't show in its status.
const busy_pieces = 256
const quiet_pieces = 8

type Laps = Int where 0 <= it <= 2

pub type Sweep { pub readonly at: Offset = 0, seen: Status? = none, busy_laps: Laps = 0 }
  claim @at % block_size == 0

pub fn Sweep.new() -> Sweep { Sweep {} }

// Returns how many pieces to look at now, given the file's latest status.
pub fn Sweep.plan(edit self, status: Status) -> Int {
  // The change may be behind us, so it takes the rest of this lap and the next to be sure of it.
  if @seen is some(earlier) and not status.is_unchanged_from(earlier) { @busy_laps = 2 }
  @seen = status
  if @busy_laps > 0 { busy_pieces } else { quiet_pieces }
}

pub fn Sweep.move_to(edit self, reached: Offset, size: Offset) {
  proved require reached >= size or reached % block_size == 0

  @at = if reached < size { reached } else { 0 }
  if reached >= size and @busy_laps > 0 { @busy_laps -= 1 }
}
