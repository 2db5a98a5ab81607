// Decides how much space the copies have to leave for a writer on the rescue folder's disk.

must only panic explicitly

import io
import unix { FileInfo }
import ./lending { Lender }
import ./linux { Identity, Offset }
import ./narrator
import ./pieces { block_size }

const max_reserve = 1 << 30

pub type Room {
  folder: Path,
  pub readonly device: Int? = none,
  free_at_start: Offset? = none,   // from the first look that could tell
  written: Set<Identity> = Set(),  // the held files on that device that have writers
  has_said_same_disk: Bool = false,
}

pub fn Room.new(take folder: Path) -> Room { Room { folder } }

// If the folder can't be looked at just now, it's taken to be where it was.
pub fn Room.look(edit self) {
  @device = (ensure_folder(@folder) catch _ { none }) else @device
  if @free_at_start is none { @free_at_start = free_space(@folder) }
}

// Makes the folder if it's missing, and returns its device. If that were left to a turn, the turn
// would copy with no reserve.
pub fn ensure_folder(folder: Path) -> Int? {
  if io.stat(folder) is some(found) { return found.device }
  io.make_folders(folder)
  io.stat(folder)?.device
}

// What an ordinary user may still use, if the disk says.
fn free_space(folder: Path) -> Offset? {
  :ok(space) = FileInfo.disk_space(folder) else return none
  if space.total == 0 { none } else { Offset.of(space.available) }
}

// Whether a new folder, which takes a block on most disks, would leave the reserve below `top`.
pub fn fits_folder(top: Path, reserve: Offset?) -> Bool {
  least = reserve else return true
  free = free_space(top) else return true
  free - block_size >= least
}

pub fn Room.note(edit self, file: Identity, is_written_here: Bool) {
  if is_written_here {
    @written.add(file)
    if not replace(edit @has_said_same_disk, true) { narrator.say_same_disk(free_space(@folder)) }
  } else {
    @written.swap_remove(file)
  }
}

// What has to stay free while the disk is shared with a writer.
fn Room.reserve(self) -> Offset? { min(max_reserve, (try @free_at_start) / 2) }

// The reserve, if it applies just now.
pub fn current_reserve() -> Offset? {
  Lender<Room>.borrow(room => if room.written.is_empty() { none } else { room.reserve() })
}
