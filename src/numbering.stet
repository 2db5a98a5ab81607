// Chooses a copy's number, which gives it a name that's free: take.wav for attempt 1, take-2.wav
// for 2, and so on. This only looks at the folder, and changes nothing.

must only panic explicitly

import io
import system
import ./names { Names }

// The names in one folder that are spoken for, even while nothing is there.
pub data Reserved {
  folders: Set<List<u8>> = Set(),  // those that its folders want, or have been given
  files: Set<List<u8>> = Set(),    // the own names of the files that are being rescued into it
}

// Where a copy goes, and the names that it has to leave for others there.
pub data Place { folder: Path, reserved: Frozen<Reserved> = Frozen.of(Reserved {}) }

// The names that one file's copies may take in one place.
pub data Numbering { place: Place, names: Names }

// For a disk that refuses the file's own name.
pub fn Numbering.as_plain(self) -> Numbering { Numbering { place: @place, names: Names.plain() } }

pub fn Numbering.finished(self, attempt: Size) -> Path { @path_of(@names.finished(attempt)) }
pub fn Numbering.unfinished(self, attempt: Size) -> Path { @path_of(@names.unfinished(attempt)) }
pub fn Numbering.kept(self, attempt: Size) -> Path { @path_of(@names.kept(attempt)) }

fn Numbering.path_of(self, name: [u8]) -> Path { "{@place.folder}/{system.decode_file_name(name)}" }

fn Numbering.is_taken(self, name: [u8]) -> Bool {
  @place.reserved.folders.has(name) or io.stat_no_follow(@path_of(name)) is not none
}

// The first attempt from `start` on that leaves every other file its own name, both before and
// after the copy is finished.
fn Numbering.allowed_from(self, start: Size) -> Size {
  own_names = @place.reserved.files
  var attempt = start
  while attempt > 1
      and (own_names.has(@names.finished(attempt)) or own_names.has(@names.unfinished(attempt))) {
    attempt = advance(attempt, 1)
  }

  attempt
}

// An allowed attempt after `start` that's free in both its forms. One that isn't allowed goes by
// the next that is, so that it leads the search past no gap.
pub fn Numbering.free_after(self, start: Size) -> Size {
  @allowed_from(end_of_used(start, attempt => {
    allowed = @allowed_from(attempt)
    @is_taken(@names.finished(allowed)) or @is_taken(@names.unfinished(allowed))
  }))
}

// A copy that's kept from before a cut has a suffix of its own, so it may have any free number.
pub fn Numbering.free_to_keep_after(self, start: Size) -> Size {
  end_of_used(start, attempt => @is_taken(@names.kept(attempt)))
}

// What a draft tries first when it's finished. That's its own attempt, unless the file that has
// that name has since been sent to this folder.
pub fn Numbering.first_choice(self, own: Size) -> Size {
  if @allowed_from(own) == own { own } else { @free_after(own) }
}

// The finished names that come before the one that a new copy would get.
pub type Earlier { numbering: Numbering, attempt: Size = 1, end: Size }

// A draft that has its `own` attempt already keeps that, unless its finished name has been taken.
pub fn Numbering.earlier(self, own: Size?) -> Earlier {
  attempt = own else return Earlier { numbering: self, end: @free_after(0) }
  choice = @first_choice(attempt)
  end = if @is_taken(@names.finished(choice)) { @free_after(choice) } else { choice }
  Earlier { numbering: self, end }
}

pub fn Earlier.is_empty(self) -> Bool { @attempt >= @end }

pub fn Earlier.next(edit self) -> Path? {
  if @is_empty() { return none }
  path = @numbering.finished(@attempt)
  @attempt = @numbering.allowed_from(advance(@attempt, 1))
  path
}

// Finds the end of the attempts that are in use by doubling and then halving, since a program that
// leaks its rotated logs can have thousands of files with one name.
fn end_of_used<E>(start: Size, is_used: fn(Size) -> Bool fails E) -> Size {
  var used = start, free = advance(start, 1)
  while is_used(free) {
    (used, free) = (free, advance(free, min(free - start, max_stride)))
  }

  while free - used > 1 {
    middle = used + (free - used) / 2
    if is_used(middle) { used = middle } else { free = middle }
  }

  free
}

// With no limit, a few dozen well-chosen names would make the number overflow.
const max_stride = 1 << 16

fn advance(attempt: Size, stride: Int) -> Size {
  require 0 < stride <= max_stride

  Size.of(attempt + stride) else panic("no folder has a trillion files")
}
