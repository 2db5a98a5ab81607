// A copy in the rescue folder, from its creation until it gets its finished name. This is the only
// module that changes files, and it only writes to those that it has just created.

must only panic explicitly

import io
import system
import tasks
import ./linux { Identity, Linux, Offset }
import ./names { Names, Reserved }
import ./pieces { block_size }
import ./turns

// `writer` and `file` are the same file. The second is for the calls that std doesn't have.
pub type Draft {
  folder: Path,
  names: Names,
  attempt: Size,
  writer: io.File,
  pub readonly file: linux.File,
  pub readonly has_failed_sync: Bool = false,
  pub readonly kept: List<Kept> = [],  // all that were kept for this original, oldest first
  pub readonly is_kept: Bool = false,  // If so, it's never changed again.
}

// A copy from before its original was cut.
pub data Kept { path: Path, size: Offset }

// Where a copy goes, and the names that it has to leave for others there.
pub data Place { folder: Path, reserved: Frozen<Reserved> }

type Purpose = rescue | keeping

// Makes an empty draft, with one of `names` that's free in both its forms. A rescue that has
// an `attempt` already stays with that, if it can.
pub fn Draft.create(folder: Path, names: Names, attempt: Size? = none) -> Draft {
  claim if succeeds { not result.is_kept }

  io.make_folders(folder)
  if attempt is some(own) and create_at(folder, names, own) is some(draft) { return draft }

  // Some disks refuse names that others allow, as FAT does one with a colon.
  create_named(folder, names) catch io.Error { reason: :invalid, .. } {
    create_named(folder, names.as_plain())
  }
}

// Makes a draft and removes it again. A folder's rights don't tell whether that will work.
pub fn try_folder(folder: Path) {
  draft = Draft.create(folder, Names.plain())
  _ = Disk.unlink(draft.writer.handle)
}

fn create_named(folder: Path, names: Names) -> Draft {
  var attempt: Size = 0
  loop {
    attempt = free_attempt_after(attempt, folder, names, :rescue)
    if create_at(folder, names, attempt) is some(draft) { return draft }
  }
}

// Returns none if the name is taken.
fn create_at(folder: Path, names: Names, attempt: Size) -> Draft? {
  path = inside(folder, names.unfinished(attempt))
  writer = io.create_new(path, none) catch io.Error { reason: :exists, .. } { return none }
  file = open_again(writer, path) catch e {
    // Otherwise every retry would leave another empty file. This only removes our own.
    _ = Disk.unlink(writer.handle)
    fail e
  }

  Draft { folder, names, attempt, writer, file }
}

fn open_again(writer: io.File, path: Path) -> linux.File {
  stat = writer.stat()
  identity = Identity { device: stat.device, inode: stat.inode }
  linux.File.open(system.raw_name_bytes(path.display()), identity, :read_write)
}

// The finished names that come before the one that a new copy would get, numbered from 1.
pub type Earlier { folder: Path, names: Names, pub readonly end: Size }

// Returns none if that name is another file's own.
pub fn Earlier.path(self, attempt: Int) -> Path? {
  if @names.must_pass_over(attempt) { none } else { inside(@folder, @names.finished(attempt)) }
}

// A draft that's in place has chosen its name already, and keeps it unless that has been taken.
pub fn Earlier.of(folder: Path, names: Names, draft: Draft?) -> Earlier {
  if draft is some(own) and own.is_in_place() {
    var end = own.first_choice()
    if is_taken(folder, own.names, own.names.finished(end)) {
      end = free_attempt_after(end, folder, own.names, :rescue)
    }

    return Earlier { folder, names: own.names, end }
  }

  Earlier { folder, names, end: free_attempt_after(0, folder, names, :rescue) }
}

// Finds the end of the numbers that are in use by doubling and then halving, since a program that
// leaks its rotated logs can have thousands of files with one name.
fn free_attempt_after(start: Size, folder: Path, names: Names, purpose: Purpose) -> Size {
  var used = start, free = advance(start, 1)
  while is_in_use(folder, names, free, purpose) {
    (used, free) = (free, advance(free, min(free - start, max_stride)))
  }

  while free - used > 1 {
    middle = used + (free - used) / 2
    if is_in_use(folder, names, middle, purpose) { used = middle } else { free = middle }
  }

  if purpose is :keeping { free } else { allowed_from(free, names) }
}

fn allowed_from(start: Size, names: Names) -> Size {
  var attempt = start
  while names.must_pass_over(attempt) { attempt = advance(attempt, 1) }
  attempt
}

// With no limit, a few dozen well-chosen names would make the number overflow.
const max_stride = 1 << 16

fn advance(attempt: Size, stride: Int) -> Size {
  require 0 < stride <= max_stride

  Size.of(attempt + stride) else panic("no folder has a trillion files")
}

// A number that's passed over goes by the next that isn't, so that it leads the search past no gap.
fn is_in_use(folder: Path, names: Names, attempt: Size, purpose: Purpose) -> Bool {
  if purpose is :keeping { return is_taken(folder, names, names.kept(attempt)) }
  allowed = allowed_from(attempt, names)
  is_taken(folder, names, names.finished(allowed))
    or is_taken(folder, names, names.unfinished(allowed))
}

fn inside(folder: Path, name: [u8]) -> Path { "{folder}/{system.decode_file_name(name)}" }

fn is_taken(folder: Path, names: Names, name: [u8]) -> Bool {
  names.reserved.folders.has(name) or io.stat_no_follow(inside(folder, name)) is not none
}

// Nothing is moved. If the draft isn't there, it counts as lost, and is started again there.
pub fn Draft.assign(edit self, place: Place) {
  @folder = place.folder
  @names.reserved = place.reserved
}

pub fn Draft.path(self) -> Path { inside(@folder, @names.unfinished(@attempt)) }
pub fn Draft.size(self) -> Offset { Linux.status(@file.number).size }

pub fn Draft.has_other_name_than(self, names: Names) -> Bool {
  @names.finished(1) != names.finished(1)
}

// False if someone has removed, moved or replaced the draft.
pub fn Draft.is_in_place(self) -> Bool { @is_at(@path()) }

fn Draft.is_at(self, path: Path) -> Bool {
  io.stat_no_follow(path) is some(found) and found.is_same_file(@writer.stat())
}

// Starts again from nothing if what was written so far can't be relied on. After a failed sync the
// bytes still read back, so a comparison would pass, but they may never reach the disk.
pub fn Draft.restart_if_lost(edit self) {
  proved require not @is_kept

  if not @is_in_place() {
    self = Draft { ..Draft.create(@folder, @names), kept: copy @kept }
  } else if @has_failed_sync {
    @writer = match Disk.truncate_and_reopen(@writer.handle, 0) {
      :ok(handle) => io.File.of(handle, @writer.name)
      :failed(reason) => fail @writer.error(reason)
    }

    @has_failed_sync = false
  }
}

// A sparse file in memory can be twice as large as std can write.
const max_size = 1 << 62

// A write would have taken the free space below the reserve.
pub data NoRoom {}

// The free space is looked at for each write, since the original's writer is using it up too.
pub fn Draft.write(self, at: Offset, bytes: [u8], reserve: Offset? = none) {
  proved require not @is_kept

  // There's at most one write, and by the look just before it, that leaves the reserve.
  claim io.File.write_at.calls.size <= 1
  claim before io.File.write_at(_, _, written) {
    if reserve is some(least) {
      last Disk.free_space returned look and if look is :ok(free) { free - written.size >= least }
    }
  }

  if at > max_size - bytes.size { fail @writer.error(:too_large) }
  if reserve is some(least) and Disk.free_space(@writer.handle) is :ok(free) {
    if free - bytes.size.round_up(block_size) < least { fail NoRoom {} }
  }

  @writer.write_at(at, bytes)
}

// Makes a range read as zeros, and frees its space if the disk can. Only whole blocks can be freed,
// so a range that ends inside one has to be the end of the file, and may take the rest of it too.
pub fn Draft.clear(self, at: Offset, count: Size, reserve: Offset?) {
  proved require not @is_kept

  if not Linux.punch_hole(@file.number, at, count.round_up(block_size)) {
    @write(at, List.filled(count, u8(0)), reserve)
  }
}

// Freeing gigabytes takes seconds, so that's done about `step` bytes at a time.
pub fn Draft.resize(self, size: Offset, step: Int = 1 << 26) {
  proved require not @is_kept
  require step > 0
  claim before io.File.resize(_, reached) { reached >= size }

  if size > max_size { fail @writer.error(:too_large) }
  status = Linux.status(@file.number)
  var excess = min(status.size, max_size) - size
  var steps = min(excess, status.stored) / step
  while steps > 1 and excess > 0 {
    excess -= excess / steps
    steps -= 1
    @writer.resize(size + excess)
    turns.give_way()
  }

  if status.size != size { @writer.resize(size) }
}

pub fn Draft.sync(edit self) {
  // It only succeeds if the disk said so, and a failure is remembered for restart_if_lost.
  claim if succeeds {
    any io.File.sync(synced) returned _ { identical(synced, @writer) }
  }

  claim if fails { @has_failed_sync }

  // Ctrl-C mustn't look like a failing disk.
  size = @size() catch _ { max_size }
  turns.step_aside(size, () => tasks.uncanceled(forever, () => @writer.sync())) catch e {
    @has_failed_sync = true
    fail e
  }
}

// For a draft that's left unfinished, since no rename will make its name durable.
pub fn Draft.sync_with_name(edit self) {
  @sync()
  io.sync_parent(@path())
}

// Its own number, unless the file that has that name has since been sent to this folder.
fn Draft.first_choice(self) -> Size {
  if not @names.must_pass_over(@attempt) { return @attempt }
  free_attempt_after(@attempt, @folder, @names, :rescue)
}

// Gives the draft its finished name, or a later one if something has taken that meanwhile.
pub fn Draft.publish(self) -> Path {
  proved require not @is_kept

  // The path that's returned is the one that this draft was durably renamed to.
  claim if succeeds {
    last io.rename_new(from, to, durable) returned _
      and durable
      and identical(to, result)
      and identical(from, @path())
  }

  claim before io.rename_new(_, _, _) { Draft.is_in_place returned true }

  if not @is_in_place() { fail @writer.error(:missing) }
  var attempt = @first_choice()
  loop {
    finished = inside(@folder, @names.finished(attempt))
    tasks.uncanceled(forever, () => io.rename_new(@path(), finished)) catch e {
      if e.reason is not :exists {
        @take_back(finished)
        fail e
      }

      attempt = free_attempt_after(attempt, @folder, @names, :rescue)
      continue
    }

    return finished
  }
}

// A rename that fails may have moved the draft, and only failed to sync the folder. If it stayed
// there, the next turn would find it missing, and every retry would leave another whole copy.
fn Draft.take_back(self, finished: Path) {
  if @is_at(finished) {
    tasks.uncanceled(forever, () => io.rename_new(finished, @path(), durable: false))
  }
}

// Whether the draft has to be kept before it follows an original of this size.
pub fn Draft.must_keep_before(self, size: Offset) -> Bool {
  claim if succeeds {
    last Draft.size returned had
      and result == (2 * size < had and every earlier in @kept { had > earlier.size })
  }

  copied = @size()
  size < copied - size and @kept.all(earlier => earlier.size < copied)
}

// Keeps the draft as it stands. A rename needs no room, and a crash leaves one name or the other.
pub fn Draft.keep(edit self) {
  proved require not @is_kept
  claim before io.rename_new(_, _, _) {
    any io.File.sync(synced) returned _ { identical(synced, (old self).writer) }
  }

  size = @size()
  @sync()
  path = tasks.uncanceled(forever, () => {
    @move_aside(@names) catch io.Error { reason: :invalid, .. } { @move_aside(@names.as_plain()) }
  })

  @kept.push(Kept { path, size })
  @is_kept = true
}

// Syncing the new name is left to `successor`, so that a failure of that needs no taking back.
fn Draft.move_aside(self, names: Names) -> Path {
  // A kept copy never looks like a finished one.
  claim before io.rename_new(_, to, _) {
    last inside(_, name) returned joined
      and identical(joined, to)
      and name.ends_with(".before-cut.partial")
  }

  if not @is_in_place() { fail @writer.error(:missing) }
  var attempt: Size = 0
  loop {
    attempt = free_attempt_after(attempt, @folder, names, :keeping)
    (from, to) = (@path(), inside(@folder, names.kept(attempt)))
    io.rename_new(from, to, durable: false) catch e {
      if @is_at(to) { return to }
      if e.reason is :exists { continue }
      fail e
    }

    return to
  }
}

// Whether a sync and a rename can no longer make its bytes safe.
pub fn Draft.is_lost(self) -> Bool { @has_failed_sync or not @is_in_place() }

pub fn Draft.namesake(self) -> Draft { Draft.create(@folder, @names) }

pub fn Draft.mark_kept_as(edit self, duplicate: Draft) {
  proved require duplicate.is_kept

  @kept.extend(duplicate.kept)
  @is_kept = true
}

// Removes the name that it was created with, if that still leads to it, and so never a kept name.
pub fn Draft.remove_name(self) { _ = Disk.unlink(@writer.handle) }

// Makes the empty draft that takes the place of one that has been kept.
pub fn Draft.successor(self) -> Draft {
  io.make_folders(@folder)
  io.sync_parent(@path())

  // It's still here if a duplicate was kept, or a rename by hard link stopped halfway.
  if @is_in_place() { @remove_name() }
  Draft { ..Draft.create(@folder, @names, @attempt), kept: @kept }
}
