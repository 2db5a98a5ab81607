// A copy in the rescue folder, from its creation until it gets its finished name. This is the only
// module that creates, writes, renames or removes files, and it only writes to those that it has
// just created. Folders are made here too, and by layout.stet and room.stet.

must only panic explicitly

import io
import system
import tasks
import ./linux { Identity, Linux, Offset }
import ./names { Names }
import ./numbering { Numbering, Place }
import ./pieces { block_size }
import ./turns

// `writer` and `file` are the same file. The second is for the calls that std doesn't have.
pub type Draft {
  pub readonly numbering: Numbering,
  pub readonly attempt: Size,
  writer: io.File,
  pub readonly file: linux.File,
  pub readonly has_failed_sync: Bool = false,
  pub readonly kept: List<Kept> = [],  // all that were kept for this original, oldest first
  pub readonly is_kept: Bool = false,  // If so, it's never changed again.
}

// A copy from before its original was cut.
pub data Kept { path: Path, size: Offset }

// Makes an empty draft, with a name that's free in both its forms. A rescue that has an `attempt`
// already stays with that, if it can.
pub fn Draft.create(numbering: Numbering, attempt: Size? = none) -> Draft {
  claim if succeeds { not result.is_kept }

  io.make_folders(numbering.place.folder)
  if attempt is some(own) and create_at(numbering, own) is some(draft) { return draft }

  // Some disks refuse names that others allow, as FAT does one with a colon.
  create_free(numbering) catch io.Error { reason: :invalid, .. } {
    create_free(numbering.as_plain())
  }
}

// Makes a draft and removes it again. A folder's rights don't tell whether that will work.
pub fn try_folder(folder: Path) {
  draft = Draft.create(Numbering { place: Place { folder }, names: Names.plain() })
  _ = Disk.unlink(draft.writer.handle)
}

fn create_free(numbering: Numbering) -> Draft {
  var attempt: Size = 0
  loop {
    attempt = numbering.free_after(attempt)
    if create_at(numbering, attempt) is some(draft) { return draft }
  }
}

// Returns none if the name is taken.
fn create_at(numbering: Numbering, attempt: Size) -> Draft? {
  path = numbering.unfinished(attempt)
  writer = io.create_new(path, none) catch io.Error { reason: :exists, .. } { return none }
  file = open_again(writer, path) catch e {
    // Otherwise every retry would leave another empty file. This only removes our own.
    _ = Disk.unlink(writer.handle)
    fail e
  }

  Draft { numbering, attempt, writer, file }
}

fn open_again(writer: io.File, path: Path) -> linux.File {
  stat = writer.stat()
  identity = Identity { device: stat.device, inode: stat.inode }
  linux.File.open(system.raw_name_bytes(path.display()), identity, :read_write)
}

// Says where the copy belongs from now on. Nothing is moved, so if the draft isn't there, it counts
// as lost, and is started again there.
pub fn Draft.assign(edit self, place: Place) { @numbering.place = place }

pub fn Draft.path(self) -> Path { @numbering.unfinished(@attempt) }
pub fn Draft.size(self) -> Offset { Linux.status(@file.number).size }

pub fn Draft.has_other_name_than(self, names: Names) -> Bool {
  @numbering.names.finished(1) != names.finished(1)
}

// False if someone has removed, moved or replaced the draft.
pub fn Draft.is_in_place(self) -> Bool { @is_at(@path()) }

fn Draft.is_at(self, path: Path) -> Bool {
  io.stat_no_follow(path) is some(found) and found.is_same_file(@writer.stat())
}

// Starts again from nothing if what was written so far can't be relied on. After a failed sync the
// bytes still read back, so a comparison would pass, but they may never reach the disk.
pub fn Draft.restart_if_lost(edit self) {
  proved require not @is_kept

  if not @is_in_place() {
    self = Draft { ..Draft.create(@numbering), kept: copy @kept }
  } else if @has_failed_sync {
    @writer = match Disk.truncate_and_reopen(@writer.handle, 0) {
      :ok(handle) => io.File.of(handle, @writer.name)
      :failed(reason) => fail @writer.error(reason)
    }

    @has_failed_sync = false
  }
}

// A sparse file in memory can be twice as large as std can write.
const max_size = 1 << 62

// A write would have taken the free space below the reserve.
pub data NoRoom {}

// The free space is looked at for each write, since the original's writer is using it up too.
pub fn Draft.write(self, at: Offset, bytes: [u8], reserve: Offset? = none) {
  proved require not @is_kept

  // There's at most one write, and by the look just before it, that leaves the reserve.
  claim io.File.write_at.calls.size <= 1
  claim before io.File.write_at(_, _, written) {
    if reserve is some(least) {
      last Disk.free_space returned look and if look is :ok(free) { free - written.size >= least }
    }
  }

  if at > max_size - bytes.size { fail @writer.error(:too_large) }
  if reserve is some(least) and Disk.free_space(@writer.handle) is :ok(free) {
    if free - bytes.size.round_up(block_size) < least { fail NoRoom {} }
  }

  @writer.write_at(at, bytes)
}

// Makes a range read as zeros, and frees its space if the disk can. Only whole blocks can be freed,
// so a range that ends inside one has to be the end of the file, and may take the rest of it too.
pub fn Draft.clear(self, at: Offset, count: Size, reserve: Offset?) {
  proved require not @is_kept

  if not Linux.punch_hole(@file.number, at, count.round_up(block_size)) {
    @write(at, List.filled(count, u8(0)), reserve)
  }
}

// Freeing gigabytes takes seconds, so that's done about `step` bytes at a time.
pub fn Draft.resize(self, size: Offset, step: Int = 1 << 26) {
  proved require not @is_kept
  require step > 0
  claim before io.File.resize(_, reached) { reached >= size }

  if size > max_size { fail @writer.error(:too_large) }
  status = Linux.status(@file.number)
  var excess = min(status.size, max_size) - size
  var steps = min(excess, status.stored) / step
  while steps > 1 and excess > 0 {
    excess -= excess / steps
    steps -= 1
    @writer.resize(size + excess)
    turns.give_way()
  }

  if status.size != size { @writer.resize(size) }
}

pub fn Draft.sync(edit self) {
  // It only succeeds if the disk said so, and a failure is remembered for restart_if_lost.
  claim if succeeds {
    any io.File.sync(synced) returned _ { identical(synced, @writer) }
  }

  claim if fails { @has_failed_sync }

  // Ctrl-C mustn't look like a failing disk.
  size = @size() catch _ { max_size }
  turns.step_aside(size, () => tasks.uncanceled(forever, () => @writer.sync())) catch e {
    @has_failed_sync = true
    fail e
  }
}

// For a draft that's left unfinished, since no rename will make its name durable.
pub fn Draft.sync_with_name(edit self) {
  @sync()
  io.sync_parent(@path())
}

// Gives the draft its finished name, or a later one if something has taken that meanwhile.
pub fn Draft.publish(self) -> Path {
  proved require not @is_kept

  // The path that's returned is the one that this draft was durably renamed to.
  claim if succeeds {
    last io.rename_new(from, to, durable) returned _
      and durable
      and identical(to, result)
      and identical(from, @path())
  }

  claim before io.rename_new(_, _, _) { Draft.is_in_place returned true }

  if not @is_in_place() { fail @writer.error(:missing) }
  var attempt = @numbering.first_choice(@attempt)
  loop {
    finished = @numbering.finished(attempt)
    tasks.uncanceled(forever, () => io.rename_new(@path(), finished)) catch e {
      if e.reason is not :exists {
        @take_back(finished)
        fail e
      }

      attempt = @numbering.free_after(attempt)
      continue
    }

    return finished
  }
}

// A rename that fails may have moved the draft, and only failed to sync the folder. If it stayed
// there, the next turn would find it missing, and every retry would leave another whole copy.
fn Draft.take_back(self, finished: Path) {
  if @is_at(finished) {
    tasks.uncanceled(forever, () => io.rename_new(finished, @path(), durable: false))
  }
}

// Whether the draft has to be kept before it follows an original of this size.
pub fn Draft.must_keep_before(self, size: Offset) -> Bool {
  claim if succeeds {
    last Draft.size returned had
      and result == (2 * size < had and every earlier in @kept { had > earlier.size })
  }

  copied = @size()
  size < copied - size and @kept.all(earlier => earlier.size < copied)
}

// Keeps the draft as it stands. A rename needs no room, and a crash leaves one name or the other.
pub fn Draft.keep(edit self) {
  proved require not @is_kept
  claim before io.rename_new(_, _, _) {
    any io.File.sync(synced) returned _ { identical(synced, (old self).writer) }
  }

  size = @size()
  @sync()
  path = tasks.uncanceled(forever, () => {
    @move_aside(@numbering) catch io.Error { reason: :invalid, .. } {
      @move_aside(@numbering.as_plain())
    }
  })

  @kept.push(Kept { path, size })
  @is_kept = true
}

// Syncing the new name is left to `successor`, so that a failure of that needs no taking back.
fn Draft.move_aside(self, numbering: Numbering) -> Path {
  // A kept copy never looks like a finished one.
  claim before io.rename_new(_, to, _) {
    last Numbering.path_of(_, name) returned joined
      and identical(joined, to)
      and name.ends_with(".before-cut.partial")
  }

  if not @is_in_place() { fail @writer.error(:missing) }
  var attempt: Size = 0
  loop {
    attempt = numbering.free_to_keep_after(attempt)
    (from, to) = (@path(), numbering.kept(attempt))
    io.rename_new(from, to, durable: false) catch e {
      if @is_at(to) { return to }
      if e.reason is :exists { continue }
      fail e
    }

    return to
  }
}

// Whether a sync and a rename can no longer make its bytes safe.
pub fn Draft.is_lost(self) -> Bool { @has_failed_sync or not @is_in_place() }

pub fn Draft.namesake(self) -> Draft { Draft.create(@numbering) }

pub fn Draft.mark_kept_as(edit self, duplicate: Draft) {
  proved require duplicate.is_kept

  @kept.extend(duplicate.kept)
  @is_kept = true
}

// Removes the name that it was created with, if that still leads to it, and so never a kept name.
pub fn Draft.remove_name(self) { _ = Disk.unlink(@writer.handle) }

// Makes the empty draft that takes the place of one that has been kept.
pub fn Draft.successor(self) -> Draft {
  io.make_folders(@numbering.place.folder)
  io.sync_parent(@path())

  // It's still here if a duplicate was kept, or a rename by hard link stopped halfway.
  if @is_in_place() { @remove_name() }
  Draft { ..Draft.create(@numbering, @attempt), kept: @kept }
}
