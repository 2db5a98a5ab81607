// A pretend Linux for the other tests. Deleted files are kept here, and the folders of /proc and
// the copies are on the FakeDisk.

import io
import sim { Sim }
import system { FakeDisk }
import ./deleted { DeletedFile }
import ./linux { Access, Identity, Linux, Offset, Status }
import ./processes { Process }

with Fs, Disk, FileInfo, FileControl = FakeDisk.new(), Linux = FakeLinux.new()

const deleted_device = 2049

// One that leads to a file on the FakeDisk has that file's identity in `named`.
pub data FakeLink { target: Text, inode: Int, can_write: Bool, named: Identity? = none }

// A read fails if it touches one of the `bad_blocks`, which are numbered in steps of 4 KiB.
pub data FakeFile {
  contents: List<u8>,
  changes: Int = 0,
  links: Int = 0,
  device: Int = deleted_device,
  bad_blocks: List<Int> = [],
  ms_per_read: Int = 0,
  leased_until: Int = 0,  // in the simulator's milliseconds
}

// What a writer does. A write through a mapping leaves the file's times as they were.
pub type Edit = write(Place, u8) | write_mapped(Place, u8) | resize(Place) | close

// An edit that happens once the tool has made `wait` more system calls.
pub data Step { wait: Size, inode: Int, action: Edit }

// Two of process 42's descriptors change places, once the tool has made `wait` more system calls.
// Either may be closed, so this is also how one moves.
pub data Swap { wait: Wait, first: Slot, second: Slot }

pub type Swaps = List<Swap> where it.size <= 8
type Wait = Int where 0 <= it <= 4

// The descriptors that a shell uses for `command >&3`.
pub table Slot | number: Int {
  output       | 1
  other        | 3
  put_aside    | 10
}

type Opened = deleted(inode: Int) | on_disk(io.File, Access)

pub shared type FakeLinux {
  pub files: Map<Int, FakeFile> = Map(),   // by inode
  pub links: Map<Text, FakeLink> = Map(),  // by their path in /proc
  pub working_folder: Text? = "/w",
  pub denied: List<Text> = [],  // the links that we may not look at
  pub steps: List<Step> = [],
  pub swaps: List<Swap> = [],
  pub tells_of_writers: Bool = true,
  pub can_punch_holes: Bool = true,
  pub output_paused_until: Int = 0,
  pub ms_per_sync: Int = 0,  // of a file that's already there
  pub printed_errors: List<Text> = [],
  pub bytes_read: Int = 0,
  pub calls_tried: Int = 0,       // counts the calls that can fail
  pub failing_call: Int? = none,  // the call that finds `calls_tried` at this fails
  opened: Map<Int, Opened> = Map(),
  unreadable: Set<Int> = Set(),  // the descriptors that were opened during a lease
  last_descriptor: Int = 99,
}

pub fn FakeLinux.new() -> FakeLinux { FakeLinux {} }

pub fn identity(inode: Int) -> Identity { Identity { device: deleted_device, inode } }

fn start_process(pid: Int) {
  Fs.files["/proc/{pid}/stat"] = copy "{pid} (a) Z) S 1".bytes
  Fs.files["/proc/{pid}/maps"] = []
}

// Gives a process a descriptor for a deleted file, which is empty if it's new.
pub fn open_deleted(pid: Int, number: Int, inode: Int, path: Str, can_write: Bool = true) {
  link = "/proc/{pid}/fd/{number}"
  start_process(pid)
  Fs.files[link] = []
  Linux.links[link] = FakeLink { target: "{path} (deleted)", inode, can_write }
  if not Linux.files.has(inode) { Linux.files[inode] = FakeFile { contents: [] } }
}

// Gives process 42 a shared mapping of a file that it opened for writing, and no other mapping.
// `rights` are those that the mapping has just now, such as "r--".
pub fn map_deleted(inode: Int, rights: Str) {
  target = "/take.wav (deleted)"
  line = "00003000-00004000 {rights}s 00000000 08:01 {inode}     {target}\n"
  Fs.files["/proc/42/maps"] = copy line.bytes
  Linux.links["/proc/42/map_files/3000-4000"] = FakeLink { target, inode, can_write: true }
}

fn identity_of(stat: io.Stat) -> Identity { Identity { device: stat.device, inode: stat.inode } }

fn named_link(path: Path, can_write: Bool) -> FakeLink {
  named = identity_of(io.stat(path) else panic("it's there"))
  FakeLink { target: "/here/{path.display()}", inode: 0, can_write, named }
}

// Gives a process descriptor 3 for a file that's on the disk.
pub fn open_named(pid: Int, path: Path, can_write: Bool) {
  start_process(pid)
  Fs.files["/proc/{pid}/fd/3"] = []
  Linux.links["/proc/{pid}/fd/3"] = named_link(path, can_write)
}

// Or just a mapping of it, with `rights` such as "r--s". It shows another device, as on Btrfs.
pub fn map_named(pid: Int, path: Path, can_write: Bool, rights: Str) {
  start_process(pid)
  Fs.files["/proc/{pid}/fd/0"] = []
  link = named_link(path, can_write)
  inode = link.named?.inode else panic("it's named")
  line = "00003000-00004000 {rights} 00000000 00:2f {inode}     {link.target}\n"
  Fs.files["/proc/{pid}/maps"] = copy line.bytes
  Linux.links["/proc/{pid}/map_files/3000-4000"] = link
}

// Starts the tool with a descriptor that can write one of those files.
pub fn inherit(number: Int, inode: Int) {
  link = "/proc/self/fd/{number}"
  Fs.files[link] = []
  Linux.links[link] = FakeLink { target: "/inherited (deleted)", inode, can_write: true }
}

// Makes a symbolic link that a PATH may lead through.
pub fn link_to(target: Str, at: Str) {
  Linux.links[at] = FakeLink { target, inode: 0, can_write: false }
}

pub fn close_deleted(pid: Int, number: Int) {
  _ = Linux.links.swap_remove("/proc/{pid}/fd/{number}")
}

pub fn close_all(pid: Int) {
  Linux.links.retain((link, _) => not link.starts_with("/proc/{pid}/"))
}

// Most tests give their files to this one.
pub fn process_42() -> Process { processes.find(42) else panic("it's running") }

// The deleted files that it has open, as the tool lists them.
pub fn listed_files() -> List<DeletedFile> { deleted.group(42, process_42().descriptors().deleted) }

// Takes hold of the first of those. It only glances, since a simulation that follows a thorough
// look would be too long to have all of its faults tried.
pub fn hold_first_file() -> (DeletedFile, linux.File) {
  process = process_42()
  file = deleted.group(42, process.glance().deleted)[0]
  (file, file.hold(process))
}

// Makes a deleted file with these contents, and opens it as the tool would.
pub fn held_file(inode: Int, contents: [u8]) -> linux.File {
  open_deleted(42, inode, inode, "/take.wav")
  Linux.files[inode].contents = contents
  linux.File.open("/proc/42/fd/{inode}", identity(inode), :read_only)
}

// Whether the tool has a descriptor for this deleted file.
pub fn FakeLinux.is_held(self, inode: Int) -> Bool {
  @opened.any((_, opened) => opened is :deleted(each) and each == inode)
}

fn FakeLinux.link(self, path: [u8]) -> FakeLink {
  if @denied.has(path.utf8_lossy()) { fail linux.denied }
  @links.get(path.utf8_lossy()) else fail linux.gone
}

fn FakeLinux.add_descriptor(edit self, take opened: Opened) -> Int {
  @last_descriptor += 1
  @opened[@last_descriptor] = opened
  @last_descriptor
}

fn FakeLinux.open_link(edit self, link: FakeLink) -> Int {
  descriptor = @add_descriptor(:deleted(link.inode))
  @links["/proc/self/fd/{descriptor}"] = FakeLink { ..link, can_write: false }
  descriptor
}

fn FakeLinux.status_of(self, inode: Int) -> Status {
  size = @files[inode].contents.size
  changed = linux.Instant { nanos: @files[inode].changes }
  links = @files[inode].links
  identity = Identity { device: @files[inode].device, inode }
  Status { identity, is_regular: true, links, size, stored: size, changed }
}

pub fn FakeFile.apply(edit self, action: Edit) {
  match action {
    :close => return
    :write(place, byte) => {
      @contents.grow_to(place.at + 1, 0)
      @contents[place.at] = byte
    }
    :write_mapped(place, byte) => {
      if place.at < @contents.size { @contents[place.at] = byte }
      return
    }
    :resize(place) => {
      @contents.grow_to(place.at, 0)
      @contents.truncate(place.at)
    }
  }

  @changes += 1
}

// Lets the writer act between any two of the tool's system calls.
fn FakeLinux.tick(edit self) {
  while @steps.first() is some(step) and step.wait == 0 {
    @files[step.inode].apply(step.action)
    if step.action is :close {
      @links.retain((_, link) => link.inode != step.inode or not link.can_write)
    }

    @steps.remove(0)
  }

  if not @steps.is_empty() { @steps[0].wait -= 1 }

  while @swaps.first() is some(due) and due.wait == 0 {
    @swap_links("/proc/42/fd/{due.first.number}", "/proc/42/fd/{due.second.number}")
    @swaps.remove(0)
  }

  if not @swaps.is_empty() { @swaps[0].wait -= 1 }
}

fn FakeLinux.swap_links(edit self, first: Str, second: Str) {
  (one, other) = (@links.swap_remove(first), @links.swap_remove(second))
  if one is some(link) { @links[second] = link }
  if other is some(link) { @links[first] = link }
}

fn FakeLinux.may_fail(edit self, call: Str) fails linux.Error {
  is_due = @failing_call == @calls_tried
  @calls_tried += 1
  if is_due or sim.should_fail(call) { fail disk_error }
}

fn FakeLinux.is_leased(self, descriptor: Int) -> Bool {
  @opened[descriptor] is :deleted(inode) and Sim.now() < @files[inode].leased_until
}

fn FakeLinux.bytes_in(self, descriptor: Int, at: Offset, count: Size) -> List<u8> {
  if @unreadable.has(descriptor) { panic("it's only a pin") }
  match @opened[descriptor] {
    :deleted(inode) => {
      contents = @files[inode].contents
      copy contents[min(at, contents.size)..].first_items(count)
    }
    :on_disk(file, _) => {
      file.read_exact(at, (file.size() - at).clamp(0, count)) else panic("it shrank")
    } catch _ {
      fail disk_error
    }
  }
}

const disk_error = linux.Error { number: 5 }

pub FakeLinux is Linux {
  fn current_folder(self) -> List<u8>? fails linux.Error { copy (try @working_folder).bytes }

  fn read_link(edit self, path: [u8]) -> List<u8>? fails linux.Error {
    @tick()
    @may_fail("read_link")
    copy @link(path).target.bytes
  }

  fn pin(edit self, path: [u8]) -> Int fails linux.Error {
    @tick()
    @may_fail("pin")
    @open_link(@link(path))
  }

  fn is_writable_link(edit self, path: [u8]) -> Bool fails linux.Error {
    @tick()
    @may_fail("is_writable_link")
    @link(path).can_write
  }

  fn identity_at(edit self, path: [u8]) -> Identity fails linux.Error {
    @tick()
    @may_fail("identity_at")
    link = @link(path)
    link.named else @status_of(link.inode).identity
  }

  fn has_writer(edit self, descriptor: Int) -> Bool? {
    @tick()
    if not @tells_of_writers or @unreadable.has(descriptor) { return none }
    match @opened[descriptor] {
      :deleted(inode) => @links.any((_, link) => link.inode == inode and link.can_write)
      :on_disk(file, _) => {
        named = identity_of(file.stat() catch _ { return none })
        @links.any((_, link) => link.named == named and link.can_write)
          or @opened.any(
            (_, each) => each is :on_disk(draft, :read_write) and draft.name == file.name
          )
      }
    }
  }

  fn open(edit self, path: [u8], expected: Identity, access: Access) -> Int fails linux.Error {
    @tick()
    @may_fail("open")
    if path.starts_with("/proc/") {
      if access is not :read_only { panic("the original was opened for writing") }
      link = @link(path)
      if @status_of(link.inode).identity != expected { fail linux.gone }
      descriptor = @open_link(link)
      if @is_leased(descriptor) { @unreadable.add(descriptor) }
      return descriptor
    }

    name = system.any_path(system.decode_file_name(path))
    mode: system.OpenMode = if access is :read_write { :write } else { :read }
    :ok(handle) = Disk.open(:path(name), mode, :default) else fail disk_error
    descriptor = @add_descriptor(:on_disk(io.File.of(handle, name.display()), access))
    @links["/proc/self/fd/{descriptor}"] = FakeLink {
      target: "/here/{name.display()}",
      inode: 0,
      can_write: false,
    }

    descriptor
  }

  fn make_readable(edit self, descriptor: Int) -> Bool fails linux.Error {
    @may_fail("make_readable")
    if not @unreadable.has(descriptor) { return true }
    not @is_leased(descriptor) and @unreadable.swap_remove(descriptor)
  }

  fn close(edit self, descriptor: Int, _max_quick_bytes: Int) {
    _ = @opened.swap_remove(descriptor) else panic("it was closed twice")
    _ = @links.swap_remove("/proc/self/fd/{descriptor}")
  }

  fn disable(edit self, descriptor: Int) {
    if @opened.has(descriptor) { panic("it wasn't inherited") }
    _ = @links.swap_remove("/proc/self/fd/{descriptor}")
  }

  fn status(edit self, descriptor: Int) -> Status fails linux.Error {
    @tick()
    @may_fail("status")
    match @opened[descriptor] {
      :deleted(inode) => @status_of(inode)
      :on_disk(file, _) => {
        stat = file.stat() catch _ { fail disk_error }
        Status {
          identity: identity_of(stat),
          is_regular: true,
          links: 1,
          size: stat.size,
          stored: stat.size,
        }
      }
    }
  }

  fn read(edit self, descriptor: Int, at: Offset, count: Size) -> List<u8> fails linux.Error {
    @tick()
    @may_fail("read")
    bytes = @bytes_in(descriptor, at, count)
    if @opened[descriptor] is :deleted(inode) {
      if @files[inode].ms_per_read > 0 { Sim.delay(@files[inode].ms_per_read) }
      for block in @files[inode].bad_blocks {
        if max(at, block * 4096) < min(at + bytes.size, (block + 1) * 4096) { fail disk_error }
      }
    }

    @bytes_read += bytes.size
    bytes
  }

  // Every block of zeros counts as a hole. These blocks are smaller than the tool's.
  fn next_data(edit self, descriptor: Int, at: Offset) -> Offset? fails linux.Error {
    @tick()
    @may_fail("next_data")
    found = at + try @bytes_in(descriptor, at, system.no_limit).find_where(byte => byte != 0)
    max(at, found - found % 1024)
  }

  fn punch_hole(edit self, descriptor: Int, at: Offset, count: Size) -> Bool fails linux.Error {
    @may_fail("punch_hole")
    :on_disk(file, :read_write) = @opened[descriptor] else panic("it isn't a draft")
    if not @can_punch_holes { return false }
    zeros = List.filled(@bytes_in(descriptor, at, count).size, u8(0))
    file.write_at(at, zeros) catch _ { fail disk_error }
    true
  }

  // An errand is the time at which it ends, or -1 if it fails.
  fn start_printing(edit self, lines: Str) -> Int {
    for line in lines.lines() { @printed_errors.push(line) }
    @output_paused_until
  }

  fn start_sync(edit self, descriptor: Int) -> Int {
    @tick()
    @may_fail("sync") catch _ { return -1 }
    :on_disk(file, _) = @opened[descriptor] else panic("the original was synced")
    if Disk.sync(file.handle, true) is :done { Sim.now() + @ms_per_sync } else { -1 }
  }

  fn has_ended(self, errand: Int, _patience: Duration) -> Bool fails linux.Error {
    if errand < 0 { fail disk_error }
    Sim.now() >= errand
  }
}

// Places at and beside the edges of blocks and pieces.
pub table Place | at: Size {
  start         | 0
  second_byte   | 1
  mid_block     | 1500
  end_of_block  | 4095
  second_block  | 4096
  third_block   | 9000
  end_of_piece  | 131_071
  second_piece  | 131_072
  far           | 140_001
}

// A file of zeros with a few other bytes in it, for generated tests.
pub data Contents { size: Place, marks: List<(Place, u8)> }

pub fn Contents.bytes(self) -> List<u8> {
  var bytes = List.filled(@size.at, u8(0))
  for (place, byte) in @marks {
    if place.at < bytes.size { bytes[place.at] = byte }
  }

  bytes
}
