// Reads from /proc which files a process has open or mapped.

must only panic explicitly

import io
import unix
import ./linux { Identity, Linux, Status }
import ./scope { Scope }

pub type Pid = Int where 1 <= it

// A process, as seen through one of its threads that's still running. `entry` is its name in /proc.
pub type Process { pub readonly pid: Pid, entry: Text, scope: Scope? = none } where not entry.has(0)

// One descriptor that /proc shows as deleted. `path` is the name that it had, or empty if unknown.
pub data Opening { number: Int, path: List<u8>, status: Status, can_write: Bool = false }

pub data Unreadable { number: Int, error: linux.Error }
pub data Descriptors { deleted: List<Opening> = [], unreadable: List<Unreadable> = [] }

// Which files are looked for. Those that have names are far more, so they're left out if they can
// be.
pub type Files = deleted | all

// The files that a process has open for writing. It `is_whole` if every descriptor was looked at.
pub data Writable { files: Set<Identity> = Set(), is_whole: Bool = true }

// A shared mapping of a file, through which a process may be able to change it even with no
// descriptor. `can_write` is none if we can't tell.
pub data Mapping { identity: Identity, path: List<u8>, can_write: Bool? }

pub fn all() -> List<Pid> { numbers_in("/proc").filter_map(number => Pid.of(number)) }

// Returns none if there's no such process, or it has exited. A process can outlive its first
// thread, and then /proc/PID shows no descriptors, so another thread stands in for it.
pub fn find(pid: Pid) -> Process? {
  if is_running(pid) { return Process { pid, entry: "{pid}" } }
  threads = numbers_in("/proc/{pid}/task") catch io.Error { reason: :missing, .. } { return none }
  for thread in threads.filter_map(number => Pid.of(number)) {
    if is_running(thread) { return Process { pid, entry: "{thread}" } }
  }

  none
}

pub fn own() -> Process { Process { pid: unix.Process.pid(), entry: "self" } }

fn is_running(thread: Pid) -> Bool {
  stat = io.read("/proc/{thread}/stat") catch io.Error { reason: :missing, .. } { return false }

  // The line is "PID (NAME) STATE …", and the name can have any bytes in it.
  (_, some(fields)) = stat.cut_last(')') else return false
  not fields.starts_with(" Z") and not fields.starts_with(" X")
}

fn numbers_in(folder: Path) -> List<Int> {
  io.list_names(folder).filter_map(name => name.parse_digits(10)).sorted()
}

// The same process, but for the descriptors whose links lead outside the scope. Those files aren't
// pinned, which would make us one of their holders in the eyes of another search.
pub fn Process.within(self, scope: Scope) -> Process { Process { ..self, scope } }

pub fn Process.descriptor_numbers(self) -> List<Int> { numbers_in("/proc/{@entry}/fd") }
pub fn Process.descriptor_path(self, number: Int) -> Text { "/proc/{@entry}/fd/{number}" }

// /proc can only be read a descriptor at a time, so a file that's on the move can be missed. A
// shell puts descriptor 1 aside as 10, and then back, for every command that it redirects. Such
// moves are among the low numbers, so those are looked at many times, which takes a few
// milliseconds.
pub const low_numbers = 32
pub const extra_looks = 32

// Those of the files that have no name left. The link alone can't be trusted for that: a file may
// be named "x (deleted)", or have a second name.
pub fn Process.descriptors(self) -> Descriptors {
  var found = @look_thoroughly()
  found.deleted.retain(opening => opening.status.links <= 0)
  found
}

// In order of their numbers. A number comes up twice if two files were seen to take turns at it.
pub fn Process.look_thoroughly(self) -> Descriptors {
  var found = @glance()
  for _ in 0..extra_looks {
    for opening in @low_openings() { found.add(opening) }
  }

  found.deleted.sort_by(opening => opening.number)
  found
}

fn Descriptors.add(edit self, opening: Opening) {
  if @unreadable.any(each => each.number == opening.number) { return }
  seen = @deleted.find_where(
    each => each.number == opening.number and each.status.identity == opening.status.identity
  )

  if seen is some(at) {
    if opening.can_write { @deleted[at].can_write = true }
  } else {
    @deleted.push(opening)
  }
}

// One extra look. Most of these numbers aren't in use, so it's left to `glance` to report errors.
pub fn Process.low_openings(self) -> List<Opening> {
  var found = List<Opening>()
  for number in 0..low_numbers {
    opening = @deleted_opening(number) catch _ { continue }
    if opening is some(deleted) { found.push(deleted) }
  }

  found
}

// Looks at each descriptor once. The process goes on opening and closing files meanwhile, so one
// that vanishes isn't an error.
pub fn Process.glance(self) -> Descriptors {
  var found = Descriptors {}
  for number in @descriptor_numbers() {
    opening = @deleted_opening(number) catch error {
      if not error.is_gone() { found.unreadable.push(Unreadable { number, error }) }
      continue
    }

    if opening is some(deleted) { found.deleted.push(deleted) }
  }

  found
}

fn Process.deleted_opening(self, number: Int) -> Opening? {
  link = @descriptor_path(number)

  // The link is read first, since following it can hang on a dead network disk.
  shown = try former_path_at(link)
  if @scope is some(scope) and not scope.has(shown) { return none }

  // The process may put another file there at any moment, so both facts come from our own pin.
  pinned = linux.File.pin(link)
  path = try former_path_of(pinned)
  status = Linux.status(pinned.number)
  if not status.is_regular { return none }
  Opening { number, path, status, can_write: Linux.is_writable_link(link) }
}

// The deleted files that it can write, including any that has been given a name since. Unless it
// `is_thorough`, a descriptor that's on the move may be missed.
pub fn Process.writable_deleted_files(self, is_thorough: Bool) -> Writable {
  descriptors = if is_thorough { @look_thoroughly() } else { @glance() }
  openings = descriptors.deleted.filter(opening => opening.can_write)
  Writable {
    files: Set.of(openings.map(opening => opening.status.identity)),
    is_whole: descriptors.unreadable.is_empty(),
  }
}

// All the files that it can write, with or without a name. `is_thorough` is as above.
pub fn Process.writable_files(self, is_thorough: Bool) -> Writable {
  var found = Writable {}, numbers = @descriptor_numbers()
  if is_thorough {
    for _ in 0..extra_looks {
      numbers.append(List.filled_by(low_numbers, number => number))
    }
  }

  for number in numbers {
    link = @descriptor_path(number)
    {
      if Linux.is_writable_link(link) { found.files.add(Linux.identity_at(link)) }
    } catch e {
      if not e.is_gone() { found.is_whole = false }
    }
  }

  found
}

// The name that the file at a descriptor had, if it has been deleted.
pub fn Process.former_path(self, number: Int) -> List<u8>? {
  former_path_at(@descriptor_path(number))
}

// The name that a file of our own had, if it has been deleted.
pub fn former_path_of(file: linux.File) -> List<u8>? {
  former_path_at("/proc/self/fd/{file.number}")
}

// A path that's too long for the kernel to spell out may be a deleted file's, and is given as
// empty.
fn former_path_at(link: Str) -> List<u8>? {
  require not link.has(0)

  target = Linux.read_link(link) else return []
  copy try former_path(target)
}

// Returns the name that a file had, if this is how the kernel shows a deleted one. Shared memory
// from memfd_create is shown that way too, but it never was a file that anyone could delete.
fn former_path(target: [u8]) -> [u8]? {
  if target.starts_with("/memfd:") { none } else { target.strip_suffix(" (deleted)") }
}

pub fn Process.shared_mappings(self, among: Files) -> List<Mapping> {
  io.read("/proc/{@entry}/maps").split('\n').filter_map(line => @shared_mapping(line, among))
}

// Reads a line such as "7f00-7f10 rw-s 00000000 fd:01 1234     /home/ann/take.wav (deleted)".
fn Process.shared_mapping(self, line: [u8], among: Files) -> Mapping? {
  (head, some(rest)) = line.cut('/') else return none
  shown = line[line.size - rest.size - 1..]
  path = former_path(shown) else if among is :all { shown } else { return none }
  [addresses, [_, write, _, 's'], _, device, inode] = head.words().list() else return none
  (major, some(minor)) = device.cut(':') else return none
  identity = Identity {
    device: device_number(
      try u16.of(try major.parse_digits(16)),
      try u32.of(try minor.parse_digits(16)),
    ),
    inode: Int.wrap(try inode.to_u64()),  // The same bits as linux.c gives.
  }

  can_write = if write == 'w' { true } else { @may_unprotect(addresses) }
  Mapping { identity, path: path.replace(`\012`, "\n"), can_write }
}

// A mapping that's read-only now can be made writable at any time, if its file was opened for
// writing. Its link says so, and is named by its addresses with no leading zeros.
fn Process.may_unprotect(self, addresses: [u8]) -> Bool? {
  (start, some(end)) = addresses.cut('-') else return none
  (from, to) = (try start.parse_digits(16), try end.parse_digits(16))
  Linux.is_writable_link("/proc/{@entry}/map_files/{from.hex(1)}-{to.hex(1)}") catch _ { none }
}

// As the kernel packs them in st_dev.
fn device_number(major: u16, minor: u32) -> Int {
  Int(minor) % 256 + Int(major) * 256 + Int(minor) / 256 * 1_048_576
}
