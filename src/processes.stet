// Reads from /proc which deleted files a process has open.

import io
import ./linux { Linux, Status }

pub type Pid = Int where 1 <= it

// A process, as seen through one of its threads that's still running.
pub type Process { thread: Pid }

// One descriptor of a deleted file. `path` is the name that the file had, or empty if unknown.
pub data Opening { number: Int, path: List<u8>, status: Status }

pub data Unreadable { number: Int, error: linux.Error }
pub data Descriptors { deleted: List<Opening> = [], unreadable: List<Unreadable> = [] }

// Returns none if there's no such process, or it has exited. A process can outlive its first
// thread, and then /proc/PID shows no descriptors, so another thread stands in for it.
pub fn find(pid: Pid) -> Process? {
  if is_running(pid) { return Process { thread: pid } }
  threads = numbers_in("/proc/{pid}/task") catch io.Error { reason: :missing, .. } { return none }
  for thread in threads.filter_map(number => Pid.of(number)) {
    if is_running(thread) { return Process { thread } }
  }

  none
}

fn is_running(thread: Pid) -> Bool {
  stat = io.read("/proc/{thread}/stat") catch io.Error { reason: :missing, .. } { return false }

  // The line is "PID (NAME) STATE …", and the name can have any bytes in it.
  (_, some(fields)) = stat.cut_last(')') else return false
  not fields.starts_with(" Z") and not fields.starts_with(" X")
}

fn numbers_in(folder: Path) -> List<Int> {
  io.list_names(folder).filter_map(name => name.parse_digits(10)).sorted()
}

pub fn Process.descriptor_path(self, number: Int) -> Text { "/proc/{@thread}/fd/{number}" }

// The process goes on opening and closing files meanwhile, so one that vanishes isn't an error.
pub fn Process.descriptors(self) -> Descriptors {
  var found = Descriptors {}
  for number in numbers_in("/proc/{@thread}/fd") {
    opening = @deleted_opening(number) catch error {
      if not error.is_gone() { found.unreadable.push(Unreadable { number, error }) }
      continue
    }

    if opening is some(deleted) { found.deleted.push(deleted) }
  }

  found
}

fn Process.deleted_opening(self, number: Int) -> Opening? {
  link = @descriptor_path(number)

  // The link is read first, since asking for a status can hang on a dead network disk.
  path = if Linux.read_link(link) is some(target) { copy try former_path(target) } else { [] }
  status = Linux.status_at(link)

  // The link alone can't be trusted: a file may be named "x (deleted)", or have a second name.
  if status.is_regular and status.links == 0 { Opening { number, path, status } } else { none }
}

// Returns the name that a file had, if this is how the kernel shows a deleted one. Shared memory
// from memfd_create is shown that way too, but it never was a file that anyone could delete.
fn former_path(target: [u8]) -> [u8]? {
  if target.starts_with("/memfd:") { none } else { target.strip_suffix(" (deleted)") }
}
