// The system calls that std doesn't have. linux.c answers the port. It chooses which calls to make
// and on which thread, as each operation's comment says, but it's given any limit that it goes by.

import system
import tasks
import unix

// What tells one file from another. It can't be reused while anyone has the file open.
pub data Identity { device: Int, inode: Int }

// A place in a file, or a file's size. A sparse file can be larger than a Size.
pub type Offset = Int where 0 <= it

pub data Instant { seconds: Int = 0, nanos: Int = 0 }

pub data Status {
  identity: Identity,
  is_regular: Bool,
  links: Int,  // how many names the file has
  size: Offset,
  stored: Offset,  // the bytes that it takes on the disk

  // The ctime. Every write moves it, apart from some through a mapping.
  changed: Instant = Instant {},
}

pub fn Status.is_unchanged_from(self, earlier: Status) -> Bool {
  @size == earlier.size and @changed == earlier.changed
}

// `number` is the errno.
pub data Error { number: Int }

pub Error is Shown {
  fn text(self) -> LogLine {
    system.unquoted_line(unix.SystemError { number: @number }.text())
  }
}

pub const gone = Error { number: 2 }
pub const io_error = Error { number: 5 }
pub const denied = Error { number: 13 }
pub const not_folder = Error { number: 20 }
pub const not_link = Error { number: 22 }

// Whether the process or the file isn't there any more: ENOENT, ESRCH or ESTALE.
pub fn Error.is_gone(self) -> Bool { @number is 2 | 3 | 116 }

// `read_only` doesn't wait for someone else's lease. Its descriptor then keeps the file alive, but
// can't read until `make_readable` says so. `look` only reads too. It also leaves the access time
// alone if we may ask for that, and fails if there's such a lease.
pub type Access = read_only | read_write | look

// A larger file than this may take long to sync, to finish or to free.
pub const max_small_size = 1 << 20

// A descriptor of our own, which is closed when this is dropped.
pub unique type File { pub readonly number: Int } cleanup Linux.close(number, max_small_size)

// Fails as if the file were gone when `path` has come to lead to another one.
pub fn File.open(path: [u8], expected: Identity, access: Access) -> File {
  File { number: Linux.open(path, expected, access) }
}

// Keeps to the file that `path` leads to now, without opening it.
pub fn File.pin(path: [u8]) -> File { File { number: Linux.pin(path) } }

pub fn File.sync(self) {
  claim if succeeds {
    last Linux.start_sync(@number) returned errand and last Linux.has_ended(errand) returned true
  }

  wait_for(Linux.start_sync(@number))
}

// An errand is a call that's made on another thread, so that other tasks can run. An operation with
// `within` would do that too, but it panics under a limit on file size or open files, which would
// end every hold.
pub fn wait_for(errand: Int) {
  claim if succeeds { last Linux.has_ended(errand) returned true }

  if Linux.has_ended(errand, 2ms) { return }  // Most are quick.
  tasks.uncanceled(forever, () => {
    while not Linux.has_ended(errand, 0ms) {
      if tasks.sleep(10ms) is :canceled { fail io_error }
    }
  })
}

pub port Linux {
  // Returns none if it has been removed.
  current_folder() readonly -> List<u8>? fails Error

  // Returns none if the target is too long for the kernel to spell out.
  read_link(path: [u8]) readonly -> List<u8>? fails Error
    require not path.has(0)

  // Returns a descriptor that can't read or write, for what `path` leads to.
  pin(path: [u8]) -> Int fails Error
    require not path.has(0)

  // Whether a link in /proc/PID/fd or /proc/PID/map_files stands for a file that's open for
  // writing.
  is_writable_link(path: [u8]) readonly -> Bool fails Error
    require not path.has(0)

  // Of the file that `path` leads to. It doesn't ask a network disk's server, which may be dead.
  identity_at(path: [u8]) readonly -> Identity fails Error
    require not path.has(0)

  // Never opens any file but the expected one, since just opening a pipe or a device has effects.
  open(path: [u8], expected: Identity, access: Access) -> Int fails Error
    require not path.has(0)

  // Returns false while someone else's lease still keeps a `read_only` descriptor from reading.
  make_readable(descriptor: Int) -> Bool fails Error

  // If that may free more than `max_quick_bytes`, it's done on another thread.
  close(descriptor: Int, max_quick_bytes: Int)

  // Closes a descriptor that we were started with. Its number stays taken, so that what's meant for
  // a standard stream can't reach a copy, and reading or writing it fails.
  disable(descriptor: Int)

  status(descriptor: Int) readonly -> Status fails Error

  // Returns fewer bytes than `count` only at the end of the file.
  read(descriptor: Int, at: Offset, count: Size) readonly -> List<u8> fails Error
    guarded claim if succeeds { result.size <= count }

  // Returns the first place from `at` on that isn't in a hole, or none if there's no such place.
  next_data(descriptor: Int, at: Offset) readonly -> Offset? fails Error
    guarded claim if succeeds and result is some(found) { at <= found }

  // Turns a range into a hole, and keeps the file's size. Returns false if the disk can't do that.
  punch_hole(descriptor: Int, at: Offset, count: Size) -> Bool fails Error

  // Starts an errand that makes the file's bytes durable, whoever wrote them.
  start_sync(descriptor: Int) -> Int

  // Starts an errand that writes these lines to standard error, each in one piece. It never fails,
  // since there's nowhere to report that.
  start_printing(lines: Str) -> Int

  // Waits for an errand for up to `patience`, and no task runs meanwhile. Once this has returned
  // true or failed, the errand is gone.
  has_ended(errand: Int, patience: Duration) -> Bool fails Error

  // Asks the kernel whether anyone has the file open for writing. That covers processes that we
  // can't see, but it only tells the file's owner and root, and only on a local disk.
  has_writer(descriptor: Int) readonly -> Bool?
}

// Whether every answer that the kernel has given about this file agrees with `contents`.
pub spec fn holds(file: Int, contents: [u8]) -> Bool {
  sizes = every Linux.status(each) returned status {
    if each == file { status.size == contents.size }
  }

  reads = every Linux.read(each, at, count) returned bytes {
    if each == file and at + count <= contents.size { bytes == contents[at..at + count] }
  }

  holes = every Linux.next_data(each, at) returned found {
    if each == file {
      every place in at..min(found else contents.size, contents.size) { contents[place] == 0 }
    }
  }

  sizes and reads and holes
}
