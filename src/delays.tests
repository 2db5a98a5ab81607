// What mustn't keep a file from being held and followed.

import sim { Sim }
import system { FakeDisk, FakeLog }
import tasks
import unix { FakeProcess }
import ./linux { Linux }
import ./machine { FakeLinux, open_deleted }
import ./recordings { Ending, recover_during, rescue_during, sound, wait }

with Fs, Disk, FileInfo, FileControl = FakeDisk.new(), Linux = FakeLinux.new(), Log = FakeLog.new()

with unix.Process = FakeProcess.new()

fn close_all() {
  Linux.links.retain((link, _) => not link.starts_with("/proc/42/"))
}

fn copy_of(name: Str) -> List<u8>? {
  Fs.files.get("out/{name}") else Fs.files.get("out/{name}.partial")
}

// How many tens of seconds a file's lease lasts.
type Lease = Int where 0 <= it <= 4

test "each file is copied as soon as it can be read, whichever others have leases" (
  leases: [Lease; 3],
  is_by_path: Bool,
) {
  for at, lease in leases {
    open_deleted(42, 40 + at, 40 + at, "/site/{at}")
    Linux.files[40 + at].contents = sound(100, seed: at)
    Linux.files[40 + at].leased_until = lease * 10_000
  }

  ending = if is_by_path {
    recover_during(() => check_leases(leases))
  } else {
    rescue_during(() => check_leases(leases))
  }

  expect ending.code == 0
}

fn check_leases(leases: [Lease]) {
  close_all()
  for passed in 0..=4 {
    expect Sim.now() < passed * 10_000 + 4000
    for at, lease in leases {
      expect copy_of("{at}") == if lease <= passed { sound(100, seed: at) } else { none }
    }

    _ = tasks.sleep(10s)
  }
}
