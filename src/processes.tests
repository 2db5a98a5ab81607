import system { FakeDisk }
import ./machine { FakeLinux, Swaps, open_deleted, process_42 }

with Fs, Disk, FileInfo, FileControl = FakeDisk.new(), Linux = FakeLinux.new()

// Each of its two files is named after its inode.
fn shell() -> Process {
  open_deleted(42, 1, 10, "/10")
  open_deleted(42, 3, 11, "/11")
  process_42()
}

test "however descriptors move, a file is only ever found under its own name" (swaps: Swaps) {
  process = shell()
  Linux.swaps = swaps
  for opening in process.descriptors().deleted {
    expect opening.path == "/{opening.status.identity.inode}".bytes
  }
}
