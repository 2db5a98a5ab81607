import system { FakeDisk }
import ./linux { Linux }
import ./machine { FakeLinux, Swaps, close_deleted, listed_files, open_deleted, process_42 }

with Fs, Disk, FileInfo, FileControl = FakeDisk.new(), Linux = FakeLinux.new()

type Small = Int where 0 <= it <= 2

fn opening(number: Int, path: Str, device: Int, inode: Int) -> Opening {
  status = Status {
    identity: Identity { device, inode },
    is_regular: true,
    links: 0,
    size: 0,
    stored: 0,
  }

  Opening { number, path: copy path.bytes, status }
}

test "descriptors are grouped by file, whatever its name" {
  files = group(42, [
    opening(3, "/take.wav", 1, 10),
    opening(4, "/take.wav", 1, 11),
    opening(5, "/other-name.wav", 1, 10),
    opening(6, "/take.wav", 2, 10),
  ])

  expect files.map(file => file.numbers()) == [[3, 5], [4], [6]]
}

test "two descriptors share a rescue just when they share a file" (ids: List<(Small, Small)>) {
  var openings = List<Opening>()
  for number, (device, inode) in ids { openings.push(opening(number, "/same", device, inode)) }
  files = group(42, openings)
  for first in 0..ids.size {
    for second in 0..ids.size {
      together = files.count(file => file.numbers().has(first) and file.numbers().has(second))
      expect together == if ids[first] == ids[second] { 1 } else { 0 }
    }
  }
}

test "a file can be written if any one of its descriptors can" {
  var openings: List<Opening> = [
    opening(3, "/a", 1, 10),
    opening(4, "/a", 1, 10),
    opening(5, "/a", 1, 11),
  ]
  openings[each(0, 1)].can_write = true
  expect group(42, openings).map(file => file.writing_holders()) == [[42], []]
}

test "a hold is on the listed file, or on none" {
  for number in [3, 4, 5] { open_deleted(42, number, 10, "/take.wav") }
  (process, file) = (process_42(), listed_files()[0])

  close_deleted(42, 3)
  open_deleted(42, 4, 11, "/take.wav")
  {
    held = file.hold(process)
    expect Linux.status(held.number).identity == machine.identity(10)
  }

  expect not Linux.is_held(10)
  close_deleted(42, 5)
  expect file.hold(process) fails linux.Error { number: 2 }
}

// A closed file's descriptor and inode number may both go to the next file that's made.
test "the file at a descriptor is held just if it's still the one that was listed" {
  open_deleted(42, 3, 10, "/a/part-1")
  (process, file) = (process_42(), listed_files()[0])

  (inode, path, links) = (each(10, 11), each("/a/part-1", "/a/part-2", "/b/part-1"), each(0, 1))
  open_deleted(42, 3, inode, path)
  Linux.files[inode].links = links
  if inode == 10 and path == "/a/part-1" and links == 0 {
    expect file.hold(process) succeeds
  } else {
    expect file.hold(process) fails linux.Error { number: 2 }
  }

  expect not Linux.is_held(inode)
}

test "a file that stays open is found and held, however its descriptor moves" (
  while_listing: Swaps,
  while_holding: Swaps,
) {
  open_deleted(42, 1, 10, "/log")
  open_deleted(42, 3, 11, "/scratch")
  process = process_42()
  Linux.swaps = while_listing
  files = listed_files()
  expect files.map(file => file.status.identity.inode).sorted() == [10, 11]

  Linux.swaps = while_holding
  for file in files {
    held = file.hold(process)
    expect Linux.status(held.number).identity == file.status.identity
  }
}
