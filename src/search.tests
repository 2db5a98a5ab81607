import system { FakeDisk }
import unix { FakeProcess }
import ./linux { Linux }
import ./machine { FakeLinux, Swaps, open_deleted }

with Fs, Disk, FileInfo, FileControl = FakeDisk.new(), Linux = FakeLinux.new()

with unix.Process = FakeProcess.new()

fn search_site() -> Findings {
  everywhere(Scope { path: copy "/site".bytes }, (_, _) => true)
}

type Small = Int where 0 <= it <= 3

const paths: List<Text> = ["/site/b", "/site/a/x", "/site/a-1", "/site2/a"]

test "each file is found once, under its first holder's name" (
  opened: Map<(Small, Small), (Small, Small, Bool)>,
) {
  open_deleted(4242, 3, 0, "/site/our-own")
  for (pid, number), (inode, name, can_write) in opened {
    open_deleted(8 + pid, 8 + number, inode, paths[name], can_write)
  }

  var expected = List<(Text, List<(Int, Int, Bool)>)>()
  for inode in 0..=3 {
    descriptors = opened.keys().filter(key => opened[key].0 == inode).sorted()
    var matching = descriptors.filter(key => opened[key].1 != 3)
    matching.dedup_by(key => key.0)
    first = matching.first() else continue
    writers = descriptors.filter(key => opened[key].2).map(key => key.0)
    holders = matching.map(((pid, number)) => (8 + pid, 8 + number, writers.has(pid)))
    expected.push((paths[opened[first].1], holders))
  }

  found = search_site().files.map(file => {
    (
      file.path.utf8_lossy(),
      file.holders.map(each => (Int(each.pid), each.numbers[0], each.can_write)),
    )
  })

  expect found == expected.sorted()
}

test "a file is found however its descriptor moves" (swaps: Swaps) {
  open_deleted(42, 1, 10, "/site/log")
  open_deleted(42, 3, 11, "/scratch")
  Linux.swaps = swaps
  expect search_site().files.map(file => file.status.identity.inode) == [10]
}

test "a file that still has a name isn't found" {
  open_deleted(41, 3, 10, "/site/log")
  Linux.files[10].links = 1
  expect search_site() == Findings {}
}

test "a process is hidden if its descriptors can't be listed, or their links can't be read" {
  for pid in [41, 57, 60] { open_deleted(pid, 3, pid, "/site/log") }
  Fs.denied = ["/proc/41/fd"]
  Linux.denied = ["/proc/57/fd/3"]
  found = search_site()
  expect found.hidden.keys() == [41, 57] and found.files.size == 1 and found.obscured.is_empty()
}

test "a process that exits during the look isn't counted as hidden" {
  open_deleted(41, 3, 10, "/site/log")
  Fs.read.answer_next(:failed(:other))
  Fs.files["/proc/41/stat"] = copy "41 (a) Z 1".bytes
  expect search_site() == Findings {}
}

test "a file that can't be looked at is reported, and one outside the scope isn't even pinned" {
  open_deleted(41, 40, 10, "/site/log")
  open_deleted(41, 41, 11, "/site2/log")
  Linux.pin.answer_next(linux.io_error)
  found = search_site()
  expect found.obscured.map(each => each.number) == [40] and found.hidden.is_empty()
  expect Linux.pin.calls.size == 1
}
