import system { FakeDisk }
import ./machine { Contents, FakeLinux, Place, Step, held_file }

with Fs, Disk, FileInfo, FileControl = FakeDisk.new(), Linux = FakeLinux.new()

test "files are identical just when their bytes are" (one: Contents, other: Contents) {
  first = held_file(10, one.bytes())
  expect are_identical(first, held_file(11, one.bytes()))
  expect are_identical(first, held_file(12, other.bytes())) == (one.bytes() == other.bytes())
}

test "one byte is noticed, even in what's a hole in the other file" {
  zeros = List.filled(150_000, u8(0))
  var marked = copy zeros
  marked[each(Place.all).at] = 1
  (first, second) = (held_file(10, zeros), held_file(11, marked))
  expect not are_identical(first, second) and not are_identical(second, first)
}

test "a write to a part that has been compared already is noticed" {
  contents = List.filled(150_000, u8(7))
  (first, second) = (held_file(10, contents), held_file(11, contents))
  Linux.steps = [Step { wait: 6, inode: each(10, 11), action: :write(:start, 8) }]
  expect not are_identical(first, second)
  expect Linux.bytes_read == 2 * contents.size
}
