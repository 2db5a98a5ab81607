import io
import system { FakeDisk }
import ./copies { out, rescue_of_first_file }
import ./existing { Existing }
import ./machine {
  Contents, Edit, FakeLinux, Step, Swap, Swaps, close_deleted, map_deleted, open_deleted,
}
import ./lending { Lent }

with Fs, Disk, FileInfo, FileControl = FakeDisk.new(), Linux = FakeLinux.new()

with Lent = lending.new(writers.Surveys.new()), Lent = lending.new(Existing.new())

const partial = "out/take.wav.partial"

// Process 42 is writing the file, through descriptor 3.
fn start(contents: [u8]) -> Rescue {
  open_deleted(42, 3, 10, "/take.wav")
  Linux.files[10].contents = contents
  rescue_of_first_file()
}

fn Rescue.turn(edit self) -> Progress {
  writers.look_afresh()
  @copy_into(out(), none)
}

test "a recording is followed, and is complete once it's closed" {
  var rescue = start("head")
  expect rescue.turn() is :written_by([42]) and Fs.files[partial] == "head".bytes

  Linux.files[10].contents = copy "HEAD and more".bytes
  expect rescue.turn() is :written_by([42]) and Fs.files[partial] == "HEAD and more".bytes

  Linux.files[10].contents = copy "short".bytes
  close_deleted(42, 3)
  expect rescue.turn() is :complete(path) and path.display() == "out/take.wav"
  expect Fs.files["out/take.wav"] == "short".bytes and not Fs.files.has(partial)
}

test "a change deep in a long file is found while it's still open" {
  var rescue = start(List.filled(2_500_000, u8(1)))
  _ = rescue.turn()
  Linux.files[10].contents[2_400_000] = 2
  for _ in 0..3 { _ = rescue.turn() }
  expect Fs.files[partial][2_400_000] == 2
}

test "a skipped block is tried on every turn, without reading the whole file again" {
  var rescue = start(List.filled(2_500_000, u8(1)))
  Linux.files[10].bad_blocks = [600]
  close_deleted(42, 3)
  expect rescue.turn() is :damaged

  Linux.bytes_read = 0
  expect rescue.turn() is :damaged and Linux.bytes_read < 2_500_000
  Linux.files[10].bad_blocks = []
  expect rescue.turn() is :complete(_)
}

test "every writer is known after the first turn, and counts if it's hidden later" {
  Linux.tells_of_writers = false
  var rescue = start("head")
  open_deleted(43, 3, 10, "/take.wav")
  expect rescue.turn() is :written_by([42, 43])

  close_deleted(42, 3)
  Fs.denied = ["/proc/43/fd"]
  expect rescue.turn() is :written_by([43])
}

test "a writer that only the kernel knows of is waited for" {
  var rescue = start("head")
  close_deleted(42, 3)
  open_deleted(43, 3, 10, "/take.wav")
  Fs.denied = ["/proc/43/fd"]
  expect rescue.turn() is :written_by([]) and Fs.files[partial] == "head".bytes
}

test "a writer whose descriptor has moved since its /proc folder was read is waited for" {
  Linux.tells_of_writers = false
  var rescue = start("head")
  Linux.swaps = [Swap { wait: 0, first: :other, second: :put_aside }]
  expect rescue.turn() is :written_by([42])
}

test "a writer that has given its file a name, as is done after O_TMPFILE, is waited for" {
  Linux.tells_of_writers = false
  var rescue = start("head")
  Linux.files[10].links = 1
  expect rescue.turn() is :written_by([42])
}

test "a writer that only has a mapping, which is read-only between its writes, is waited for" {
  Linux.tells_of_writers = false
  var rescue = start("head")
  map_deleted(10, "r--")
  close_deleted(42, 3)
  expect rescue.turn() is :written_by([42])
}

test "a writer that turns up during the comparison is waited for" {
  var rescue = start("head")
  close_deleted(42, 3)

  // The kernel is asked about process 42, before the comparison, and after it.
  for answer in [false, false, true] { Linux.has_writer.answer_next(answer) }
  expect rescue.turn() is :still_changing and Fs.files.has(partial)
}

test "a disk that drops a write gives no complete copy until it's been mended" {
  var rescue = start("head")
  close_deleted(42, 3)
  Disk.write_at.answer_next(:done)
  expect rescue.turn() is :still_changing
  expect rescue.turn() is :complete(_) and Fs.files["out/take.wav"] == "head".bytes
}

test "a draft that's removed along with its folder is made again" {
  var rescue = start("head")
  _ = rescue.turn()
  io.remove_tree("out")
  close_deleted(42, 3)
  expect rescue.turn() is :complete(_) and Fs.files["out/take.wav"] == "head".bytes
}

type Edits = List<(Pause, Edit)> where it.size <= 8
type Pause = Int where 0 <= it <= 25

// The writer acts between the tool's system calls, and so in the middle of its passes.
test "whatever the writer does meanwhile, the complete copy is what it left" (
  contents: Contents,
  edits: Edits,
  last_pause: Pause,
  kernel_tells: Bool,
) {
  var rescue = start(contents.bytes())
  Linux.tells_of_writers = kernel_tells
  var expected = copy Linux.files[10]
  for (wait, action) in edits {
    if action is :close { break }
    Linux.steps.push(Step { wait, inode: 10, action })
    expected.apply(action)
  }

  Linux.steps.push(Step { wait: last_pause, inode: 10, action: :close })
  while rescue.turn() is not :complete(_) { expect not Fs.files.has("out/take.wav") }
  expect Linux.steps.is_empty() and Fs.files["out/take.wav"] == expected.contents
}

// What a writer may keep in place of its descriptor.
table Protection | rights: Str {
  writable       | "rw-"
  read_only      | "r--"
  executable     | "r-x"
  inaccessible   | "---"
}

test "a known writer is waited for until it closes the file, whatever else it does" (
  turns: [(Swaps, Bool, Protection?); 3],
  kernel_tells: Bool,
) {
  var rescue = start("head")
  Linux.tells_of_writers = kernel_tells
  for (swaps, has_name, mapping) in turns {
    if mapping is some(protection) {
      map_deleted(10, protection.rights)
      for slot in machine.Slot.all { close_deleted(42, slot.number) }
    }

    Linux.swaps = swaps
    Linux.files[10].links = if has_name { 1 } else { 0 }
    expect rescue.turn() is :written_by([42])
  }

  Fs.files["/proc/42/maps"] = []
  Linux.steps = [Step { wait: 0, inode: 10, action: :close }]
  expect rescue.turn() is :complete(_)
}
