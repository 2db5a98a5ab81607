import system { FakeDisk }
import ./copies { in_out }
import ./machine { Contents, FakeLinux, held_file }
import ./pieces { piece_size }

with Fs, Disk, FileInfo, FileControl = FakeDisk.new(), Linux = FakeLinux.new()

fn new_draft() -> Draft { Draft.create(in_out("rescued")) }
fn copied() -> List<u8> { Fs.files["out/rescued.partial"] }

// Each letter is a block that's full of it, and a dot is a block of zeros.
fn blocks(letters: Str) -> List<u8> {
  letters.bytes.flat_map(letter => List.filled(block_size, if letter == '.' { 0 } else { letter }))
}

test "only the blocks that differ are patched, and zeros become holes" {
  expect patches(blocks("abc..d.e"), blocks("a..xx..e")) == [
    Patch { kind: :data, from: 1 * block_size, to: 3 * block_size },
    Patch { kind: :hole, from: 3 * block_size, to: 5 * block_size },
    Patch { kind: :data, from: 5 * block_size, to: 6 * block_size },
  ]
}

test "one pass turns any draft into the original" (
  before: Contents,
  after: Contents,
  can_punch: Bool,
) {
  Linux.can_punch_holes = can_punch
  var skipped = Skips.new()
  original = held_file(10, before.bytes())
  var draft = new_draft()
  Mirror(original, draft, none).catch_up(edit skipped)
  expect copied() == before.bytes()

  Linux.files[10].contents = after.bytes()
  if 2 * after.size.at < before.size.at {
    expect Mirror(original, draft, none).mend_all(edit skipped) fails Cut { .. }
    expect copied() == before.bytes()

    // Once a copy of that length has been kept, the next one follows the cut.
    draft.keep()
    draft = draft.successor()
    draft.write(0, before.bytes())
  }

  Mirror(original, draft, none).mend_all(edit skipped)
  expect copied() == after.bytes()
}

test "holes are neither read nor written" {
  var skipped = Skips.new()
  original = held_file(10, blocks("{".".repeat(100)}a{".".repeat(100)}"))
  Mirror(original, new_draft(), none).catch_up(edit skipped)
  expect Linux.bytes_read == piece_size
  expect Disk.write_at.calls.map(call => (call.args.at, call.args.data.size))
    == [(100 * block_size, block_size)]
  expect copied().size == 201 * block_size
}

test "a last block that's cut down to zeros is freed, all of it" {
  // The data that has to go is either before the cut or after it.
  var contents = blocks("a.")
  contents[block_size + each(0, 2000)] = 1
  var skipped = Skips.new()
  original = held_file(10, contents)
  draft = new_draft()
  Mirror(original, draft, none).catch_up(edit skipped)

  Linux.files[10].contents = copy blocks("a.")[..block_size + 1000]
  if each(true, false) { Mirror(original, draft, none).catch_up(edit skipped) }
  Mirror(original, draft, none).mend_all(edit skipped)
  expect copied() == Linux.files[10].contents
  expect Linux.punch_hole.calls.map(call => (call.args.at, call.args.count))
    == [(block_size, block_size)]
}

test "growth is copied without reading the start again" {
  var skipped = Skips.new()
  original = held_file(10, blocks("a".repeat(40)))
  draft = new_draft()
  Mirror(original, draft, none).catch_up(edit skipped)

  Linux.files[10].contents.extend("more")
  Linux.bytes_read = 0
  Mirror(original, draft, none).catch_up(edit skipped)
  expect Linux.bytes_read == 4 and copied() == Linux.files[10].contents
}

test "a limited pass says where to go on" {
  var skipped = Skips.new()
  original = held_file(10, blocks("a".repeat(40)))
  draft = new_draft()
  expect Mirror(original, draft, none).mend(edit skipped, 0, 40 * block_size, 1) == piece_size
  expect copied().size == piece_size
  expect Mirror(original, draft, none).mend(edit skipped, piece_size, 40 * block_size, 5)
    == 40 * block_size
}

test "only an input/output error in the original makes it skip a block" {
  var skipped = Skips.new()
  original = held_file(10, blocks("a"))
  Linux.read.answer_next(linux.Error { number: 12 })
  expect Mirror(original, new_draft(), none).mend_all(edit skipped) fails linux.Error { number: 12 }

  Linux.read.answer_next(blocks("a"))
  Linux.read.answer_next(linux.Error { number: 5 })
  expect Mirror(original, new_draft(), none).mend_all(edit skipped) fails linux.Error { number: 5 }
  expect skipped.is_empty()
}

test "a skipped block that becomes a hole has nothing left to read" {
  var skipped = Skips.new()
  original = held_file(10, blocks(".a."))
  draft = new_draft()
  Linux.files[10].bad_blocks = [1]
  Mirror(original, draft, none).catch_up(edit skipped)
  expect skipped.runs == [Run { from: 4096, to: 8192 }]

  Linux.files[10].contents = blocks("...")
  Mirror(original, draft, none).retry(edit skipped)
  expect skipped.is_empty()
}
