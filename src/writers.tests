import system { FakeDisk }
import ./machine { FakeLinux, close_deleted, hold_first_file, map_deleted, open_deleted }

with Fs, Disk, FileInfo, FileControl = FakeDisk.new(), Linux = FakeLinux.new()

// Process 42 only reads the file.
fn recording() -> (DeletedFile, File) {
  open_deleted(42, 3, 10, "/a\nb.wav", can_write: false)
  hold_first_file()
}

fn writers_of(file: DeletedFile, held: File, known: [Pid] = []) -> List<Pid> {
  var survey = Survey {}
  survey.writers_of(Sought.original(file, held), known, must_search: false)
}

test "a writer is found in any process, and a reader or a namesake's writer isn't one" {
  (file, held) = recording()
  open_deleted(43, 3, 11, "/a\nb.wav")
  expect writers_of(file, held) == []

  open_deleted(44, 7, 10, "/a\nb.wav")
  expect writers_of(file, held) == [44]

  // It hands the file to a child, and closes it.
  open_deleted(45, 7, 10, "/a\nb.wav")
  close_deleted(44, 7)
  expect writers_of(file, held, [44]) == [45]
}

fn is_written_through(mapping: Str) -> Bool {
  (file, held) = recording()
  Fs.files["/proc/42/maps"] = copy "1000-2000 rw-p 00000000 00:00 0 \n3000-4000 {mapping}\n".bytes
  writers_of(file, held) == [42]
}

test is_written_through {
  "rw-s 00000000 08:01 10     /another name (deleted)" => true
  `rw-s 00000000 00:2f 10     /a\012b.wav (deleted)`   => true
  `rw-s 00000000 08:01 11     /a\012b.wav (deleted)`   => false
  "rw-s 00000000 08:02 10     /another name (deleted)" => false
  `r--s 00000000 08:01 10     /a\012b.wav (deleted)`   => false
  `rw-p 00000000 08:01 10     /a\012b.wav (deleted)`   => false
}

test "a read-only mapping only lets a known writer off if it's known to stay read-only" {
  Linux.tells_of_writers = false
  (file, held) = recording()
  map_deleted(10, "r--")
  Linux.links["/proc/42/map_files/3000-4000"].can_write = false
  expect writers_of(file, held, [42]) == []

  _ = Linux.links.swap_remove("/proc/42/map_files/3000-4000")
  expect writers_of(file, held, [42]) == [42] and writers_of(file, held) == []
}

test "a known writer that becomes hidden still counts, until it exits" {
  Linux.tells_of_writers = false
  (file, held) = recording()
  open_deleted(44, 7, 10, "/a\nb.wav")
  Fs.denied = ["/proc/44/fd"]
  expect writers_of(file, held) == [] and writers_of(file, held, [44]) == [44]

  Fs.files["/proc/44/stat"] = copy "44 (a) Z 1".bytes
  expect writers_of(file, held, [44]) == []
}

test "a known writer that's hidden counts until the kernel says that there's none" {
  (file, held) = recording()
  open_deleted(44, 7, 10, "/a\nb.wav")
  Fs.denied = ["/proc/44/fd"]
  expect writers_of(file, held, [44]) == [44]
  close_deleted(44, 7)
  expect writers_of(file, held, [44]) == []
}

test "the kernel tells of a writer that /proc hides, and /proc of one that the kernel won't" {
  (file, held) = recording()
  Linux.tells_of_writers = each(true, false)
  expect not Watch.new().has_writer_now(Sought.original(file, held))

  open_deleted(44, 7, 10, "/a\nb.wav")
  if Linux.tells_of_writers { Fs.denied = ["/proc/44/fd"] }
  expect Watch.new().has_writer_now(Sought.original(file, held))
}
