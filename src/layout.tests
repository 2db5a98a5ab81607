// Where the copies of a removed tree go, from the search to the report.

import file_details
import system { FakeDisk }
import unix { FakeProcess }
import ./linux { Linux }
import ./machine { FakeLinux, close_all, open_deleted }
import ./news { Backlog, News }
import ./recordings { gather_site, recover_during, said, share_disk, sound, wait }

with Fs, Disk, FileInfo, FileControl = FakeDisk.new(), Linux = FakeLinux.new()
with unix.Process = FakeProcess.new(), News = Backlog.new()

// Process 41 is writing these files below /site. Each holds its own name, and its descriptor and
// inode are numbered from 40.
fn write_site(paths: [Str]) {
  io.make_folders("out")
  io.make_folders("elsewhere")
  for at, path in paths {
    open_deleted(41, 40 + at, 40 + at, "/site/{path}")
    Linux.files[40 + at].contents = copy path.bytes
  }
}

// Lets `trouble` happen before the files are closed. Returns the paths of the complete copies.
fn copies_after<E>(trouble: fn() fails E) -> List<Text> {
  ending = recover_during(() => {
    trouble()
    close_all(41)
    wait()
  })

  expect ending.code == 0
  ending.lines.filter(line => not line.contains(": kept ")).map(line => {
    [_, _, path, was] = line.words().list() else panic("it's a row")
    expect Fs.files[path] == was.trim_prefix("/site/").bytes
    copy path
  })
}

fn copies() -> List<Text> {
  copies_after(() => {})
}

fn laid_out(paths: Str) -> Text {
  write_site(paths.words().list())
  copies().join(" ")
}

test laid_out {
  "b/app.db a/app.db b/app.db-wal" => "out/a/app.db out/b/app.db out/b/app.db-wal"
  "a/x a"                          => "out/a-2 out/a/x"
  "a a.partial/x"                  => "out/a-2 out/a.partial/x"
  "a/b/c/x a/b/c/x"                => "out/a/b/c/x out/a/b/c/x-2"
  "a a a-2"                        => "out/a out/a-3 out/a-2"
  "a a a a-4"                      => "out/a out/a-2 out/a-3 out/a-4"
  "a a a-2.partial"                => "out/a out/a-3 out/a-2.partial"
  "a a d/a-2"                      => "out/a out/a-2 out/d/a-2"
}

type Squatter = file | link_out | link_in | dangling_link | mount

fn squat(squatter: Squatter, at: Path) {
  match squatter {
    :file => io.save(at, "mine")
    :link_out => file_details.make_symlink("/here/elsewhere", at)
    :link_in => file_details.make_symlink("/here/out", at)
    :dangling_link => file_details.make_symlink("/here/elsewhere/new", at)
    :mount => {
      io.make_folders(at)
      Fs.mount(at.display())
    }
  }
}

test "a folder whose name is taken gets a number that no other folder wants" {
  write_site(["logs/a.log", "logs/old/b.log", "logs-2/c.log", "db/app.log", "logs-3"])
  squat(each(Squatter.all), "out/logs")
  Fs.files["out/db/app.log"] = copy "old".bytes
  expect copies() == [
    "out/db/app-2.log", "out/logs-2/c.log", "out/logs-3-2", "out/logs-3/a.log",
    "out/logs-3/old/b.log",
  ]

  expect io.list_names("elsewhere").is_empty() and Fs.files["out/db/app.log"] == "old".bytes
}

test "a folder passes over a number that's taken, even by another folder" {
  write_site(["conf.d/x"])
  squat(:file, "out/conf.d")
  io.make_folders("out/conf.d-2")
  expect copies() == ["out/conf.d-3/x"]
}

test "a folder that's removed during the rescue is made again" {
  write_site(["a", "a/x"])
  is_all = each(true, false)
  expect copies_after(() => io.remove_tree(if is_all { "out" } else { "out/a" }))
    == ["out/a-2", "out/a/x"]
}

test "a folder that's replaced gets a number, and what was moved out is left as it was" {
  write_site(["a/x", "a/y"])
  Linux.files[40].contents = copy "a/".bytes
  expect copies_after(() => {
    io.remove("elsewhere")
    io.rename("out/a", "elsewhere")
    squat(each(Squatter.all), "out/a")
    Linux.files[40].contents.extend("x")
  }) == ["out/a-2/x", "out/a-2/y"]

  expect io.list_names("elsewhere") == ["x.partial", "y.partial"]
  expect Fs.files["elsewhere/x.partial"] == "a/".bytes
}

test "a copy from before a cut is kept in its own folder" {
  open_deleted(41, 3, 10, "/site/rec/take.wav")
  Linux.files[10].contents = sound(8000)
  expect recover_during(() => Linux.files[10].contents.truncate(44)).lines == [
    "41:3 unfinished out/rec/take.wav.partial /site/rec/take.wav",
    "pid 41 fd 3: kept 8000 bytes from before it was cut, in out/rec/take.wav.before-cut.partial",
  ]

  expect Fs.files["out/rec/take.wav.partial"] == sound(44)
  expect Fs.files["out/rec/take.wav.before-cut.partial"] == sound(8000)
}

table Name   | text: Str {
  plain      | "a"
  second     | "a-2"
  third      | "a-3"
  unfinished | "a.partial"
}

type OldPath = List<Name> where 1 <= it.size <= 3
type Tree = List<OldPath> where 1 <= it.size <= 6

fn folder_of(path: Str) -> Str { path[..path.find_last('/') else 0] }

test "whatever is in the way, two copies share a folder just if their originals did" (
  tree: Tree,
  squatters: Map<Name, Squatter>,
) {
  paths = tree.map(path => path.map(name => name.text).join("/")).sorted()
  write_site(paths.map(path => path[..]))
  for name, squatter in squatters { squat(squatter, "out/{name.text}") }
  made = copies()
  for first, one in paths {
    for second, other in paths {
      expect (folder_of(made[first]) == folder_of(made[second]))
        == (folder_of(one) == folder_of(other))
    }

    for name, _ in squatters { expect made[first].split('/').get(1) != name.text }
  }

  expect Set.of(made).size == paths.size and io.list_names("elsewhere").is_empty()
}

test "a folder that we may not write sends its files to the top, but not those of one below it" {
  write_site(["a/new/z", "a/old/y", "a/x", "x/w"])
  io.make_folders("out/a/old")
  file_details.chmod("out/a", 0o500)
  expect copies() == ["out/z", "out/a/old/y", "out/x-2", "out/x/w"]
    and said("trying again").is_empty()
}

test "a folder that loses its rights sends its files to the top, and a cut is still kept" {
  write_site(["a/x"])
  Linux.files[40].contents.extend(sound(100))
  expect copies_after(() => {
    file_details.chmod("out/a", each(0, 0o500))
    Linux.files[40].contents.truncate(3)
  }) == ["out/x"]

  expect Fs.files["out/x.before-cut.partial"] == concat(["a/x", sound(100)])
}

test "a folder whose name the disk refuses sends its files to the top" {
  write_site(["{"n".repeat(256)}/b/x"])
  expect copies() == ["out/x"]
}

test "a folder whose path is too long for any one of its files sends them all to the top" {
  deep = "{"d".repeat(199)}/".repeat(20)
  long = "y".repeat(80)
  write_site(["{deep}x", "{deep}{long}"])
  expect copies() == ["out/x", "out/{long}"] and io.list_names("out").size == 2
}

test "a file that's sent to the top keeps its own name there" {
  write_site(["a", "a", "z/new/a-2"])
  io.make_folders("out/z")
  file_details.chmod("out/z", 0o500)
  expect copies() == ["out/a", "out/a-3", "out/a-2"]
}

test "a numbered draft isn't finished under the own name of a file that's sent to the top later" {
  write_site(["a", "a", "z/a-2"])
  expect copies_after(() => {
    file_details.chmod("out/z", 0)
    wait()
  }) == ["out/a", "out/a-3", "out/a-2-2"]
}

test "a kept copy's number may be another file's own name" {
  write_site(["a", "a-2"])
  io.save("out/a.before-cut.partial", "mine")
  Linux.files[40].contents.extend(sound(100))
  _ = copies_after(() => Linux.files[40].contents.truncate(1))
  expect Fs.files["out/a-2.before-cut.partial"] == concat(["a", sound(100)])
}

test "trouble with the top itself is waited out" {
  write_site(["a/x"])
  expect copies_after(() => {
    file_details.chmod("out", 0)
    wait()
    file_details.chmod("out", 0o700)
  }) == ["out/a/x"]

  expect said("trying again").size == 1
}

test "a disk that's too full for a folder is waited out, and no file takes that name meanwhile" {
  write_site(["a", "a/x"])
  Linux.links["/proc/41/fd/40"].can_write = false

  // The second answer is for the top, when the first file's draft is made.
  Fs.mkdir_above.answer_next(:failed(:full))
  Fs.mkdir_above.answer_next(:done)
  Fs.mkdir_above.answer_next(:failed(:full))
  expect copies() == ["out/a-2", "out/a/x"] and said("trying again").size == 1
}

test "a cut is noticed while the folder can't be made" {
  write_site(["a/x"])
  Linux.files[40].contents = copy "old".bytes
  _ = copies_after(() => {
    io.remove_tree("out")
    io.save("out", "a file")
    Linux.files[40].contents = []
    wait()
    Linux.files[40].contents = copy "a/x".bytes
    io.remove("out")
  })

  expect Fs.files["out/a/x.before-cut.partial"] == "old".bytes
}

test "a stop puts a copy in the top sooner than lose it" {
  write_site(["a/x"])
  ending = recover_during(() => {
    io.remove("out/a/x.partial")
    if each(true, false) {
      file_details.chmod("out/a", each(0, 0o500))
    } else {
      io.remove("out/a")
      Fs.mkdir_above.answer_next(:failed(:full))
    }
  })

  expect ending.lines == ["41:40 unfinished out/x.partial /site/a/x"]
  expect Fs.files["out/x.partial"] == "a/x".bytes
}

const max_disk_calls = 140

test "whichever call fails, each copy ends in its own folder, and survives a power cut" {
  write_site(["a/b/x", "a/y"])
  for _, edit link in Linux.links { link.can_write = false }
  squat(:file, "out/a")
  var session = gather_site()
  failing = each(0..=max_disk_calls)
  Fs.failing_calls = [failing]
  outcomes = session.run()
  if failing == max_disk_calls { expect not Fs.failing_calls.is_empty() }

  Fs.failing_calls = []
  Disk.restart(0)
  for at, (folder, contents) in [("out/a-2/b", "a/b/x"), ("out/a-2", "a/y")] {
    :complete(path) = outcomes[at].verdict else panic("nothing stopped it")
    expect folder_of(path.display()) == folder and Fs.files[path.display()] == contents.bytes
  }
}

test "new folders leave the reserve" {
  write_site(["a/x"])
  share_disk(40)
  Fs.free_bytes = 8000
  expect copies_after(() => { expect io.list_names("out").is_empty() }) == ["out/a/x"]
  expect said("leaving room").size == 1 and said("trying again").is_empty()
}

table Wanted | text: Str {
  plain      | "a"
  second     | "a-2"
  third      | "a-3"
  fourth     | "a-4"
  twice      | "a-2-2"
}

type Wants = List<(Bool, Wanted, Bool)> where 1 <= it.size <= 7

// Each file is in a folder or not, and has a writer or not. Only names that some file wants are
// taken at the start, since the search for a free number may jump over a gap among the others.
test "a file gets its own name if that's free, or else the first number that's no file's own" (
  files: Wants,
  taken: Set<Wanted>,
) {
  paths =
    files.map(((is_inner, wanted, _)) => "{if is_inner { "d/" } else { "" }}{wanted.text}").sorted()
  write_site(paths.map(path => path[..]))
  for at, (_, _, can_write) in files { Linux.links["/proc/41/fd/{40 + at}"].can_write = can_write }

  var in_use = taken.map(wanted => "{wanted.text}").filter(name => paths.has(name))
  for name in in_use { io.save("out/{name}", "theirs") }
  var expected = List<Text>()
  for path in paths {
    var name = copy path, number = 1
    while in_use.has(name) or (number > 1 and paths.has(name)) {
      number += 1
      name = "{path}-{number}"
    }

    in_use.push(name)
    expected.push("out/{name}")
  }

  for _ in 0..2 {
    expect copies() == expected
    write_site(paths.map(path => path[..]))
  }

  expect said("already there").size == paths.size
}
