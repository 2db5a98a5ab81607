// Turns a process's descriptors into the files that they stand for, and takes hold of them.

must only panic explicitly

import ./linux { Identity, Linux, Status }
import ./processes { Opening, Pid, Process }

// `holders` are the processes that it was found in, lowest first.
pub data DeletedFile { path: List<u8>, status: Status, holders: List<Holder> }
  where holders.size > 0

// A process's descriptors for a file, lowest first, and whether it can write that file.
pub data Holder { pid: Pid, numbers: List<Int>, can_write: Bool } where numbers.size > 0

// Its first holder's descriptors.
pub fn DeletedFile.numbers(self) -> [Int] { @holders[0].numbers }

pub fn DeletedFile.writing_holders(self) -> List<Pid> {
  @holders.filter(holder => holder.can_write).map(holder => holder.pid)
}

// The files that one process's descriptors stand for, each with that process as its holder. Files
// are told apart by their identity, and never by their name.
pub fn group(pid: Pid, openings: [Opening]) -> List<DeletedFile> {
  // No file is rescued twice.
  claim every first in 0..result.size, second in 0..first {
    result[first].status.identity != result[second].status.identity
  }

  // No file is left out, or taken for a namesake.
  claim every opening in openings {
    any file in result {
      file.status.identity == opening.status.identity and file.numbers().has(opening.number)
    }
  }

  // An entry has all of its own file's descriptors, in order, and no other file's.
  claim every file in result { file.numbers() == numbers_of(file.status.identity, openings) }

  // Its path and its status are that file's too.
  claim every file in result {
    any opening in openings { opening.path == file.path and opening.status == file.status }
  }

  var files = List<DeletedFile>(), positions = Map<Identity, Size>()
  for at, opening in openings {
    invariant every file in files {
      file.numbers() == numbers_of(file.status.identity, openings[..at])
    }

    invariant every earlier in openings[..at] { positions.has(earlier.status.identity) }

    invariant every identity, position in positions {
      position < files.size and files[position].status.identity == identity
    }

    invariant every position in 0..files.size {
      positions.get(files[position].status.identity) == position
    }

    if positions.get(opening.status.identity) is some(position) {
      edit holder = files[position].holders[0]
      holder.numbers.push(opening.number)
      if opening.can_write { holder.can_write = true }
    } else {
      positions[opening.status.identity] = files.size
      holder = Holder { pid, numbers: [opening.number], can_write: opening.can_write }
      files.push(DeletedFile { path: opening.path, status: opening.status, holders: [holder] })
    }
  }

  files
}

spec fn numbers_of(identity: Identity, openings: [Opening]) -> [Int] {
  openings.filter(opening => opening.status.identity == identity).map(opening => opening.number)
}

// Opens the file through `process`, its first holder, which keeps it alive whatever that does next.
// Any of its descriptors may have been closed or reused since they were listed, so each is tried.
pub fn DeletedFile.hold(self, process: Process) -> linux.File {
  claim before Linux.open(_, expected, access) {
    expected == @status.identity and access is :read_only
  }

  var failure = linux.gone
  for number in @numbers() {
    held = @open(process.descriptor_path(number)) catch e {
      if not e.is_gone() { failure = e }
      continue
    }

    return held
  }

  // It may only have moved. A real error would just come up again, and other files are waiting.
  if failure.is_gone() and @numbers().any(number => number < processes.low_numbers) {
    if @chase(process) is some(held) { return held }
  }

  fail failure
}

fn DeletedFile.chase(self, process: Process) -> linux.File? {
  for _ in 0..processes.extra_looks {
    for opening in process.low_openings() {
      if opening.status.identity != @status.identity { continue }
      return @open(process.descriptor_path(opening.number)) catch e {
        if e.is_gone() { continue }
        fail e
      }
    }
  }

  none
}

fn DeletedFile.open(self, link: Str) -> linux.File {
  held = linux.File.open(link, @status.identity, :read_only)

  // A program that closes one file and makes another often gets the same descriptor and the same
  // inode number again. The new file either still has its name, or had another.
  if Linux.status(held.number).links > 0 or processes.former_path_of(held) != @path {
    fail linux.gone
  }

  held
}
