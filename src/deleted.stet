// Turns a process's descriptors into the files that they stand for, and takes hold of them.

import ./linux { Identity, Status }
import ./processes { Opening, Process }

// `numbers` are the descriptors that the process has for it.
pub data DeletedFile { path: List<u8>, status: Status, numbers: List<Int> }

// Files are told apart by their identity, and never by their name.
pub fn group(openings: [Opening]) -> List<DeletedFile> {
  var files = List<DeletedFile>(), positions = Map<Identity, Size>()
  for opening in openings {
    if positions.get(opening.status.identity) is some(position) {
      files[position].numbers.push(opening.number)
    } else {
      positions[opening.status.identity] = files.size
      files.push(DeletedFile {
        path: opening.path,
        status: opening.status,
        numbers: [opening.number],
      })
    }
  }

  files
}

// Opens the file, which keeps it alive whatever the process does next. Any of its descriptors may
// have been closed or reused since they were listed, so each is tried in turn.
pub fn DeletedFile.hold(self, process: Process) -> linux.File {
  var failure = linux.gone
  for number in @numbers {
    held = linux.File.open(process.descriptor_path(number), @status.identity, :read_only) catch e {
      if not e.is_gone() { failure = e }
      continue
    }

    return held
  }

  fail failure
}
