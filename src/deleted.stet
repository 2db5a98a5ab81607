// Turns a process's descriptors into the files that they stand for.

import ./linux { Identity, Status }
import ./processes { Opening }

// `numbers` are the descriptors that the process has for it.
pub data DeletedFile { path: List<u8>, status: Status, numbers: List<Int> }

// Files are told apart by their identity, and never by their name.
pub fn group(openings: [Opening]) -> List<DeletedFile> {
  var files = List<DeletedFile>(), positions = Map<Identity, Size>()
  for opening in openings {
    if positions.get(opening.status.identity) is some(position) {
      files[position].numbers.push(opening.number)
    } else {
      positions[opening.status.identity] = files.size
      files.push(DeletedFile {
        path: opening.path,
        status: opening.status,
        numbers: [opening.number],
      })
    }
  }

  files
}
