// Looks through every other process for the deleted files in a scope.

must only panic explicitly

import system
import ./deleted { DeletedFile }
import ./linux { Identity }
import ./news { News }
import ./processes { Descriptors, Pid, Process }
import ./scope { Scope }

// A descriptor whose link shows a path in the scope, but whose file can't be looked at.
pub data Obscured { pid: Pid, number: Int, path: List<u8>, error: linux.Error }

pub data Findings {
  files: List<DeletedFile> = [],  // by their old paths, and then their first holders
  obscured: List<Obscured> = [],
  hidden: Set<Pid> = Set(),  // the processes that we couldn't look at
}

// `on_sight` gets each of a process's files before the next process is looked at. It returns false
// if that process turns out to have closed the file.
pub fn everywhere(scope: Scope, on_sight: fn(DeletedFile, Process) -> Bool) -> Findings {
  // No file is from outside the scope, and none comes up twice, however many processes hold it.
  claim if succeeds { are_in(scope, result.files) }
  claim if succeeds {
    every identity: Identity { times_in(result.files, identity) <= 1 }
  }

  // Nor is one that was seen left out.
  claim if succeeds {
    every files_of returned seen {
      every file in seen { is_among(result.files, file.status.identity) }
    }
  }

  var findings = Findings {}, open = List<DeletedFile>(), closed = List<DeletedFile>()
  own = processes.own()
  for pid in processes.all() {
    invariant are_in(scope, open) and are_in(scope, closed)
    invariant every files_of returned seen {
      every file in seen {
        is_among(open, file.status.identity) or is_among(closed, file.status.identity)
      }
    }

    if pid == own.pid { continue }
    (process, descriptors) = findings.look_at(pid, scope) else continue
    spec (was_open, was_closed) = (open, closed)
    sighted = files_of(process, descriptors, scope)
    for at, file in sighted {
      invariant are_in(scope, open) and are_in(scope, closed)
      invariant every identity: Identity {
        if is_among(was_open, identity)
            or is_among(was_closed, identity)
            or is_among(sighted[..at], identity) {
          is_among(open, identity) or is_among(closed, identity)
        }
      }

      if on_sight(file, process) { open.push(file) } else { closed.push(file) }
    }
  }

  // A closed file's inode number may have gone to another file, which mustn't get its name too.
  still_open = Set.of(open.map(file => file.status.identity))
  closed.retain(file => not still_open.has(file.status.identity))

  // The sort is stable, and the holders were found in order.
  prove are_in(scope, closed)
  prove are_in(scope, open + closed)
  files = merge(open + closed)
  prove are_in(scope, files)
  findings.files = files.sorted_by(file => file.path[..])
  findings
}

fn Findings.look_at(edit self, pid: Pid, scope: Scope) -> (Process, Descriptors)? {
  (process, descriptors) = {
    running = try processes.find(pid)

    // Most processes are often the kernel's own, and a thorough look at those only loses time.
    if running.descriptor_numbers().is_empty() { return none }
    (running, running.within(scope).descriptors())
  } catch _ {
    // One that's exiting can fail in several ways.
    has_exited = (processes.find(pid) is none) catch _ { false }
    if not has_exited { @hidden.add(pid) }
    return none
  }

  for each in descriptors.unreadable {
    was = process.former_path(each.number) catch e {
      if not e.is_gone() { @hidden.add(pid) }
      continue
    }

    if was is some(path) and scope.has(path) {
      @obscured.push(Obscured { pid, number: each.number, path, error: each.error })
    }
  }

  (process, descriptors)
}

// The files that one process has open in the scope, each with that process as its holder.
fn files_of(process: Process, descriptors: Descriptors, scope: Scope) -> List<DeletedFile> {
  claim are_in(scope, result)
  claim every opening in descriptors.deleted {
    if scope.has(opening.path) {
      any file in result { file.status.identity == opening.status.identity }
    }
  }

  // A descriptor may have gone to another file since its link was read.
  matching = descriptors.deleted.filter(opening => scope.has(opening.path))

  // What it only reads by one name, it may be writing by another that's outside the scope.
  is_reading = matching.any(opening => not opening.can_write)
  writable = if is_reading { written_by(process) } else { Set<Identity>() }
  var files = deleted.group(process.pid, matching)
  for edit file in files {
    if writable.has(file.status.identity) { file.holders[0].can_write = true }
  }

  files
}

// If this look fails, it's left to the rescue's first search for writers.
fn written_by(process: Process) -> Set<Identity> {
  process.writable_deleted_files(is_thorough: false).files catch _ { Set() }
}

pub spec fn are_in(scope: Scope, files: [DeletedFile]) -> Bool {
  every file in files { scope.has(file.path) }
}

pub spec fn is_among(files: [DeletedFile], identity: Identity) -> Bool {
  any file in files { file.status.identity == identity }
}

// Whether a look at some process has come upon this file, under a name in the scope.
pub spec fn was_seen(identity: Identity) -> Bool {
  any files_of returned seen { is_among(seen, identity) }
}

pub spec fn times_in(files: [DeletedFile], identity: Identity) -> Int {
  files.count(file => file.status.identity == identity)
}

// Makes one entry for each file. That's its first sighting, with the holders of them all.
fn merge(sightings: [DeletedFile]) -> List<DeletedFile> {
  claim every identity: Identity {
    times_in(result, identity) == min(times_in(sightings, identity), 1)
  }

  claim every sighting in sightings { is_among(result, sighting.status.identity) }
  claim every file in result {
    any sighting in sightings {
      sighting.path == file.path and sighting.status == file.status
    }
  }

  var files = List<DeletedFile>(), positions = Map<Identity, Size>()
  for at, sighting in sightings {
    invariant every identity: Identity {
      times_in(files, identity) == min(times_in(sightings[..at], identity), 1)
        and positions.has(identity) == (times_in(files, identity) > 0)
    }

    if positions.get(sighting.status.identity) is some(position) {
      files[position].holders.extend(sighting.holders)
    } else {
      positions[sighting.status.identity] = files.size
      files.push(sighting)
    }
  }

  files
}

pub fn Findings.say_hidden(self) {
  if @hidden.is_empty() { return }
  count = @hidden.size.with_noun("process", "processes")
  News.say("rescue: couldn't look at {system.unquoted_line(count)}, but root can")
}
