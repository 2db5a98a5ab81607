// Takes hold of the files that are to be rescued, and makes a session of them.

must only panic explicitly

import unix
import ./deleted { DeletedFile }
import ./linux { File, Identity }
import ./processes { Descriptors, Process }
import ./report { Outcome }
import ./scope { Scope }
import ./search { Findings }
import ./session { Session }

const too_many_files = "too many files at once. Choose it in another run"

pub spec fn is_wanted(file: DeletedFile, chosen: [Int]) -> Bool {
  chosen.is_empty() or any number in chosen { file.numbers().has(number) }
}

// Takes hold of the files that have one of the `chosen` descriptors, or of all if none is chosen.
// This is a race with the process, so it doesn't print or touch the rescue folder.
pub fn from_process(
  process: Process,
  descriptors: Descriptors,
  chosen: [Int],
  folder: Path,
  descriptors_in_use: Size = 0,
) -> Session {
  // Each chosen file gets exactly one job or one reported miss, and no other file gets either.
  claim every file: DeletedFile {
    is_listed = deleted.group(process.pid, descriptors.deleted).has(file)
    result.entries_for(:file(file)) == if is_listed and is_wanted(file, chosen) { 1 } else { 0 }
  }

  // A descriptor that was asked for, and stands for none of those files, is reported by itself.
  claim every number in chosen {
    descriptors.deleted.any(each => each.number == number)
      or result.entries_for(:descriptor(number)) > 0
  }

  claim every each in descriptors.unreadable {
    if chosen.is_empty() { result.entries_for(:descriptor(each.number)) > 0 }
  }

  // Every hold that was taken is kept, and each job has the hold on its own file.
  claim every DeletedFile.hold(file, _) returned held { result.holds(file, held.number) }
  claim every job in result.jobs {
    any DeletedFile.hold(file, _) returned held {
      file == job.rescue.file and held.number == job.rescue.original.number
    }
  }

  claim result.has_only_misses()

  var session = Session.new(folder, :one_process)
  capacity = max_jobs(descriptors_in_use)
  files = deleted.group(process.pid, descriptors.deleted)
  for at, file in files {
    invariant every other: DeletedFile {
      session.entries_for(:file(other))
        == if files[..at].has(other) and is_wanted(other, chosen) { 1 } else { 0 }
    }

    if not chosen.is_empty() and not file.numbers().any(number => chosen.has(number)) { continue }
    if capacity is some(most) and session.jobs.size >= most {
      session.miss(:file(file), too_many_files)
      continue
    }

    original = file.hold(process) catch e {
      session.miss(:file(file), why_not_held(e))
      continue
    }

    session.add_job(file, original, [])
  }

  session.add_misses(lone_descriptors(descriptors, chosen))
  session
}

fn why_not_held(error: linux.Error) -> Text {
  if error.is_gone() { "it was closed too soon" } else { "{error}" }
}

spec fn is_hold_on(identity: Identity, descriptor: Int) -> Bool {
  any DeletedFile.hold(file, _) returned held {
    file.status.identity == identity and held.number == descriptor
  }
}

// Takes hold of each file in the scope as soon as the search comes to it. Like `from_process`, it
// doesn't print or touch the rescue folder.
pub fn from_search(
  scope: Scope,
  folder: Path,
  descriptors_in_use: Size = 0,
) -> (Session, Findings) {
  claim if succeeds {
    last search.everywhere(searched, _) returned found
      and searched == scope
      and identical(found, result.1)
  }

  // Each file that was found gets one job or one reported miss, and no other file gets either.
  claim if succeeds {
    every file: DeletedFile {
      result.0.entries_for(:file(file)) == result.1.files.count(each => each == file)
    }
  }

  claim if succeeds { result.0.has_only_misses() }
  claim if succeeds and result.1.obscured.first() is some(each) {
    result.0.entries_for(:obscured(each)) > 0
  }

  // Every hold that was taken is kept, and each job has the hold on its own file.
  claim if fails { DeletedFile.hold never called }
  claim if succeeds {
    every DeletedFile.hold(_, _) returned held {
      any job in result.0.jobs { job.rescue.original.number == held.number }
    }
  }

  claim if succeeds {
    every job in result.0.jobs {
      is_hold_on(job.rescue.file.status.identity, job.rescue.original.number)
    }
  }

  var held = Map<Identity, File>(), failures = Map<Identity, linux.Error>()
  found = search_and_hold(scope, max_jobs(descriptors_in_use), edit held, edit failures)
  var session = Session.new(folder, :all_processes)
  for at, file in found.files {
    invariant every identity, original in held { is_hold_on(identity, original.number) }
    invariant every job in session.jobs {
      is_hold_on(job.rescue.file.status.identity, job.rescue.original.number)
    }

    invariant every DeletedFile.hold(each, _) returned original {
      (any job in session.jobs { job.rescue.original.number == original.number })
        or (held.has(each.status.identity)
          and held[each.status.identity].number == original.number
          and search.is_among(found.files[at..], each.status.identity))
    }

    invariant every other: DeletedFile {
      session.entries_for(:file(other)) == found.files[..at].count(each => each == other)
    }

    original = held.swap_remove(file.status.identity) else {
      failure = failures.get(file.status.identity)
      session.miss(
        :file(file),
        if failure is some(error) { why_not_held(error) } else { too_many_files },
      )
      continue
    }

    session.add_job(file, original, scope.route_to(file.path))
  }

  for each in found.obscured { session.miss(:obscured(each), "{each.error}") }

  (session, found)
}

// Puts each file in `held` if there's the capacity for it, or else any error in `failures`.
fn search_and_hold(
  scope: Scope,
  capacity: Int?,
  edit held: Map<Identity, File>,
  edit failures: Map<Identity, linux.Error>,
) -> Findings {
  proved require held.is_empty()

  // The map has just the holds that were taken, and each is of a file that was found.
  claim every identity, original in held { is_hold_on(identity, original.number) }
  claim every DeletedFile.hold(file, _) returned original {
    held.has(file.status.identity) and held[file.status.identity].number == original.number
  }

  claim if succeeds {
    every DeletedFile.hold(file, _) returned _ {
      search.is_among(result.files, file.status.identity)
    }
  }

  found = search.everywhere(scope, (file, process) => {
    identity = file.status.identity
    if held.has(identity) or (capacity is some(most) and held.size >= most) { return true }
    held[identity] = file.hold(process) catch e {
      if not e.is_gone() or not failures.has(identity) { failures[identity] = e }
      return not e.is_gone()
    }

    true
  })

  prove every DeletedFile.hold(file, _) returned _ { search.was_seen(file.status.identity) }
  found
}

// Reports the descriptors that were asked for, but that lead to no deleted file.
fn lone_descriptors(descriptors: Descriptors, chosen: [Int]) -> List<Outcome> {
  claim every outcome in result {
    outcome.subject is :descriptor(_) and outcome.verdict is :not_rescued(_)
  }

  claim every number in chosen {
    descriptors.deleted.any(each => each.number == number)
      or result.any(outcome => outcome.subject == :descriptor(number))
  }

  claim every each in descriptors.unreadable {
    if chosen.is_empty() or chosen.has(each.number) {
      result.any(outcome => outcome.subject == :descriptor(each.number))
    }
  }

  var outcomes = List<Outcome>()
  for each in descriptors.unreadable {
    if chosen.is_empty() or chosen.has(each.number) {
      outcomes.push(Outcome.missed(:descriptor(each.number), "{each.error}"))
    }
  }

  for number in Set.of(chosen) {
    invariant every each in descriptors.unreadable {
      if chosen.is_empty() or chosen.has(each.number) {
        outcomes.any(outcome => outcome.subject == :descriptor(each.number))
      }
    }

    is_listed = descriptors.deleted.any(each => each.number == number)
      or descriptors.unreadable.any(each => each.number == number)
    if not is_listed {
      outcomes.push(Outcome.missed(:descriptor(number), "it isn't an open, deleted file"))
    }
  }

  outcomes
}

// A job needs three descriptors, and some have to be left for /proc and for renames. If the holds
// took them all, no job could ever finish.
fn max_jobs(in_use: Size) -> Int? {
  :ok(limit, _) = unix.Process.resource_limit(:files) else return none
  reserved = max(32, in_use + 16)
  (max(limit, reserved) - reserved) / 3
}
