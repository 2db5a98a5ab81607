// One run of `save` or `recover`: the files that it holds, those that it missed, and how each one
// ends. holds.stet fills a session, and rounds.stet runs its jobs.

must only panic explicitly

import ./deleted { DeletedFile }
import ./display { View }
import ./jobs { Job, is_earned, is_finished }
import ./layout { Layout }
import ./linux { File, Identity }
import ./names { Names }
import ./narrator
import ./report { Outcome, Subject }
import ./rescue { Rescue }
import ./room { Room }
import ./rounds { Seat }

pub type Session {
  pub readonly view: View,
  pub readonly jobs: List<Job> = [],
  outcomes: List<Outcome> = [],
  room: Room,
  layout: Layout,
}

pub fn Session.new(folder: Path, view: View) -> Session {
  Session { view, room: Room.new(folder), layout: Layout.new(folder) }
}

// How many jobs and outcomes are about this subject.
pub spec fn Session.entries_for(self, subject: Subject) -> Int {
  jobs_for(subject, @jobs) + @outcomes.count(outcome => outcome.subject == subject)
}

spec fn jobs_for(subject: Subject, jobs: [Job]) -> Int {
  jobs.count(job => subject is :file(file) and file == job.rescue.file)
}

// Whether a job has this file open, by this descriptor of our own.
pub spec fn Session.holds(self, file: DeletedFile, held: Int) -> Bool {
  any job in @jobs {
    job.rescue.file == file and job.rescue.original.number == held
  }
}

pub spec fn Session.has_only_misses(self) -> Bool {
  every outcome in @outcomes { outcome.verdict is :not_rescued(_) }
}

// `route` is the folder that the file's copy belongs in, below the rescue folder.
pub fn Session.add_job(edit self, file: DeletedFile, take original: File, take route: List<u8>) {
  @layout.add(route, Names.of(file.path))
  label = Subject.file(file).label(@view)
  @jobs.push(Job(Rescue.new(file, original), route, label))
}

pub fn Session.miss(edit self, take subject: Subject, reason: Str) {
  @outcomes.push(Outcome.missed(subject, reason))
}

pub fn Session.add_misses(edit self, take misses: List<Outcome>) { @outcomes.append(misses) }

pub fn Session.is_holding_any(self) -> Bool { not @jobs.is_empty() }

pub fn Session.is_holding(self, identity: Identity) -> Bool {
  @jobs.any(job => job.rescue.file.status.identity == identity)
}

// Runs until every copy is complete, or the task is canceled. The outcomes are in the report's
// order.
pub fn Session.run(edit self) -> List<Outcome> {
  // A hold is only given up once a turn has completed that file's copy.
  claim every job in old @jobs {
    @holds(job.rescue.file, job.rescue.original.number) or is_finished(job.rescue.file)
  }

  // While any file is still held, nothing but a cancel ends the run. No failure does.
  claim never fails
  claim @jobs.is_empty() or rounds.is_stopping returned true

  // Each job and each miss gives exactly one outcome.
  claim every subject: Subject {
    result.count(outcome => outcome.subject == subject) == (old self).entries_for(subject)
  }

  // An outcome only says "complete" if a turn has published or found that file's copy, at that
  // path.
  claim if (old self).has_only_misses() {
    every outcome in result { is_earned(outcome) }
  }

  for outcome in @outcomes {
    if outcome.verdict is :not_rescued(reason) {
      narrator.say_missed(outcome.subject.label(@view), reason)
    }
  }

  files = @jobs.map(job => job.rescue.file)
  var seats = rounds.take_seats(replace(edit @jobs, []))
  rounds.run_side_by_side(edit seats, @room, @layout)
  for at, seat in take seats {
    invariant every job in (old @jobs)[..at] {
      @holds(job.rescue.file, job.rescue.original.number) or is_finished(job.rescue.file)
    }

    invariant every subject: Subject {
      @outcomes.count(outcome => outcome.subject == subject) + jobs_for(subject, (old @jobs)[at..])
        == (old self).entries_for(subject)
    }

    invariant if (old self).has_only_misses() {
      every outcome in @outcomes { is_earned(outcome) }
    }

    invariant @jobs.is_empty() or rounds.is_stopping returned true

    Seat { job, verdict, kept } = take seat
    @outcomes.push(Outcome { subject: :file(files[at]), verdict, kept })
    if take job is some(stopped) { @jobs.push(stopped) }
  }

  @outcomes.sorted_by(outcome => outcome.subject.rank(@view))
}
