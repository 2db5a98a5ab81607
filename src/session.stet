// Rescues several files side by side, and keeps track of how each one ends.

import system
import tasks
import unix
import ./deleted { DeletedFile }
import ./display
import ./processes { Descriptors, Process }
import ./report { Outcome }
import ./rescue { Progress, Rescue }
import ./writers { Survey }

const pause = 500ms

// `last_news` is kept so that the same thing isn't said on every turn.
type Job { rescue: Rescue, last_news: Text = "" }

pub type Session { jobs: List<Job> = [], outcomes: List<Outcome> = [] }

// Takes hold of the files that have one of the `chosen` descriptors, or of all if none is chosen.
// This is a race with the process, so it doesn't print or touch the rescue folder.
pub fn Session.hold(
  process: Process,
  descriptors: Descriptors,
  chosen: [Int],
  folder: Path,
) -> Session {
  var session = Session {}
  room = max_jobs()
  for file in deleted.group(descriptors.deleted) {
    if not chosen.is_empty() and not file.numbers.any(number => chosen.has(number)) { continue }
    if room is some(most) and session.jobs.size >= most {
      session.miss(file.numbers, file.path, "too many files at once. Choose it in another run")
      continue
    }

    original = file.hold(process) catch e {
      session.miss(
        file.numbers,
        file.path,
        if e.is_gone() { "it was closed too soon" } else { "{e}" },
      )
      continue
    }

    session.jobs.push(Job { rescue: Rescue.new(file, original, folder) })
  }

  for each in descriptors.unreadable {
    if chosen.is_empty() or chosen.has(each.number) {
      session.miss([each.number], none, "{each.error}")
    }
  }

  for number in Set.of(chosen) {
    is_listed = descriptors.deleted.any(each => each.number == number)
      or descriptors.unreadable.any(each => each.number == number)
    if not is_listed {
      session.miss([number], none, "it isn't an open, deleted file")
    }
  }

  session
}

// A job needs three descriptors, and some have to be left for /proc and for renames. If the holds
// took them all, no job could ever finish.
fn max_jobs() -> Int? {
  :ok(limit, _) = unix.Process.resource_limit(:files) else return none
  (limit - 32) / 3
}

fn Session.miss(edit self, numbers: [Int], take was: List<u8>?, reason: Str) {
  @outcomes.push(Outcome { numbers, was, verdict: :not_rescued(reason) })
}

pub fn Session.is_holding_any(self) -> Bool { not @jobs.is_empty() }

// Runs until every copy is complete, or the task is canceled. The outcomes are in descriptor order.
pub fn Session.run(edit self) -> List<Outcome> {
  for outcome in @outcomes {
    if outcome.verdict is :not_rescued(reason) {
      say(outcome.numbers, "can't be rescued: {reason}")
    }
  }

  for edit job in @jobs { job.tell("holding {display.path(job.rescue.file.path)}") }

  @take_turns()
  while not @jobs.is_empty() and tasks.sleep(pause) is :woke { @take_turns() }
  if not @jobs.is_empty() { @stop() }
  @outcomes.sorted_by(outcome => outcome.numbers[..])
}

// A job whose copy is complete is dropped at once, so that the original's space is freed.
fn Session.take_turns(edit self) {
  var survey = Survey.new()
  jobs = replace(edit @jobs, [])
  for each in take jobs {
    var job = each
    if job.take_turn(edit survey) is some(path) {
      @outcomes.push(job.outcome(:complete(path)))
    } else {
      @jobs.push(job)
    }
  }
}

fn Session.stop(edit self) {
  Log.line("rescue: stopping, after one last pass. Press Ctrl-C again to quit at once")
  for edit job in @jobs {
    verdict = job.stop()
    @outcomes.push(job.outcome(verdict))
  }
}

// Returns the copy's path once it's complete. No failure ends a job, since our hold may be all
// that's keeping the file alive, and the user may yet free some space.
fn Job.take_turn(edit self, edit survey: Survey) -> Path? {
  if tasks.is_canceled() { return none }
  progress = @rescue.take_turn(edit survey) catch e {
    if not tasks.is_canceled() {
      @tell("{e}. Still holding it, and trying again. Root can read it as {@rescue.held_path()}")
    }

    return none
  }

  @tell(news_of(progress))
  if progress is :complete(path) { path } else { none }
}

fn news_of(progress: Progress) -> Text {
  match progress {
    :written_by([]) => "copied so far, and waiting for a writer that can't be seen from here"
    :written_by(pids) => "copied so far, and waiting for process {display.numbers(pids.map(pid => Int(pid)))} to close it"
    :still_changing => "the final comparison didn't settle it, so it will be done again"
    :complete(path) => "complete, in {path.display()}"
  }
}

fn Job.stop(edit self) -> report.Verdict {
  tasks.uncanceled(forever, () => @rescue.salvage()) catch e { @tell("the last pass failed: {e}") }
  if @rescue.draft_path() is some(path) {
    :unfinished(path)
  } else {
    :not_rescued("no copy was made")
  }
}

fn Job.tell(edit self, news: Str) {
  if news != @last_news { say(@rescue.file.numbers, news) }
  @last_news = news
}

fn say(numbers: [Int], news: Str) {
  Log.line("rescue: {system.unquoted_line("fd {display.numbers(numbers)}: {news}")}")
}

fn Job.outcome(self, take verdict: report.Verdict) -> Outcome {
  Outcome { numbers: @rescue.file.numbers, was: @rescue.file.path, verdict }
}
