// Drives one file's rescue. A turn goes through these layers, from the outside in:
// - `Job.take_turn` says what happened, and lets no failure end the job.
// - `Job.copy_into_its_folder` finds the copy's folder, and deals with one that's refused.
// - `Rescue.copy_into` keeps the copy whenever the original turns out to have been cut.
// - `Rescue.follow_or_finish` follows a file that has a writer, and finishes one that has none.

must only panic explicitly

import io
import tasks
import ./deleted { DeletedFile }
import ./drafts { NoRoom }
import ./existing
import ./layout { Layout, is_refusal }
import ./lending { Lender }
import ./linux { Linux }
import ./narrator { Narrator }
import ./report { Outcome, Verdict }
import ./rescue { Progress, Rescue }
import ./room { Room }

// `route` says which folder its copy belongs in, as layout.stet explains.
pub type Job { pub readonly rescue: Rescue, route: List<u8>, narrator: Narrator }

pub fn Job.new(take rescue: Rescue, take route: List<u8>, take label: Text) -> Job {
  Job { rescue, route, narrator: Narrator(label) }
}

// Whether a turn has completed this file's copy, or found it already there.
pub spec fn is_finished(file: DeletedFile) -> Bool {
  any Rescue.follow_or_finish(rescue) returned progress {
    rescue.file == file and progress is :complete(_) | :already_there(_)
  }
}

// False if the outcome says "complete" without a turn that completed its file, at its path.
pub spec fn is_earned(outcome: Outcome) -> Bool {
  if outcome.verdict is :complete(path) {
    any Rescue.follow_or_finish(rescue) returned progress {
      outcome.subject is :file(file)
        and file == rescue.file
        and progress is :complete(finished) | :already_there(finished)
        and identical(finished, path)
    }
  }
}

pub fn Job.say_holding(edit self) { @narrator.say_holding(@rescue.file) }

// Large files with no writer go one at a time, since side by side they could fill a disk with none
// complete. They aren't changing, so they lose nothing by the wait.
pub fn Job.needs_lane(self) -> Bool {
  status = Linux.status(@rescue.original.number) catch _ { return false }
  status.size > linux.max_small_size and not @rescue.had_writer_lately()
}

// Tells the room whether this file has a writer on the rescue folder's disk.
pub fn Job.note_writer(self) {
  identity = @rescue.file.status.identity
  Lender<Room>.borrow(room => {
    room.note(identity, identity.device == room.device and @rescue.had_writer_lately())
  })
}

// Tells the other jobs that this one has ended with the file at `path`.
pub fn Job.note_complete(self, path: Path) {
  existing.rule_out(path)  // Two files stay separate, even with the same name and bytes.
  Lender<Room>.borrow(room => room.note(@rescue.file.status.identity, false))
}

// Returns the copy's path once it's complete. No failure ends a job, since our hold may be all
// that's keeping the file alive, and the user may yet free some space.
pub fn Job.take_turn(edit self) -> Path? {
  if tasks.is_canceled() { return none }
  progress = @copy_into_its_folder() catch e {
    if tasks.is_canceled() { return none }
    @narrator.say_damage(@rescue.skipped.damage())
    if e is NoRoom(_) {
      narrator.say_leaving_room()
    } else {
      @narrator.say_trying_again("{e}", @rescue.held_path())
    }

    return none
  }

  @narrator.say_damage(@rescue.skipped.damage())
  @narrator.say_progress(progress)
  progress.finished_path()
}

fn Job.copy_into_its_folder(edit self) -> Progress {
  reserve = room.current_reserve()
  layout.with_second_try(@route, () => {
    place = layout.place_of(@route, reserve) catch e {
      @rescue.look_for_cut()
      fail e
    }

    @rescue.copy_into(place, reserve)
  })
}

// There's no next turn, and a copy that's directly in the rescue folder is better than none.
fn Job.salvage(edit self) {
  place = Lender<Layout>.borrow(layout => {
    layout.place(@route, none) catch _ {
      @rescue.surviving_draft()?.numbering.place else layout.top_place()
    }
  })

  @rescue.salvage(place) catch io.Error(e) {
    top = Lender<Layout>.borrow(layout => {
      if layout.is_in_top(@route) or (not is_refusal(e) and @rescue.can_see_draft()) { fail e }
      layout.try_top()
      layout.top_place()
    })

    @rescue.salvage(top)
  }
}

// Makes the last pass.
pub fn Job.stop(edit self) -> Verdict {
  narrator.say_stopping()
  tasks.uncanceled(forever, () => @salvage()) catch e { @narrator.say_last_pass_failed("{e}") }

  @narrator.say_damage(@rescue.skipped.damage())
  if tasks.uncanceled(forever, () => @rescue.surviving_draft()?.path()) is some(path) {
    :unfinished(path)
  } else {
    no_copy()
  }
}

pub fn no_copy() -> Verdict { :not_rescued("there's no copy") }
