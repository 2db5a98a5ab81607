// Words the progress lines of a rescue.

must only panic explicitly

import system
import ./deleted { DeletedFile }
import ./display
import ./linux { Offset }
import ./news { News }
import ./rescue { Progress }
import ./skips { Damage }

// Speaks of one file, in lines that begin with its `label`. It doesn't repeat itself on every turn.
pub type Narrator { label: Text, last_news: Text = "", last_damage: Damage? = none }

pub fn Narrator.new(take label: Text) -> Narrator { Narrator { label } }

pub fn Narrator.say_holding(edit self, file: DeletedFile) {
  @tell("holding {display.path(file.path)}")
}

pub fn Narrator.say_progress(edit self, progress: Progress) {
  @tell(match progress {
    :leased => "waiting for another program to give up its lease, before it can be read"
    :written_by([]) => "copied so far, and waiting for a writer that can't be seen from here"
    :written_by(pids) => "copied so far, and waiting for process {display.numbers(pids.map(pid => Int(pid)))} to close it"
    :damaged => "copied but for the skipped blocks, and waiting until those can be read"
    :still_changing => "the final comparison didn't settle it, so it will be done again"
    :complete(path) => "complete, in {path.display()}"
    :already_there(path) => "already there, in {path.display()}"
  })
}

pub fn Narrator.say_trying_again(edit self, reason: Str, held_path: Str) {
  @tell("{reason}. Still holding it, and trying again. Root can read it as {held_path}")
}

pub fn Narrator.say_last_pass_failed(edit self, reason: Str) {
  @tell("the last pass failed: {reason}")
}

pub fn Narrator.say_damage(edit self, damage: Damage?) {
  if damage == @last_damage { return }
  @last_damage = damage
  say(@label, match damage {
    some(found) => "{found.bytes} bytes can't be read, from offset {found.first}"
    none => "no block is skipped any more"
  })
}

fn Narrator.tell(edit self, news: Str) {
  if news != @last_news { say(@label, news) }
  @last_news = news
}

pub fn say_missed(label: Str, reason: Str) { say(label, "can't be rescued: {reason}") }

fn say(label: Str, news: Str) {
  News.say("rescue: {system.unquoted_line("{label}: {news}")}")
}

pub fn say_same_disk(free_bytes: Offset?) {
  free = if free_bytes is some(bytes) { display.size(bytes) } else { "an unknown amount" }
  News.say(
    "rescue: the folder is on the same disk as a file that's being written, with {system.unquoted_line(free)} free"
  )
}

pub fn say_leaving_room() {
  News.say_once(
    "rescue: leaving room for the writer. Copying goes on once there's more space, or it has closed its file"
  )
}

pub fn say_stopping() {
  News.say_once("rescue: stopping, after one last pass. Press Ctrl-C again to quit at once")
}
