// Runs the files' jobs side by side, in these terms:
// - A *seat* is one file's task, with its job and what came of that.
// - A *turn* is one visit to a file, which copies what it can and finishes the copy if it may.
// - A *round* gives a turn to each file that isn't still in one. The *caller*, a task of its own,
//   starts a round about twice a second. Between its turns, a file *rests*.
// - The *floor* is the right to go on. Only one task has it at a time, and the others queue for it.
//   A long turn gives way, and so may last for several rounds.
// - The *lane* is a second queue, for the turns of large files that have no writer. Only one of
//   those is under way at a time.
//
// turns.stet keeps the queues, and jobs.stet does the work of a turn.

must only panic explicitly

import tasks
import ./deleted { DeletedFile }
import ./drafts { Kept }
import ./existing { Existing }
import ./jobs { Job, is_earned, is_finished, no_copy }
import ./layout { Layout }
import ./lending { Lender, Lent }
import ./report { Outcome, Verdict }
import ./room { Room }
import ./turns { Floor, Queues }
import ./writers { Surveys }

const pause = 500ms

pub data Seat { job: Job?, verdict: Verdict = no_copy(), kept: List<Kept> = [] }

pub spec fn Seat.holds(self, file: DeletedFile, held: Int) -> Bool {
  @job is some(job) and job.rescue.file == file and job.rescue.original.number == held
}

// Whether its file is finished, or is still held after a stop.
pub spec fn Seat.has_ended(self, earlier: Seat) -> Bool {
  if earlier.job is some(job) {
    is_earned(Outcome { subject: :file(job.rescue.file), verdict: @verdict })
      and if @job is none {
        is_finished(job.rescue.file)
      } else {
        @holds(job.rescue.file, job.rescue.original.number) and is_stopping returned true
      }
  }
}

pub fn take_seats(take jobs: List<Job>) -> List<Seat> {
  claim result.size == (old jobs).size
  claim every at, job in old jobs {
    result[at].holds(job.rescue.file, job.rescue.original.number)
  }

  var seats = List<Seat>()
  for each in take jobs {
    var job = each
    job.say_holding()
    seats.push(Seat { job })
  }

  seats
}

// Gives each seat a task, and returns when they've all ended.
pub fn run_side_by_side(edit seats: [Seat], room: Room, layout: Layout) {
  claim every at, earlier in old seats { seats[at].has_ended(earlier) }

  if seats.is_empty() { return }  // A round would make the folder.
  with Floor = Queues.new(seats.size),
      Lent = lending.new(room),
      Lent = lending.new(layout),
      Lent = lending.new(Surveys.new()),
      Lent = lending.new(Existing.new()) {
    tasks.cancel_when(() => tasks.each(edit seats, (at, seat) => seat.run(at)), call_rounds)
  }
}

// The caller's side of each round, until the task is canceled. `take_turns` is a file's side.
fn call_rounds() {
  loop {
    turns.take_floor(turns.caller)
    writers.look_afresh()
    existing.look_afresh()
    Lender<Room>.borrow(room => room.look())
    Floor.call_resting()
    wait_until_writers_are_noted()
    layout.make_added(room.current_reserve())

    // The pause begins once each of those turns has ended or given way.
    turns.go_to_back()
    _ = Floor.leave()
    if tasks.sleep(pause) is not :woke { break }
  }

  Floor.dismiss()
}

// Takes a turn in each round, and still has the floor when it returns.
fn take_turns(edit job: Job, position: Int) -> Verdict {
  claim job.rescue.file == (old job).rescue.file
    and job.rescue.original.number == (old job).rescue.original.number
  claim is_earned(Outcome { subject: :file(job.rescue.file), verdict: result })
  claim result is :complete(_) or is_stopping returned true

  loop {
    turns.wait_for_floor(position)
    if is_stopping() { return turns.in_lane(job.needs_lane(), () => job.stop()) }
    job.note_writer()
    wait_until_writers_are_noted()
    if turns.in_lane(job.needs_lane(), () => job.take_turn()) is some(path) {
      job.note_complete(path)
      return :complete(path)
    }

    Floor.rest()
  }
}

// One file's writer needs room from every copy, so all are noted before anything is written. The
// caller and each file that it has called must do this exactly once in a round. Each goes behind
// those that have yet to do so, and so the caller goes on first, and then the files in order.
fn wait_until_writers_are_noted() { turns.go_to_back() }

fn is_stopping() -> Bool { tasks.is_canceled() }

// A job whose copy is complete is dropped at once, so that the original's space is freed. One
// that's stopped is still held, until the session is dropped.
fn Seat.run(edit self, position: Int) {
  claim @has_ended(old self)

  edit job = @job else return
  @verdict = take_turns(edit job, position)
  @kept = job.rescue.kept()
  if @verdict is :complete(_) { @job = none }
  _ = Floor.leave()
}
