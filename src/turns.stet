// Keeps the queues for the floor and the lane, which rounds.stet explains. Only the task that has
// the floor goes on, so small files are dealt with one at a time, and in order. A turn that goes on
// for long gives way, and takes what time the others leave.

must only panic explicitly

import tasks
import ./linux { max_small_size }

// How long a turn keeps the floor once another is waiting for it.
const slice = 5ms

// A file's task goes by its position, and the one that calls the rounds by this.
pub const caller = -1

pub shared port Floor = Queues {
  join,
  leave,
  is_held_by,
  is_overdue,
  rest,
  call_resting,
  dismiss,
  enter_lane,
  leave_lane,
}

pub type Queues {
  holder: Int? = none,
  held_since: MonotonicTime? = none,
  fresh: Deque<Int> = Deque(),     // These go first.
  resuming: Deque<Int> = Deque(),  // the turns that have given way
  resting: List<Int>,              // the files that are waiting for the next round
  is_dismissed: Bool = false,      // If so, there are no more rounds to wait for.
  lane: Deque<Int> = Deque(),      // The first is in the lane, and the rest are waiting for it.
}

// With this, code that's called outside a session never has to give way.
default Floor = Queues.new(0)

pub fn Queues.new(files: Size) -> Queues { Queues { resting: List.filled_by(files, at => at) } }

const passed = tasks.Notify.new()

fn Queues.join(edit self, task: Int, is_resuming: Bool) {
  if is_resuming { @resuming.push_back(task) } else { @fresh.push_back(task) }
  if @holder is none { _ = @leave() }
}

// Passes the floor on, and returns who had it.
fn Queues.leave(edit self) -> Int? {
  next = @fresh.pop_front() else @resuming.pop_front()
  @held_since = Clock.monotonic()
  if next is some(task) { passed.derive(task).wake_all() }
  replace(edit @holder, next)
}

fn Queues.is_held_by(self, task: Int) -> Bool { @holder == task }

fn Queues.is_overdue(self) -> Bool {
  if @fresh.is_empty() and @resuming.is_empty() { return false }
  @held_since is some(start) and Clock.monotonic() - start >= slice
}

fn Queues.rest(edit self) {
  if @leave() is some(task) {
    if @is_dismissed { @join(task, false) } else { @resting.push(task) }
  }
}

fn Queues.call_resting(edit self) {
  for task in replace(edit @resting, []).sorted() { @join(task, false) }
}

fn Queues.dismiss(edit self) {
  @is_dismissed = true
  @call_resting()
}

// Returns the holder if it has to wait, and has therefore lost the floor.
fn Queues.enter_lane(edit self) -> Int? {
  @lane.push_back(try @holder)
  if @lane.size > 1 { @leave() } else { none }
}

fn Queues.leave_lane(edit self) {
  _ = @lane.pop_front()
  if @lane.first() is some(task) { @join(task, true) }
}

// Even a task that's canceled waits, since it still has its last pass to make.
pub fn wait_for_floor(task: Int) {
  _ = tasks.uncanceled(
    forever,
    () => passed.derive(task).wait_until(forever, () => Floor.is_held_by(task)),
  )
}

pub fn take_floor(task: Int) {
  Floor.join(task, false)
  wait_for_floor(task)
}

// Gives up the floor, and returns with it once each task that's queued as fresh has had it.
pub fn go_to_back() {
  if Floor.leave() is some(task) { take_floor(task) }
}

// For between two steps of work that may be long.
pub fn give_way() {
  if Floor.is_overdue() { resume(Floor.leave()) }
}

// Lets the others go on during `wait`, unless it's for a small file.
pub fn step_aside<E>(size: Int, wait: fn() fails E) {
  if size <= max_small_size { return wait() }
  holder = Floor.leave()
  wait() catch e {
    resume(holder)
    fail e
  }

  resume(holder)
}

// Runs `work` once all earlier work in the lane has ended, if it `must_queue`.
pub fn in_lane<R>(must_queue: Bool, work: fn() -> R) -> R {
  if must_queue and Floor.enter_lane() is some(task) { wait_for_floor(task) }
  result = work()
  if must_queue { Floor.leave_lane() }
  result
}

fn resume(holder: Int?) {
  task = holder else return
  Floor.join(task, true)
  wait_for_floor(task)
}
