// State that all the files' tasks use. A shared type's methods can't wait for the disk, so the task
// whose turn it is borrows the whole value instead.

must only panic explicitly

import ./turns { Floor }

pub type Lender<T: Owned> { value: T? }

pub fn new<T: Owned>(take value: T) -> Lender<T> { Lender { value } }

pub fn Lender.lend(edit self) -> T? { @value.take() }
pub fn Lender.give_back(edit self, take value: T) { @value = value }

// Calls `work` with what was `lent`, and gives that back however it ends.
pub fn borrow<T: Owned, R, E>(
  take lent: T?,
  give_back: fn(take T),
  work: fn(edit T) -> R fails E,
) -> R {
  // No other task gets a turn meanwhile.
  claim never uses Floor

  var value = take lent else panic("only one task has a turn at a time")
  result = work(edit value) catch e {
    give_back(value)
    fail e
  }

  give_back(value)
  result
}
