// State that all the files' tasks use. A shared type's methods can't wait for the disk, so the task
// that has the floor borrows the whole value instead. Each value is known by its type.

must only panic explicitly

import ./turns { Floor }

pub port Lent<T: Owned> {
  lend() -> T?
  give_back(take value: T)
}

pub shared type Lender<T: Owned> { value: T? }

pub fn new<T: Owned>(take value: T) -> Lender<T> { Lender { value } }

pub Lender<T> is Lent<T> {
  fn lend(edit self) -> T? { @value.take() }
  fn give_back(edit self, take value: T) { @value = value }
}

// Calls `work` with the value of type T, and gives that back however it ends.
pub fn Lender.borrow<T: Owned, R, E>(work: fn(edit T) -> R fails E) -> R {
  // No other task gets the floor meanwhile.
  claim never uses Floor

  var value = Lent<T>.lend() else panic("only one task has the floor at a time")
  result = work(edit value) catch e {
    Lent<T>.give_back(value)
    fail e
  }

  Lent<T>.give_back(value)
  result
}
