// Keeps track of the parts of an original that couldn't be read when they were last tried.

must only panic explicitly

import ./linux { Offset }

pub data Run { from: Offset, to: Offset }

// The runs are in order, and none is empty or touches another.
pub type Skips { pub readonly runs: List<Run> = [] }

pub data Damage { bytes: i128, first: Offset }

pub fn Skips.new() -> Skips { Skips {} }
pub fn Skips.is_empty(self) -> Bool { @runs.is_empty() }

pub fn Skips.damage(self) -> Damage? {
  first = try @runs.first()
  Damage { bytes: @runs.sum(run => i128(run.to - run.from)), first: first.from }
}

// Of all that's between `from` and `to`, just the `failed` runs can't be read now.
pub fn Skips.update(edit self, from: Offset, to: Offset, failed: [Run]) {
  start = @runs.partition_point(run => run.to < from)
  end = start + @runs[start..].partition_point(run => run.from <= to)
  var updated = List<Run>()
  for run in @runs[start..end] { join(edit updated, Run { ..run, to: min(run.to, from) }) }
  for run in failed { join(edit updated, run) }
  for run in @runs[start..end] { join(edit updated, Run { ..run, from: max(run.from, to) }) }
  if updated != @runs[start..end] { @runs = @runs[..start] + updated + @runs[end..] }
}

fn join(edit runs: List<Run>, run: Run) {
  if run.from >= run.to { return }
  if runs.last()?.to == run.from { runs[runs.size - 1].to = run.to } else { runs.push(run) }
}
