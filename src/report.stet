// What became of each file.

must only panic explicitly

import printf
import unicode
import ./deleted { DeletedFile }
import ./display { View }
import ./drafts { Kept }
import ./search { Obscured }

pub type Verdict = complete(Path) | unfinished(Path) | not_rescued(reason: Text)

// A descriptor stands alone if there's no file to speak of.
pub type Subject = file(DeletedFile) | descriptor(Int) | obscured(Obscured)

pub type Outcome { pub subject: Subject, pub verdict: Verdict, pub kept: List<Kept> = [] }

pub fn Outcome.missed(take subject: Subject, reason: Str) -> Outcome {
  Outcome { subject, verdict: :not_rescued(reason) }
}

// What the rows are sorted by: descriptors, or else the old path, first holder and its descriptor.
pub fn Subject.rank(self, view: View) -> (List<u8>, List<Int>) {
  match self {
    :file(file) if view is :one_process => ([], file.numbers())
    :file(file) => (file.path, [file.holders[0].pid, file.numbers()[0]])
    :descriptor(number) => ([], [number])
    :obscured(each) => (each.path, [each.pid, each.number])
  }
}

// How a line about it begins.
pub fn Subject.label(self, view: View) -> Text {
  match self {
    :file(file) if view is :one_process => "fd {display.numbers(file.numbers())}"
    :file(file) => "pid {file.holders[0].pid} fd {file.numbers()[0]}"
    :descriptor(number) => "fd {number}"
    :obscured(each) => "pid {each.pid} fd {each.number}"
  }
}

fn Subject.held_by(self, view: View) -> Text {
  match self {
    :file(file) => view.held_by(file)
    :descriptor(number) => "{number}"
    :obscured(each) => "{each.pid}:{each.number}"
  }
}

pub fn text(outcomes: [Outcome], view: View) -> Text {
  // Below the heading, the table has each outcome's row and nothing else.
  claim last unicode.format_table(rows, _) returned table_text
    and result == table_text + kept_lines(outcomes, view)
    and rows.size == outcomes.size + 1
    and every at, outcome in outcomes { rows[at + 1] == row(outcome, view) }

  var rows: List<List<Text>> = [[view.heading, "RESULT", "COPY", "WAS"]]
  for outcome in outcomes { rows.push(row(outcome, view)) }
  unicode.format_table(rows, []) + kept_lines(outcomes, view)
}

fn kept_lines(outcomes: [Outcome], view: View) -> Text {
  var lines = ""
  for outcome in outcomes {
    label = outcome.subject.label(view)
    for kept in outcome.kept {
      place = printf.replace_control_chars(kept.path.display())
      lines.add("{label}: kept {kept.size} bytes from before it was cut, in {place}\n")
    }
  }

  lines
}

fn row(outcome: Outcome, view: View) -> List<Text> {
  // A row says "complete" just when its verdict does, and then gives that verdict's path.
  claim result.size == 4 and (result[1] == "complete") == (outcome.verdict is :complete(_))
  claim if outcome.verdict is :complete(path) { result[2] == path.display() }

  (word, place): (Text, Text) = match outcome.verdict {
    :complete(path) => ("complete", path.display())
    :unfinished(path) => ("unfinished", path.display())
    :not_rescued(_) => ("not rescued", "-")
  }

  was = match outcome.subject {
    :file(file) => display.path(file.path)
    :descriptor(_) => "-"
    :obscured(each) => display.path(each.path)
  }

  [outcome.subject.held_by(view), word, place, was]
}

pub fn exit_code(outcomes: [Outcome]) -> u8 {
  claim (result == 0) == every outcome in outcomes { outcome.verdict is :complete(_) }

  if outcomes.all(outcome => outcome.verdict is :complete(_)) { 0 } else { 1 }
}
