// What became of each file.

must only panic explicitly

import printf
import unicode
import ./deleted { DeletedFile }
import ./display
import ./drafts { Kept }
import ./search { Obscured }

pub type Verdict = complete(Path) | unfinished(Path) | not_rescued(reason: Text)

// A descriptor stands alone if there's no file to speak of.
pub type Subject = file(DeletedFile) | descriptor(Int) | obscured(Obscured)

pub type Outcome { pub subject: Subject, pub verdict: Verdict, pub kept: List<Kept> = [] }

pub fn Outcome.missed(take subject: Subject, reason: Str) -> Outcome {
  Outcome { subject, verdict: :not_rescued(reason) }
}

pub fn Outcome.numbers(self) -> List<Int> {
  match @subject {
    :file(file) => file.numbers
    :descriptor(number) => [number]
    :obscured(each) => [each.number]
  }
}

// The old path, the first holder and its descriptor, if it was found by its path.
fn Subject.origin(self) -> (List<u8>, Int, Int)? {
  match self {
    :file(file) => file.holders.first().map(first => (copy file.path, Int(first.pid), first.number))
    :descriptor(_) => none
    :obscured(each) => (each.path, each.pid, each.number)
  }
}

// What the rows are sorted by.
pub fn Outcome.rank(self) -> (List<u8>, List<Int>) {
  (path, pid, number) = @subject.origin() else return ([], @numbers())
  (path, [pid, number])
}

// How a line about it begins.
pub fn Subject.label(self) -> Text {
  (_, pid, number) = @origin() else return "fd {@held_by()}"
  "pid {pid} fd {number}"
}

fn Subject.held_by(self) -> Text {
  match self {
    :file(file) => display.held_by(file)
    :descriptor(number) => "{number}"
    :obscured(each) => "{each.pid}:{each.number}"
  }
}

pub fn text(outcomes: [Outcome], first_column: Str = "FD") -> Text {
  // Below the heading, the table has each outcome's row and nothing else.
  claim last unicode.format_table(rows, _) returned table_text
    and result == table_text + kept_lines(outcomes)
    and rows.size == outcomes.size + 1
    and every at, outcome in outcomes { rows[at + 1] == row(outcome) }

  var rows: List<List<Text>> = [[first_column, "RESULT", "COPY", "WAS"]]
  for outcome in outcomes { rows.push(row(outcome)) }
  unicode.format_table(rows, []) + kept_lines(outcomes)
}

fn kept_lines(outcomes: [Outcome]) -> Text {
  var lines = ""
  for outcome in outcomes {
    label = outcome.subject.label()
    for kept in outcome.kept {
      place = printf.replace_control_chars(kept.path.display())
      lines.add("{label}: kept {kept.size} bytes from before it was cut, in {place}\n")
    }
  }

  lines
}

fn row(outcome: Outcome) -> List<Text> {
  // A row says "complete" just when its verdict does, and then gives that verdict's path.
  claim result.size == 4 and (result[1] == "complete") == (outcome.verdict is :complete(_))
  claim if outcome.verdict is :complete(path) { result[2] == path.display() }

  (word, place): (Text, Text) = match outcome.verdict {
    :complete(path) => ("complete", path.display())
    :unfinished(path) => ("unfinished", path.display())
    :not_rescued(_) => ("not rescued", "-")
  }

  was = match outcome.subject {
    :file(file) => display.path(file.path)
    :descriptor(_) => "-"
    :obscured(each) => display.path(each.path)
  }

  [outcome.subject.held_by(), word, place, was]
}

pub fn exit_code(outcomes: [Outcome]) -> u8 {
  claim (result == 0) == every outcome in outcomes { outcome.verdict is :complete(_) }

  if outcomes.all(outcome => outcome.verdict is :complete(_)) { 0 } else { 1 }
}
