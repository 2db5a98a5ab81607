// What became of each file.

must only panic explicitly

import printf
import unicode
import ./deleted { DeletedFile }
import ./display
import ./drafts { Kept }

pub type Verdict = complete(Path) | unfinished(Path) | not_rescued(reason: Text)

// A descriptor stands alone if there's no file to speak of.
pub type Subject = file(DeletedFile) | descriptor(Int)

pub type Outcome { pub subject: Subject, pub verdict: Verdict, pub kept: List<Kept> = [] }

pub fn Outcome.missed(take subject: Subject, reason: Str) -> Outcome {
  Outcome { subject, verdict: :not_rescued(reason) }
}

pub fn Outcome.numbers(self) -> List<Int> {
  match @subject {
    :file(file) => file.numbers
    :descriptor(number) => [number]
  }
}

pub fn text(outcomes: [Outcome]) -> Text {
  // Below the heading, the table has each outcome's row and nothing else.
  claim last unicode.format_table(rows, _) returned table_text
    and result == table_text + kept_lines(outcomes)
    and rows.size == outcomes.size + 1
    and every at, outcome in outcomes { rows[at + 1] == row(outcome) }

  var rows: List<List<Text>> = [["FD", "RESULT", "COPY", "WAS"]]
  for outcome in outcomes { rows.push(row(outcome)) }
  unicode.format_table(rows, []) + kept_lines(outcomes)
}

fn kept_lines(outcomes: [Outcome]) -> Text {
  var lines = ""
  for outcome in outcomes {
    numbers = display.numbers(outcome.numbers())
    for kept in outcome.kept {
      place = printf.replace_control_chars(kept.path.display())
      lines.add("fd {numbers}: kept {kept.size} bytes from before it was cut, in {place}\n")
    }
  }

  lines
}

fn row(outcome: Outcome) -> List<Text> {
  // A row says "complete" just when its verdict does, and then gives that verdict's path.
  claim result.size == 4 and (result[1] == "complete") == (outcome.verdict is :complete(_))
  claim if outcome.verdict is :complete(path) { result[2] == path.display() }

  (word, place): (Text, Text) = match outcome.verdict {
    :complete(path) => ("complete", path.display())
    :unfinished(path) => ("unfinished", path.display())
    :not_rescued(_) => ("not rescued", "-")
  }

  was = if outcome.subject is :file(file) { display.path(file.path) } else { "-" }
  [display.numbers(outcome.numbers()), word, place, was]
}

pub fn exit_code(outcomes: [Outcome]) -> u8 {
  claim (result == 0) == every outcome in outcomes { outcome.verdict is :complete(_) }

  if outcomes.all(outcome => outcome.verdict is :complete(_)) { 0 } else { 1 }
}
