// What became of each file.

import unicode
import ./deleted { DeletedFile }
import ./display

pub type Verdict = complete(Path) | unfinished(Path) | not_rescued(reason: Text)

// A descriptor stands alone if there's no file to speak of.
pub type Subject = file(DeletedFile) | descriptor(Int)

pub type Outcome { pub subject: Subject, pub verdict: Verdict }

pub fn Outcome.missed(take subject: Subject, reason: Str) -> Outcome {
  Outcome { subject, verdict: :not_rescued(reason) }
}

pub fn Outcome.numbers(self) -> List<Int> {
  match @subject {
    :file(file) => file.numbers
    :descriptor(number) => [number]
  }
}

pub fn text(outcomes: [Outcome]) -> Text {
  var rows: List<List<Text>> = [["FD", "RESULT", "COPY", "WAS"]]
  for outcome in outcomes {
    (word, place): (Text, Text) = match outcome.verdict {
      :complete(path) => ("complete", path.display())
      :unfinished(path) => ("unfinished", path.display())
      :not_rescued(_) => ("not rescued", "-")
    }

    was = if outcome.subject is :file(file) { display.path(file.path) } else { "-" }
    rows.push([display.numbers(outcome.numbers()), word, place, was])
  }

  unicode.format_table(rows, [])
}

pub fn exit_code(outcomes: [Outcome]) -> u8 {
  if outcomes.all(outcome => outcome.verdict is :complete(_)) { 0 } else { 1 }
}
