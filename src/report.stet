// What became of each file.

import unicode
import ./display

pub type Verdict = complete(Path) | unfinished(Path) | not_rescued(reason: Text)

// `was` is the path that the file had, or none if there's no file to speak of.
pub type Outcome { pub numbers: List<Int>, pub was: List<u8>?, pub verdict: Verdict }

pub fn text(outcomes: [Outcome]) -> Text {
  var rows: List<List<Text>> = [["FD", "RESULT", "COPY", "WAS"]]
  for outcome in outcomes {
    (word, place): (Text, Text) = match outcome.verdict {
      :complete(path) => ("complete", path.display())
      :unfinished(path) => ("unfinished", path.display())
      :not_rescued(_) => ("not rescued", "-")
    }

    was = if outcome.was is some(path) { display.path(path) } else { "-" }
    rows.push([display.numbers(outcome.numbers), word, place, was])
  }

  unicode.format_table(rows, [])
}

pub fn exit_code(outcomes: [Outcome]) -> u8 {
  if outcomes.all(outcome => outcome.verdict is :complete(_)) { 0 } else { 1 }
}
