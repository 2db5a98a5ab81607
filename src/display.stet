// Words what the user sees.

must only panic explicitly

import printf
import system
import unicode
import ./deleted { DeletedFile }

pub fn numbers(descriptors: [Int]) -> Text { descriptors.map(number => "{number}").join(",") }

// `list` and `save` look at one process, so a file goes by its descriptors there. `find` and
// `recover` look at them all, so it goes by its holders.
pub table View  | heading: Str {
  one_process   | "FD"
  all_processes | "HOLDERS"
}

const max_holders_shown = 3

// What a table's first column says of a file.
pub fn View.held_by(self, file: DeletedFile) -> Text {
  if self is :one_process { return numbers(file.numbers()) }
  shown = file.holders.first_items(max_holders_shown).map(each => "{each.pid}:{each.numbers[0]}")
  others = file.holders.size - shown.size
  shown.join(",") + if others > 0 { ",+{others}" } else { "" }
}

pub fn path(bytes: [u8]) -> Text {
  if bytes.is_empty() { "(unknown name)" } else { system.decode_file_name(bytes) }
}

pub fn size(bytes: Int) -> Text { printf.format_size(bytes, :binary) }

pub fn listing(files: [DeletedFile], view: View) -> Text {
  var rows: List<List<Text>> = [[view.heading, "SIZE", "ON DISK", "WAS"]]
  for file in files {
    rows.push([
      view.held_by(file),
      size(file.status.size),
      size(file.status.stored),
      path(file.path),
    ])
  }

  unicode.format_table(rows, [:left, :right, :right])
}
