// Words what the user sees.

must only panic explicitly

import printf
import system
import unicode
import ./deleted { DeletedFile }

pub fn numbers(descriptors: [Int]) -> Text { descriptors.map(number => "{number}").join(",") }

const max_holders_shown = 3

// What a table's first column says of a file.
pub fn held_by(file: DeletedFile) -> Text {
  if file.holders.is_empty() { return numbers(file.numbers) }
  shown = file.holders.first_items(max_holders_shown).map(each => "{each.pid}:{each.number}")
  others = file.holders.size - shown.size
  shown.join(",") + if others > 0 { ",+{others}" } else { "" }
}

pub fn path(bytes: [u8]) -> Text {
  if bytes.is_empty() { "(unknown name)" } else { system.decode_file_name(bytes) }
}

pub fn size(bytes: Int) -> Text { printf.format_size(bytes, :binary) }

pub fn listing(files: [DeletedFile], first_column: Str = "FD") -> Text {
  var rows: List<List<Text>> = [[first_column, "SIZE", "ON DISK", "WAS"]]
  for file in files {
    rows.push([held_by(file), size(file.status.size), size(file.status.stored), path(file.path)])
  }

  unicode.format_table(rows, [:left, :right, :right])
}
