// Words what the user sees.

must only panic explicitly

import printf
import system
import unicode
import ./deleted { DeletedFile }

pub fn numbers(descriptors: [Int]) -> Text { descriptors.map(number => "{number}").join(",") }

pub fn path(bytes: [u8]) -> Text {
  if bytes.is_empty() { "(unknown name)" } else { system.decode_file_name(bytes) }
}

pub fn size(bytes: Int) -> Text { printf.format_size(bytes, :binary) }

pub fn listing(files: [DeletedFile]) -> Text {
  var rows: List<List<Text>> = [["FD", "SIZE", "ON DISK", "WAS"]]
  for file in files {
    rows.push([
      numbers(file.numbers),
      size(file.status.size),
      size(file.status.stored),
      path(file.path),
    ])
  }

  unicode.format_table(rows, [:left, :right, :right])
}
