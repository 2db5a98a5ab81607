// Chooses the names of copies.

must only panic explicitly

// Linux's limit on one name, in bytes.
const max_name_bytes = 255

const unfinished_suffix = ".partial"

// A longer ending than this is just a part of the name that happens to follow a dot.
const max_extension_bytes = 16

// The names that one copy may take: take.wav, then take-2.wav, and so on. Each leaves room for the
// suffix that marks a copy as unfinished.
pub type Names { stem: List<u8>, extension: List<u8> } where extension.size <= max_extension_bytes

// `path` is where the file was before it was deleted.
pub fn Names.of(path: [u8]) -> Names {
  name = if path.find_last('/') is some(slash) { path[slash + 1..] } else { path }
  if name.is_empty() or name == ".".bytes or name == "..".bytes { return Names.plain() }
  if name.find_last('.') is some(dot) and dot > 0 and name.size - dot <= max_extension_bytes {
    return Names { stem: copy name[..dot], extension: copy name[dot..] }
  }

  Names { stem: copy name, extension: [] }
}

// For a file whose own name is unknown, or can't be used on the rescue folder's disk.
pub fn Names.plain() -> Names { Names { stem: copy "rescued".bytes, extension: [] } }

pub fn Names.finished(self, attempt: Int) -> List<u8> {
  ending = concat([if attempt == 1 { "" } else { "-{attempt}" }, @extension])
  room = max_name_bytes - unfinished_suffix.size - ending.size
  stem = if @stem.size <= room { @stem[..] } else { @stem[..room].trim_partial_char() }
  concat([stem, ending])
}

pub fn Names.unfinished(self, attempt: Int) -> List<u8> {
  claim result.ends_with(".partial")

  concat([@finished(attempt), unfinished_suffix])
}
