// Spells the names of copies. numbering.stet chooses among them.

must only panic explicitly

// Linux's limit on one name, in bytes.
const max_name_bytes = 255

const unfinished_suffix = ".partial"
const kept_suffix = ".before-cut.partial"

// A longer ending than this is just a part of the name that happens to follow a dot.
const max_extension_bytes = 16

// The names that one copy may take: take.wav, then take-2.wav, and so on. Each leaves room for the
// suffix that marks a copy as unfinished.
pub type Names { stem: List<u8>, extension: List<u8> } where extension.size <= max_extension_bytes

// `path` is where the file was before it was deleted.
pub fn Names.of(path: [u8]) -> Names {
  name = if path.find_last('/') is some(slash) { path[slash + 1..] } else { path }
  if name.is_empty() or name == ".".bytes or name == "..".bytes { return Names.plain() }
  if name.find_last('.') is some(dot) and dot > 0 and name.size - dot <= max_extension_bytes {
    return Names { stem: copy name[..dot], extension: copy name[dot..] }
  }

  Names { stem: copy name, extension: [] }
}

// For a file whose own name is unknown, or can't be used on the rescue folder's disk.
pub fn Names.plain() -> Names { Names { stem: copy "rescued".bytes, extension: [] } }

// A folder has no extension, and needs no room for a suffix.
pub fn numbered_folder(name: [u8], number: Int) -> List<u8> {
  Names { stem: name, extension: [] }.numbered(number, 0)
}

pub fn Names.finished(self, attempt: Int) -> List<u8> { @numbered(attempt, unfinished_suffix.size) }

fn Names.numbered(self, attempt: Int, suffix_bytes: Size) -> List<u8> {
  require suffix_bytes <= kept_suffix.size

  ending = concat([if attempt == 1 { "" } else { "-{attempt}" }, @extension])
  room = max_name_bytes - suffix_bytes - ending.size
  stem = if @stem.size <= room { @stem[..] } else { @stem[..room].trim_partial_char() }
  concat([stem, ending])
}

pub fn Names.unfinished(self, attempt: Int) -> List<u8> {
  claim result.ends_with(".partial")

  concat([@finished(attempt), unfinished_suffix])
}

// For a copy that's kept from before its original was cut.
pub fn Names.kept(self, attempt: Int) -> List<u8> {
  claim result.ends_with(".before-cut.partial")

  concat([@numbered(attempt, kept_suffix.size), kept_suffix])
}
