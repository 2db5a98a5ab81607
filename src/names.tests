fn named(path: Str, attempt: Int) -> Text { Names.of(path).finished(attempt).utf8_lossy() }

test named {
  "/home/ann/take.wav", 1 => "take.wav"
  "/home/ann/take.wav", 2 => "take-2.wav"
  "/home/a.b/log", 10     => "log-10"
  "/home/ann/.history", 2 => ".history-2"
  "/tmp/#1234", 1         => "#1234"
  "", 1                   => "rescued"
  "/..", 2                => "rescued-2"
}

test "a long name is cut between characters, and keeps its extension" {
  expect named("/{"é".repeat(125)}.wav", 1) == "{"é".repeat(121)}.wav"
  expect named("/{"é".repeat(125)}.wav", 12) == "{"é".repeat(120)}-12.wav"
}

test "every name is one legal name, and each attempt has its own" (
  start: List<u8>,
  padding: u8,
  end: List<u8>,
  attempt: u16,
) {
  names = Names.of(concat([start, "x".repeat(Int(padding)), end]))
  name = names.unfinished(Int(attempt) + 1)
  expect name.size <= 255 and not name.has('/') and name.ends_with(".partial")
  expect names.finished(Int(attempt) + 1) != names.finished(Int(attempt) + 2)

  kept = names.kept(Int(attempt) + 1)
  expect kept.size <= 255 and not kept.has('/') and kept != names.kept(Int(attempt) + 2)
}
