// Sorts the pieces with this long between them, and returns the keys that come of them all.
fn keys_from(pieces: [Str], gap: Duration) -> Text {
  start = Clock.monotonic()
  var sorter = Sorter.new(), keys = List<u8>()
  for i, piece in pieces { keys.extend(sorter.sort(piece, start + gap * i).keys) }
  keys.utf8_lossy()
}

test "a letter that comes at once after Esc is part of its key, and a late one is a key of its own" {
  start = each("\x1b", "\x1b[", "\x1bO")
  letter = each("s", "S", "H", "Q", "d")
  expect keys_from([start, letter], 50ms) == start + letter
  expect keys_from([start, letter], 51ms) == letter
}

test "a capital is a letter unless it directly follows the start of an arrow" {
  expect keys_from(["\x1b", answer, "D"], 30ms) == "D"
  expect keys_from(["\x1b[", "s", "D"], 1s) == "sD"
  expect keys_from(["\x1b[", "\x1b", "D"], 1s) == "D"
  expect keys_from(["\x1b[", "D", "D"], 1s) == "\x1b[DD"
  expect keys_from(["\x1b[", "\x1b[C", answer, "D"], 1s) == "\x1b[CD"
}

test "a paste comes through whole, wherever it's cut" {
  paste = "\x1b[200~as\x1b[201~"
  cut = each(0..=paste.size)
  expect keys_from([paste[..cut], answer, paste[cut..]], each(0s, 2s)) == paste
}
