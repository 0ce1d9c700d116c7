// Sorts the terminal's input into keys and answers, either of which may come in pieces.
//
// The event loop soon gives up on the rest of an escape sequence, and then takes it for letters and
// digits. So the start of one is held back here until its end has come.

// What a terminal says when it's asked for its status, and all's well.
pub const answer = "\x1b[0n"

const escape: u8 = 0x1b

// The start of an escape sequence, and when its last byte came.
data Start { bytes: List<u8>, heard: MonotonicTime }

pub type Sorter {
  held: Start? = none,
  interrupted: Start? = none,  // it goes on if what's held turns out to be an answer
}

pub data Sorted { keys: List<u8> = [], answers: Size = 0 }

pub fn Sorter.new() -> Sorter { Sorter {} }

pub fn Sorter.sort(edit self, input: [u8], now: MonotonicTime) -> Sorted {
  var sorted = Sorted {}
  for byte in input {
    if byte == escape {
      @interrupted = replace(edit @held, Start { bytes: [escape], heard: now })
      continue
    }

    start = @held.take() else {
      sorted.keys.push(byte)
      continue
    }

    sequence = concat([start.bytes, [byte]])
    if sequence == answer.bytes {
      sorted.answers += 1
      @held = @interrupted.take()
    } else if goes_on(start, byte) {
      @held = Start { bytes: sequence, heard: now }
    } else if start.bytes.size > 1 and byte is 'A'..='D' {
      // It's an arrow. The event loop only expects Shift or Ctrl with one after ESC [.
      sorted.keys.extend(concat(["\x1b[", sequence[2..]]))
    } else if byte == '~' or now - start.heard <= patience(start) {
      sorted.keys.extend(sequence)  // A paste ends with ~, and has to, however late.
    } else {
      sorted.keys.push(byte)
    }
  }

  sorted
}

fn goes_on(start: Start, byte: u8) -> Bool {
  if start.bytes.size == 1 { byte is '[' | 'O' } else { byte is '0'..='9' | ';' }
}

// How soon any other byte has to follow, or else be a key of its own. These are the event loop's
// limits. Up to two bytes may be a whole key: Esc, or Alt with [ or O.
fn patience(start: Start) -> Duration {
  if start.bytes.size <= 2 { 50ms } else { 1s }
}
