// A terminal that has answered once, and has since been sent three ticks, a second apart.
fn three_behind(start: MonotonicTime) -> Receipts {
  var receipts = Receipts.new()
  _ = receipts.ask(start)
  receipts.note_input(answers: 1)
  for i in 0..3 {
    receipts.note_tick()
    expect receipts.ask(start + 1s * i) == "\x1b[5n"
    receipts.note_written()
  }

  receipts
}

test "each answer confirms one frame, among any keys and however the input is split" {
  start = Clock.monotonic()
  keys = each("", "a", "n", "\x1b", "\x1b[", "\x1b[D")
  typed = keys + "\x1b[0n" + keys
  split = each(0..=typed.size)
  with Link = three_behind(start), Input = Sorter.new() {
    for expected in [3s, 2s, 1s] {
      expect Link.lag(start + 3s) == expected
      _ = hear(typed[..split])
      _ = hear(typed[split..])
    }

    expect Link.lag(start + 3s) is none
  }
}

test "a terminal that never answers is asked after each frame, and isn't waited for" {
  start = Clock.monotonic()
  var receipts = Receipts.new()
  receipts.note_tick()
  receipts.note_warning()
  expect receipts.ask(start) == question and receipts.ask(start + 1s) == question
  expect receipts.lag(start + 1m) is none and not receipts.is_warning_unconfirmed()
}

test "a warning that wasn't confirmed before a resize or Ctrl-Z is confirmed by a roll call" {
  start = Clock.monotonic()
  var receipts = three_behind(start)
  receipts.note_warning()
  _ = receipts.ask(start + 3s)
  if each(true, false) { receipts.note_redraw() } else { receipts.ask_again() }
  _ = receipts.ask(start + 4s)
  receipts.note_written()
  expect receipts.call_roll() == question.repeat(12) and receipts.call_roll() == ""

  // These may be the late answers for the three ticks.
  receipts.note_input(answers: 3)
  expect receipts.is_warning_unconfirmed()
  receipts.note_input(answers: 3)
  expect not receipts.is_warning_unconfirmed() and receipts.lag(start + 5s) is none
}

test "pressing Enter at a frozen screen repeats the same roll call, and confirms nothing" {
  start = Clock.monotonic()
  var receipts = three_behind(start)
  for _ in 0..100 {
    receipts.ask_again()
    expect receipts.call_roll() == question.repeat(8) and receipts.call_roll() == ""
    expect receipts.lag(start + 3s) == 3s
  }
}
