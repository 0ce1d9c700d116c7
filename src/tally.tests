// The example at the top of tally.stet.
fn seven_of_ten() -> Tally {
  var tally = Tally.new()
  for _ in 0..10 { tally.ask(1) }
  for _ in 0..7 { tally.note_answer() }
  tally.suspect_loss()
  tally
}

test "a roll call ends at the first answer that can't be a late one" {
  var tally = seven_of_ten()
  expect tally.call_roll() == 8
  for _ in 0..4 {
    expect tally.is_calling_roll()
    tally.note_answer()
  }

  expect not tally.is_calling_roll() and tally.confirmed == 18 and not tally.is_settled()
  expect tally.call_roll() == 0
}

test "a roll call that's under way is repeated only if that's insisted on, and doesn't grow" {
  var tally = seven_of_ten()
  _ = tally.call_roll()
  tally.suspect_loss()
  expect tally.call_roll() == 0
  tally.insist()
  tally.suspect_loss()
  expect tally.call_roll() == 8 and tally.call_roll() == 0
}
