// Each key makes its own move, however it's split up or mixed with the terminal's answers.
import server/scenarios
import ../main
import ./connection { Remote, answer, step }

// What each arrow leaves, from the middle stop with one bag in the cart and one beside it.
table Arrow | letter: Str | stop: Int | bags: Int {
  up        | "A"         | 5         | 2
  down      | "B"         | 5         | 0
  right     | "C"         | 6         | 1
  left      | "D"         | 4         | 1
}

// The ways in which terminals begin an arrow. With Shift or Ctrl, it does nothing.
table Spelling  | start: Str | is_plain: Bool {
  usual         | "\x1b["    | true
  application   | "\x1bO"    | true
  shifted       | "\x1b[1;2" | false
  with_ctrl     | "\x1b[1;5" | false
  old_with_ctrl | "\x1bO5"   | false
}

table Gap      | time: Duration {
  at_once      | 0s
  short        | 30ms
  near_timeout | 50ms
  long         | 200ms
  very_long    | 1200ms
}

// Types the pieces with this long between them. The terminal goes on answering meanwhile.
fn Remote.type_slowly(edit self, pieces: [Str], gap: Duration) {
  for i, piece in pieces {
    if i > 0 { @watch(gap) }
    @program.type_text(piece)
  }

  @watch(100ms)
}

// Which of the eleven stops the cart is at, from 0. Its wheels are the only small o over the road.
fn Remote.cart_stop(self) -> Int {
  wheels = @screen.lines()[2..8].filter_map(row => row.char_list().find('o'))
  (wheels[0] - 7) / 6
}

test "the 0 in a terminal's answer isn't taken for a key" with scenarios {
  scenarios.run(main.main, autostart: false, () => {
    var player = Remote.new()
    player.program.type_text("1\rp")
    player.watch(100ms)
    player.answers_to_lose = 1
    player.program.type_text("\x0c")
    player.watch(100ms)

    // The answer comes in two pieces, perhaps just after Esc was pressed.
    cut = each(1..4)
    player.program.type_text(each("", "\x1b") + answer[..cut])
    player.watch(each(0s, 20ms, 200ms, 1500ms))
    player.program.type_text(answer[cut..])
    player.watch(1s)
    expect player.screen.contains("Day 1") and player.screen.contains("PAUSED")
    player.program.type_text("0")
    player.watch(100ms)
    expect player.screen.contains("HOLD THE ARCH UP")
  })
}

test "an arrow that comes in two pieces makes its own move" with scenarios {
  scenarios.run(main.main, autostart: false, () => {
    (letter, stop, bags) = each(("D", 4, 1), ("A", 5, 2))
    (start, rest) = each(("\x1b", "["), ("\x1b[", ""), ("\x1bO", ""))
    var player = Remote.new()
    player.program.type_text("1\rs")
    player.type_slowly([start, rest + letter], each(200ms, 2s))
    expect player.cart_stop() == stop and player.screen.contains("Cart: {bags}/3")
  })
}

test "an arrow makes its own move and no other, however its bytes are spread out" (
  arrow: Arrow,
  spelling: Spelling,
  gaps: [Gap; 6],
  follows_escape: Bool,
) with scenarios {
  set_time_limit(120s)
  scenarios.run(main.main, autostart: false, () => {
    var player = Remote.new()
    player.program.type_text(if follows_escape { "1\rs\x1b" } else { "1\rs" })
    for i, byte in (spelling.start + arrow.letter).bytes {
      player.watch(gaps[i].time)
      player.program.type_bytes([byte])
    }

    player.watch(1200ms)
    (stop, bags) = if spelling.is_plain { (arrow.stop, arrow.bags) } else { (5, 1) }
    expect player.cart_stop() == stop and player.screen.contains("Cart: {bags}/3")
  })
}

test "a capital is still a letter, even after a lone Esc" with scenarios {
  scenarios.run(main.main, autostart: false, () => {
    var player = Remote.new()
    player.type_slowly(["1\r", "D"], 100ms)
    expect player.cart_stop() == 6
    player.type_slowly(["\x1b", "D"], 1s)
    expect player.cart_stop() == 7
    player.type_slowly(["\x1b[D"], 0s)
    expect player.cart_stop() == 6
  })
}

test "Ctrl and an arrow, in pieces, doesn't choose a game by its digits" with scenarios {
  scenarios.run(main.main, autostart: false, () => {
    var player = Remote.new()
    player.type_slowly(["\x1b", "3"], 1s)
    expect player.screen.contains("> 3  Market day 3")
    player.type_slowly(["\x1b[", "1", ";", "5", "D"], 200ms)
    expect player.screen.contains("> 3  Market day 3")
  })
}

test "what's pasted isn't taken for keys, and keys work again after it" with scenarios {
  scenarios.run(main.main, autostart: false, () => {
    var player = Remote.new()
    player.type_slowly(["1\r", "\x1b[200~aaszpq\x1b[201~"], 100ms)
    expect player.program.wait_for_exit(step) is none and player.screen.contains("p pause")
    expect player.screen.count("READY") == 2
    expect player.cart_stop() == 5 and player.screen.contains("Cart: 2/3")
    player.type_slowly(["a"], 0s)
    expect player.cart_stop() == 4
  })
}
