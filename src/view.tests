import system { FakeDisk }
import tasks
import extra/tui { Frame, Style }
import ./app { Phase }
import ./ballast { Move }
import ./bests { Found }
import ./helpers { bests_path, env_with_home, overload }
import ./market { Day }
import ./screen_check
import ./traffic { Side }

const left = "\x1b[D"
const right = "\x1b[C"
const up = "\x1b[A"
const down = "\x1b[B"
const alarm = "THE LINE IS OUTSIDE"

with Link = link.Receipts.new(),
  link.RollCaller = link.Bell.new(),
  Env = env_with_home(),
  Fs, Disk, FileInfo, FileControl = FakeDisk.new()

// The view, running with no terminal.
type Rig { app: App, session: ui.Session }

fn Rig.new(size: (Int, Int) = (80, 24), seed: Int = 1) -> Rig {
  var rig = Rig { app: App.new(seed), session: ui.Session.new(size) }
  _ = rig.screen()
  rig
}

fn Rig.frame(edit self, look: Look) -> Frame {
  edit state = @app
  @session.render((edit provider) => with ui.View = edit provider { show(edit state, look) })
}

fn Rig.screen(edit self, look: Look = :glyphs) -> Text { @frame(look).text() }

fn Rig.press(edit self, keys: Str) -> Text {
  @session.send_keys(keys)
  @screen()
}

// The session's timers don't go by the clock, so both have to move.
fn Rig.advance(edit self, time: Duration) {
  _ = tasks.sleep(time)
  @session.advance(time)
}

fn Rig.wait(edit self, ticks: Int) -> Text {
  var shown = ""
  for _ in 0..ticks {
    @advance(50ms)
    shown = @screen()
  }

  shown
}

// The real event loop redraws as soon as the size changes.
fn Rig.resize(edit self, size: (Int, Int)) -> Text {
  @session.resize(size)
  @screen()
}

fn overloaded() -> Rig {
  var rig = Rig.new()
  expect rig.press("\r{overload}").contains(alarm)
  rig
}

test "nothing happens until the supports are knocked out" {
  var rig = Rig.new()
  expect rig.press("as").contains("Enter knocks out the supports")
  _ = rig.wait(10)
  expect rig.app.game.ballast == App.new(1).game.ballast and rig.app.game.traffic.wagons.is_empty()
}

test "arrows, WASD and HJKL all drive, drop and lift" {
  var rig = Rig.new()
  _ = rig.press("\r" + each(left + left + down + down + up + right, "aasswd", "hhjjkl", "aa  wd"))
  state = rig.app.game.ballast
  expect state.cart == 4 and state.carried == 1 and state.piles[3] == 1
}

test "a capital letter does what its small letter does, in any phase and any window" {
  letter = Char(u8(each(97..=122)))
  before = each("", "\rs", "\rp")
  size = each((80, 24), (60, 20))
  var small = Rig.new(), capital = Rig.new()
  _ = (small.press(before), capital.press(before), small.resize(size), capital.resize(size))
  expect capital.press("{letter}".upper_ascii()) == small.press("{letter}")
  expect capital.session.has_quit() == (letter == 'q')
}

test "other keys do nothing" {
  var rig = Rig.new()
  expect rig.press("p").contains("Enter knocks out the supports")
  started = rig.press("\r")
  expect rig.press(each("x", "\t", "\r", "\x01", "\x1bs")) == started
}

test "the supports fall away on the screen, and so does the arch" {
  var rig = Rig.new()
  expect rig.screen().contains("+")
  _ = rig.press("\r{overload}")
  expect not rig.wait(30).contains("+")

  // The crown is in the upper half of the screen, and the rubble ends up in the lower.
  expect rig.wait(31).lines()[..12].any(row => row.contains("░"))
  expect not rig.wait(60).lines()[..12].any(row => row.contains("░"))
}

test "the warning counts down on the screen for three seconds before the collapse" {
  var rig = overloaded()
  expect rig.screen().contains("Collapse in 3.0 s")
  for _ in 0..60 {
    shown = rig.wait(1)
    expect shown.contains(alarm) and shown.contains("X")
  }

  expect rig.screen().contains("Collapse in 0.0 s")
  expect rig.wait(1).contains("The arch has fallen")
}

test "the warning stands out, even without color, and its bar runs down" {
  var rig = overloaded()
  (ticks, blocks) = each((0, 20), (30, 10), (59, 1), (60, 0))
  _ = rig.wait(ticks)
  row = rig.frame(each(Look.all)).runs()[1]
  banner = row.first_where(run => run.text.contains(alarm)) else panic("there's no warning")
  expect banner.style == Style { color: :red, bold: true, reverse: true }
  expect banner.text.count("■") == blocks
}

test "the warning goes when the line comes back" {
  var rig = overloaded()
  _ = rig.wait(50)
  shown = rig.press("aa")
  expect not shown.contains(alarm) and not shown.contains("X")
}

test "a stalled computer doesn't use up the warning" {
  var rig = overloaded()
  rig.advance(1m)
  expect rig.screen().contains(alarm) and rig.app.game.ticks_outside == 1
  expect rig.wait(1).contains(alarm) and rig.app.game.ticks_outside == 2
}

test "a pause stops the clock and the cart" {
  var rig = overloaded()
  before = rig.app.game.ballast
  expect rig.press("paa").contains("PAUSED")
  expect rig.wait(70).contains(alarm) and rig.app.game.ballast == before
  _ = rig.press(each("p", "\r"))
  expect rig.wait(20).contains("Collapse in 2.0 s")
}

test "a tick that was overdue at a pause comes as soon as the game carries on" {
  var rig = overloaded()
  _ = tasks.sleep(60ms)  // The key gets in ahead of the timer.
  _ = rig.press("p")
  _ = rig.wait(10)
  expect rig.app.game.ticks == 0
  _ = rig.press("p")
  rig.advance(1ms)
  _ = rig.screen()
  expect rig.app.game.ticks == 1
}

test "a window that's too small pauses the game" {
  var rig = overloaded()
  _ = rig.resize(each((79, 24), (80, 23), (1, 1)))
  _ = rig.wait(70)
  expect rig.app.game.ticks_outside == 0
  rig.session.resize((80, 24))
  expect rig.wait(5).contains("PAUSED")
}

test "it pauses even if the window is large again before the next tick" {
  var rig = overloaded()
  _ = rig.resize((60, 20))
  expect rig.resize((80, 24)).contains("PAUSED")
}

test "keys don't start or play a game in a window that's too small" {
  var rig = Rig.new((60, 20))
  _ = rig.press("\r{overload}ss")
  expect rig.resize((80, 24)).contains("Enter knocks out the supports")
  expect rig.app.game.ballast == App.new(1).game.ballast
}

test "keys don't carry on with a game in a window that's too small" {
  var rig = overloaded()
  before = rig.app.game.ballast
  rig.session.resize((60, 20))
  _ = rig.press(each("", "\r", "p") + "ssaa")
  _ = rig.wait(70)
  expect rig.resize((80, 24)).contains("PAUSED")
  expect rig.app.game.ballast == before and rig.app.game.ticks_outside == 0
}

test "Enter doesn't clear away a collapse in a window that's too small" {
  var rig = overloaded()
  _ = rig.wait(61)
  _ = rig.resize((60, 20))
  _ = rig.press("\r")
  expect rig.resize((80, 24)).contains("The arch has fallen")
}

test "a window that's too small says so, and q still quits" {
  var rig = Rig.new((60, 20))
  expect rig.press("q").contains("80 by 24") and rig.session.has_quit()
}

test "the screen draws at any size" (columns: u8, rows: u8) {
  var rig = Rig.new((columns, rows))
  expect rig.screen(:pixels).contains("▀") == (columns >= 80 and rows >= 24)
}

test "the score is shown, and the best one outlasts a new arch" {
  var rig = Rig.new()
  _ = rig.press("\r")
  while rig.app.phase is :playing(_) { rig.app.tick() }
  score = rig.app.game.traffic.score
  expect score > 0 and rig.screen().contains("Carried across: {score} t")
  expect rig.press(" s").contains("You carried {score} tonnes")
  shown = rig.press("\r")
  expect shown.contains("Carried across: 0 t") and shown.contains("Best: {score} t")
}

// Starts a game with these keys, leaves it to fall, and returns its score.
fn Rig.play_out(edit self, keys: Str) -> Int {
  _ = @press("\r" + keys)
  while @app.phase is :playing(_) { @app.tick() }
  @app.game.traffic.score
}

test "a worse game leaves the best score alone" {
  var rig = Rig.new()
  best = rig.play_out("")
  _ = rig.press("\r")
  expect rig.play_out(overload) < best
  expect rig.screen().contains("Carried across: 0 t") and rig.screen().contains("Best: {best} t")
  expect rig.screen().contains("You carried 0 tonnes")
  expect rig.press("\r").contains("Best: {best} t")
}

test "each new arch gets different traffic" {
  var rig = Rig.new()
  _ = rig.play_out("")
  first = rig.app.game.traffic
  _ = rig.press("\r")
  _ = rig.play_out("")
  expect rig.app.game.traffic != first
}

// The smallest window for each zoom, and some with room to spare.
const windows: List<(Int, Int)> = [(80, 24), (159, 50), (160, 45), (171, 65), (240, 66), (320, 87)]

fn Rig.check_line(edit self, size: (Int, Int), look: Look) {
  @session.resize(size)
  screen_check.line_is_honest(@frame(look), look, @app.game.line)
}

test "the screen shows the line in the stone of a new arch" {
  var rig = Rig.new()
  rig.check_line(each(windows), each(Look.all))
}

// Painting time grows with the picture, and the clock has to wait for it.
test "in any larger window, the picture is as large as at 320 by 90, and in the middle" (
  more_columns: u8,
  more_rows: u8,
) {
  set_time_limit(120s)
  var rig = Rig.new()
  rig.check_line((320 + Int(more_columns), 90 + Int(more_rows) / 4), :glyphs)
}

test "the screen shows the line above and below the stone, whether or not it's flashing" {
  var rig = Rig.new()

  // Bring ten bags to the left haunch: the cart's two, the left bank's five and three from the
  // right.
  _ = rig.press("\raaass" + "aawwwddsss" + "aawwddss" + "ddddddddwwwaaaaaaaa")
  for _ in 0..each(0, 4) { rig.app.tick() }
  line = rig.app.game.line
  expect line.offset_mm(12) > 500 and line.offset_mm(40) < -500
  rig.check_line(each(windows), each(Look.all))
}

test "the screen shows the line honestly whatever is played" (
  seed: Int,
  steps: List<(Move, u8)>,
  window: u8,
  look: Look,
) {
  var rig = Rig.new(seed: seed)
  rig.app.proceed()
  for (move, ticks) in steps {
    rig.app.play(move)

    // Stop just short of the collapse, after which there's no line.
    for _ in 0..ticks {
      if rig.app.game.ticks_outside < 60 { rig.app.tick() }
    }
  }

  rig.check_line(windows[window % windows.size], look)
  expect rig.screen(look).contains(alarm) == rig.app.game.line.is_outside()
}

// Market days.

// Presses each group of keys when the wagons' clock gets to its time, and returns the last screen.
fn Rig.play(edit self, presses: [(Duration, Str)]) -> Text {
  for (time, keys) in presses {
    while @app.game.time() < time {
      expect @app.phase is :playing(_)
      @app.tick()
    }

    _ = @press(keys)
  }

  @screen()
}

fn Rig.weights_gone(self) -> List<Int> { @app.game.traffic.wagons.map(wagon => Int(wagon.tonnes)) }

// This wins day 3 at 34.5 s.
const day_3: List<(Duration, Str)> = [(0s, "3\rx"), (6s, "zx"), (12s, "zx")]

// What's written on one bank, from the top down, in a window of 80 by 24.
fn Rig.sign(edit self, side: Side, look: Look = :glyphs) -> Text {
  first = if side is :left { 0 } else { 71 }
  rows = @screen(look)
    .lines()[8..14]
    .map(row => row.pad_end(80).char_list()[first..first + 9].map(letter => "{letter}").join(""))
  rows
    .filter(row => row.bytes.any(byte => byte.is_letter()))
    .map(row => row.words().list().join(" "))
    .join(", ")
}

test "each bank shows its gate and its wagons, with the next one marked" {
  look = each(Look.all)
  var rig = Rig.new()
  _ = rig.press("5")
  expect rig.sign(:left, look) == "Gate z, READY, next 6 t, then 10 t, then 14 t, then 8 t"
  expect rig.sign(:right, look) == "Gate x, READY, next 4 t, then 9 t, then 6 t"
  expect rig.press("\rx").lines()[23].contains("z left gate  x right gate")
  expect rig.sign(:right, look) == "Gate x, shut 6 s, next 9 t, then 6 t"
  _ = rig.play([(5950ms, "z")])
  expect rig.sign(:left, look) == "Gate z, shut 6 s, next 10 t, then 14 t, then 8 t"
  expect rig.sign(:right, look) == "Gate x, shut 1 s, next 9 t, then 6 t"
  _ = rig.wait(1)
  expect rig.sign(:right, look) == "Gate x, READY, next 9 t, then 6 t"
}

test "nothing that a day shows hides the line or the warning, whatever is played" (
  day: Day,
  steps: List<(Move, Side?, u8)>,
  window: u8,
  look: Look,
) {
  var rig = Rig.new()
  _ = rig.press("{day}\r")
  for (move, gate, ticks) in steps {
    rig.app.play(move)
    if gate is some(side) { rig.app.open_gate(side) }
    for _ in 0..ticks {
      if rig.app.game.ticks_outside < 60 { rig.app.tick() }
    }
  }

  rig.check_line(windows[window % windows.size], look)
  shown = rig.screen(look)
  expect shown.contains(alarm) == (rig.app.game.line.is_outside() and rig.app.phase is :playing(_))
  expect ["Gate z", "Gate x", "Sundown: ", "Carried across: "].all(text => shown.contains(text))
}

test "a day ends at sundown, and a wagon that's still on the bridge scores nothing" {
  var rig = Rig.new()
  expect rig.press("1\rz").contains("Sundown: 60 s")
  _ = rig.wait(89)
  expect rig.app.game.traffic.kg_at(0) == 0
  expect rig.wait(1).contains("Sundown: 56 s") and rig.app.game.traffic.kg_at(0) == 4000
  expect rig.play([(22_450ms, "")]).contains("Carried across: 0 of 14 t")
  expect rig.wait(1).lines()[0].contains("Carried across: 4 of 14 t")
  expect rig.play([(40s, "x"), (59_950ms, "")]).contains("Sundown: 1 s")
  expect rig.wait(1).contains("The day ends at sundown. The arch stands. You carried 4 tonnes")
  shown = rig.wait(100)
  expect shown.contains("Sundown: 0 s") and shown.contains("Carried across: 4 of 14 t")
  expect shown.contains("«4t") and shown.contains("Enter sets up day 1")
  rig.check_line((80, 24), :glyphs)
  expect rig.press("\r").contains("Day 1  Sundown: 60 s") and rig.app.phase is :ready
  expect rig.screen().contains("1  Market day 1   Best: none")
    and rig.screen().contains("Best: 0 t")
}

test "a key for a shut gate does nothing, then or later, and a pause doesn't open it" {
  var rig = Rig.new()
  _ = rig.press("2\rzzzx")
  expect rig.weights_gone() == [6] and rig.sign(:left) == "Gate z, shut 6 s, next 3 t, then 7 t"
  expect rig.sign(:right) == "Gate x, READY, no wagons"
  _ = rig.wait(100)
  _ = rig.press("p")
  expect rig.wait(200).contains("Sundown: 55 s")
  _ = rig.press("pz")
  _ = rig.wait(30)
  expect rig.weights_gone() == [6]
  _ = rig.press("Z")
  expect rig.weights_gone() == [6, 3]
}

test "the arch falls on a market day, and Enter sets up the same day" {
  var rig = Rig.new()
  _ = rig.press("2\rz")
  expect not rig.wait(131).contains(alarm)
  for _ in 0..60 { expect rig.wait(1).contains(alarm) }
  expect rig.wait(1).contains("The arch has fallen. You carried 0 tonnes")
  expect rig.press("\r").contains("Day 2  Sundown: 60 s") and rig.app.phase is :ready
}

test "a day is won as the last wagon gets across, and Enter sets up the next" {
  var rig = Rig.new()
  expect rig.play(day_3 + [(34_450ms, "")]).contains("Carried across: 21 of 39 t")
  shown = rig.wait(1)
  expect shown.contains("You won the day in 34.5 s") and shown.contains("Enter sets up day 4")
  expect shown.contains("new best")
  expect shown.lines()[0]
    == " Day 3  Sundown: 16 s  Carried across: 39 of 39 t  Cart: 2/3 bags  Best: 34.5 s"
  expect rig.press("\r").contains("Day 4  Sundown: 60 s") and rig.app.phase is :ready
  expect rig.screen().contains("3  Market day 3   Best: 34.5 s")
  expect rig.press("0").contains("Best: 0 t")
}

// In ticks.
type Reaction = Int where 0 <= it <= 20

test "README.md's example wins day 3, even if each key comes up to a second late" (
  late: [Reaction; 5],
) {
  var rig = Rig.new(), presses: List<(Duration, Str)> = [(0s, "3\r")], time = 0s
  for i, key in ["x", "z", "x", "z", "x"] {
    time += 50ms * late[i] + if key == "z" { 6s } else { 0s }
    presses.push((time, key))
  }

  shown = rig.play(presses + [(time + 22_500ms, "")])
  expect shown.contains("Every wagon is across. You won the day in ")
}

test "a day isn't won until the line is inside" {
  var rig = Rig.new()
  shown = rig.play(day_3 + [(34s, overload), (34_500ms, "")])
  expect shown.contains("Carried across: 39 of 39 t") and shown.contains(alarm)
  match each(35_500ms, 35_550ms, none) {
    some(time) => {
      taken = if time == 35_500ms { "35.5 s" } else { "35.6 s" }
      expect rig.play([(time, "aa")]).contains("You won the day in {taken}")
    }
    none => {
      expect rig.play([(37s, "")]).contains(alarm)
      expect rig.wait(1).contains("The arch has fallen")
      expect rig.press("\r").contains("> 3  Market day 3   Best: none")
    }
  }
}

test "a game can be chosen in a pause, but not during play" {
  var rig = Rig.new()
  playing = rig.press("1\rzs")
  expect rig.press("3") == playing
  ready = rig.press("p3")
  expect ready.contains("Day 3  Sundown: 50 s") and ready.contains("Cart: 2/3 bags")
  expect rig.sign(:left) == "Gate z, READY, next 9 t, then 9 t"
  expect rig.sign(:right) == "Gate x, READY, next 3 t, then 9 t, then 9 t"
  expect ready.contains("Enter knocks out the supports") and rig.press("z") == ready
  expect rig.app.game.ballast == App.new(1).game.ballast and rig.weights_gone().is_empty()

  _ = rig.press("0\r")
  _ = rig.wait(1)
  expect rig.weights_gone().size == 1
  endless = rig.screen()
  expect rig.press("zx") == endless and rig.weights_gone().size == 1
}

test "a digit sets up its game before the start, in a pause and after an ending" {
  var rig = Rig.new()
  _ = rig.press(each("", "2"))
  match each(Phase.ready, Phase.paused, Phase.over) {
    :paused => _ = rig.press("\rzsp")
    :over => _ = rig.play_out(overload)
    else => {}
  }

  (key, day) = each(("0", none), ("1", 1), ("5", 5))
  _ = rig.press(key)
  expect rig.app.phase is :ready and rig.app.game.day == day and rig.app.ticks == 0
  expect rig.app.game.ballast == App.new(1).game.ballast and rig.weights_gone().is_empty()
  expect rig.press("6789/:") == rig.screen() and rig.app.game.day == day
}

test "no gate opens in a pause, after an ending or in a window that's too small" {
  var rig = Rig.new()
  _ = rig.press("1")
  match each(0..3) {
    0 => _ = rig.press("\rp")
    1 => _ = rig.play_out("")
    else => _ = (rig.press("\r"), rig.resize((60, 20)), rig.press("2"))
  }

  _ = rig.press("zx")
  expect rig.weights_gone().is_empty() and rig.app.game.day == 1
}

test "an endless game that's abandoned counts for nothing" {
  var rig = Rig.new()
  _ = rig.press("\r")
  while rig.app.game.traffic.score == 0 { rig.app.tick() }
  expect rig.press("p0").contains("Best: 0 t")
}

test "sundown ends a warning, and leaves the line as it was" {
  var rig = Rig.new()
  expect rig.play([(0s, "1\r"), (58s, overload), (59_950ms, "")]).contains(alarm)
  _ = rig.press("")
  for _ in 0..70 {
    shown = rig.wait(1)
    expect shown.contains("The arch stands") and not shown.contains(alarm)
  }

  rig.check_line((80, 24), each(Look.all))
}

// A way to win each day: the seconds at which each gate is opened, and a move every half second.
table Solution | left: List<Int> | right: List<Int> | moves: Str {
  day_1        | [0, 6]          | [0]              | ".........................................a..............."
  day_2        | [0, 6, 12]      | []               | "..........d.............aaaaaa...............w....d..d..d............"
  day_3        | [6, 12]         | [0, 6, 12]       | "....................................................................."
  day_4        | [0]             | [8, 19, 25, 31]  | "saaaa..s.a.........w....wwd.d.d.....a.a.............dd...d............................d...d.....d.........."
  day_5        | [4, 10, 16, 24] | [0, 6, 12]       | ".............................................d..........aaassaaawwwddd.................d....."
}

test "every day can be won, and leads to the next, or day 5 to itself" {
  solution = each(Solution.all)
  day = Int(solution) + 1
  var rig = Rig.new()
  _ = rig.press("{day}\r")
  for beat, move in solution.moves.char_list() {
    z = if solution.left.any(second => 2 * second == beat) { "z" } else { "" }
    x = if solution.right.any(second => 2 * second == beat) { "x" } else { "" }
    _ = rig.play([(500ms * beat, "{z}{x}{move}")])
  }

  expect rig.wait(10).contains("You won the day")
  expect rig.press("\r").contains("Day {min(day + 1, 5)}  Sundown") and rig.app.phase is :ready
}

test "before the start, the screen lists the games and says how a day is won, around the line" {
  (size, look) = (each(windows), each(Look.all))
  var rig = Rig.new(size)
  expect rig.screen(look).contains("> 0  Endless game   Best: 0 t")
  _ = rig.press(each("", "5"))
  rig.check_line(size, look)
  shown = rig.screen(look)
  for day in 1..=5 {
    expect shown.contains("{day}  Market day {day}   Best: none")
  }

  expect shown.contains("z lets the next wagon go") and shown.contains("all across by sundown")
  expect not rig.press("\r").contains("Market day")
}

// Wins day 3, having waited this long to begin, and returns the screen.
fn Rig.win_day_3(edit self, delay: Duration) -> Text {
  @play([
    (0s, "3\r"),
    (delay, "x"),
    (delay + 6s, "zx"),
    (delay + 12s, "zx"),
    (delay + 34_500ms, ""),
  ])
}

test "only a time that's shorter by a tenth is a new best" {
  var rig = Rig.new()
  expect rig.win_day_3(200ms).contains("in 34.7 s. That's a new best!")
  (delay, is_new, best) = each((100ms, true, "34.6"), (150ms, false, "34.7"), (1s, false, "34.7"))
  _ = rig.press("3")
  shown = rig.win_day_3(delay)
  expect shown.contains("new best") == is_new and shown.contains("Best: {best} s")
}

test "the endless best is saved as the arch falls, and a day that's lost saves nothing" {
  var rig = Rig.new()
  _ = rig.play([(0s, "1\rz"), (60s, "")])
  expect rig.app.game.traffic.score == 4 and not Fs.files.has(bests_path)
  _ = rig.press("0")
  score = rig.play_out("")
  _ = rig.screen()
  expect score > 0 and bests_file.load().bests.tonnes == score
}

test "a win is saved even if the keys that follow it come in the same read" {
  var rig = Rig.new()
  _ = rig.play(day_3 + [(34s, overload), (35_500ms, "aa" + each("q", "\r", "1\r"))])
  expect bests_file.load().bests.time(3) == 355
}

test "a best that couldn't be saved is kept, and is saved at a later ending" {
  var rig = Rig.new()
  Fs.free_bytes = 0
  expect rig.win_day_3(0s).contains("Your best wasn't saved")
  expect rig.press("0").contains("Your best wasn't saved") and rig.screen().contains("34.5 s")
  Fs.free_bytes = 1_000_000
  _ = rig.play_out(overload)
  expect not rig.screen().contains("wasn't saved") and bests_file.load().bests.time(3) == 345
}

test "both troubles with the file can be read at once, and hide no stone" {
  var rig = Rig.new()
  rig.app.note_load(Found { is_whole: false })
  Fs.denied = [bests_path]
  expect rig.win_day_3(0s).contains("Couldn't read the saved bests.  Your best wasn't saved.")
  rig.check_line(each(windows), each(Look.all))
}

// Hurrying. Here `wait` counts beats of 50 ms of real time.

const hurry = "HURRY x4"
const held = "Hurrying waits until the line is inside"

fn Rig.check_ordinary_speed(edit self) {
  before = @app.game.time()
  for _ in 0..20 {
    shown = @wait(1)
    expect not shown.contains(hurry) and not shown.contains(held)
  }

  expect @app.game.time() == before + 1s
}

test "the gates, the wagons and sundown run four times as fast" {
  var rig = Rig.new()
  expect rig.press("4\rzf").contains(hurry)
  _ = rig.wait(29)
  expect rig.sign(:left) == "Gate z, shut 1 s, no wagons"
  _ = rig.wait(1)
  expect rig.sign(:left) == "Gate z, READY, no wagons"
  expect rig.wait(82).contains("Carried across: 0 of 33 t")
  expect rig.wait(1).contains("Carried across: 3 of 33 t")
  expect rig.wait(186).contains(hurry)
  shown = rig.wait(1)
  expect shown.contains("The day ends at sundown") and shown.contains("Sundown: 0 s")
  expect not shown.contains(hurry)
  expect rig.press("\r\r").contains("Day 4  Sundown: 60 s")
  rig.check_ordinary_speed()
}

test "f turns hurrying off again" {
  var rig = Rig.new()
  _ = rig.press("2\rF")
  expect rig.wait(100).contains(hurry)
  shown = rig.press("f")
  expect shown.contains("Sundown: 40 s") and not shown.contains(hurry)
  expect rig.wait(100).contains("Sundown: 35 s")
}

test "a hurried win is timed by the wagons' clock, and is saved as a best" {
  var rig = Rig.new()
  _ = rig.play(day_3 + [(26_500ms, "f")])
  expect rig.wait(39).contains(hurry)
  shown = rig.wait(1)
  expect shown.contains("You won the day in 34.5 s. That's a new best!")
  expect not shown.contains(hurry) and bests_file.load().bests.time(3) == 345
}

test "each cart or bag key acts once, and leaves hurrying on" {
  var rig = Rig.new()
  _ = rig.press("1\rf")
  _ = rig.wait(20)
  expect rig.press("ssa").contains(hurry)
  expect rig.wait(20).contains(hurry) and rig.app.game.time() == 8s
  state = rig.app.game.ballast
  expect state.piles[5] == 2 and state.cart == 4 and state.carried == 0
}

test "f does nothing before the start or in a pause, and a pause ends hurrying" {
  var rig = Rig.new()
  ready = rig.press("2")
  expect rig.press("f") == ready
  _ = rig.press("\r")
  rig.check_ordinary_speed()

  expect rig.press("f").contains(hurry)
  paused = rig.press("p")
  expect not paused.contains(hurry) and rig.press("f") == paused
  _ = rig.press("p")
  rig.check_ordinary_speed()

  expect rig.press("f").contains(hurry)
  _ = (rig.resize((60, 20)), rig.press(each("", "f")))
  expect rig.resize((80, 24)).contains("PAUSED")
  _ = rig.press(each("p", "\r"))
  rig.check_ordinary_speed()
}

test "the endless game's first wagon reaches the bridge four times as soon" {
  (keys, beats) = each(("\rf", 33), ("\r", 132))
  var rig = Rig.new()
  _ = rig.press(keys)
  _ = rig.wait(beats)
  expect rig.app.game.traffic.wagons[0].progress() == -1
  _ = rig.wait(1)
  expect rig.app.game.traffic.wagons[0].progress() == 0
}

test "f does nothing after an ending, and a win by a move ends hurrying" {
  var rig = Rig.new()
  won = rig.play(day_3 + [(34s, "f{overload}"), (35_500ms, "aa")])
  expect won.contains("You won") and not won.contains(hurry) and not won.contains(held)
  expect rig.press(each("", "f")) == won
  _ = rig.press("\r\r")
  rig.check_ordinary_speed()
}

test "a warning holds hurrying up for its three seconds, and says so" {
  var rig = Rig.new()
  _ = rig.press(each("\rf{overload}", "\r{overload}f"))
  for _ in 0..60 {
    shown = rig.wait(1)
    expect shown.contains(alarm) and shown.contains(held) and not shown.contains(hurry)
  }

  fallen = rig.wait(1)
  expect fallen.contains("The arch has fallen") and not fallen.contains(held)
}

test "hurrying goes on after a warning, unless f turned it off meanwhile" {
  var rig = Rig.new()
  _ = rig.press("1\rf{overload}")
  _ = rig.wait(20)
  if each(true, false) {
    expect rig.press("aa").contains(hurry)
    expect rig.wait(20).contains(hurry) and rig.app.game.time() == 5s
  } else {
    expect not rig.press("f").contains(held)
    _ = rig.press("aa")
    rig.check_ordinary_speed()
  }
}

test "during play, the bottom line names f with the other keys" {
  (keys, expected) = each(
    ("\r", "← → drive    ↓ drop a bag    ↑ lift a bag    f hurry    p pause    q quit"),
    ("1\r", "z left gate  x right gate  ← → drive  ↓ drop  ↑ lift  f hurry  p pause  q quit"),
  )

  var rig = Rig.new()
  expect rig.press(keys + each("", "f")).lines()[23].trim() == expected
}

test "the sign for hurrying covers only the river" {
  (size, look) = (each(windows), each(Look.all))
  var rig = Rig.new(size)
  (keys, sign) = each(("\r", hurry), ("5\rzx", hurry), ("5\rzx{overload}", held))
  _ = rig.press(keys)
  before = rig.screen(look).lines().map(row => "{row}")
  _ = rig.press("f")
  expect rig.screen(look).contains(sign)
  for number, row in rig.screen(look).lines() {
    (start, rest) = row.cut_text(" {sign} ")
    was = before[number]
    if rest is some(end) {
      expect was.starts_with(start) and was.ends_with(end)
      expect was[start.size..was.size - end.size].chars.all(glyph => glyph is '~' | '-' | '▀')
    } else {
      expect row == was
    }
  }

  rig.check_line(size, look)
}

table Press | keys: Str {
  hurry     | "f"
  pause     | "p"
  enter     | "\r"
  day       | "3"
  gates     | "zx"
  strain    | overload
  back      | "aa"
}

type Beats = Int where 0 <= it <= 40
type Presses = List<(Press, Beats)> where it.size <= 12

test "the screen says so exactly when the game is running fast, whatever is pressed" (
  seed: Int,
  presses: Presses,
) {
  var rig = Rig.new(seed: seed)
  _ = rig.press("\rf")
  for (press, beats) in presses {
    var shown = rig.press(press.keys)
    for _ in 0..beats {
      (was_said, before) = (shown.contains(hurry), rig.app.game.ticks)
      shown = rig.wait(1)
      taken = rig.app.game.ticks - before
      if not was_said {
        expect taken <= 1
      } else if shown.contains(hurry) {
        expect taken == 4
      } else {
        expect 1 <= taken <= 4 and (shown.contains(alarm) or rig.app.phase is :over)
      }
    }
  }
}

test "the terminal has to confirm a warning that a fast beat brings just as a key ends another" {
  var rig = Rig.new()

  // The wagon takes the line outside at 6.6 s, and the cart does so sooner if it drives toward it.
  expect rig.play([(0s, "2\rzf"), (6500ms, "a")]).contains(alarm)
  expect Link.note_warning.calls.size == 1

  // A beat and a key that are due together are separate events, and the beat goes first.
  rig.session.send_keys("d")
  expect rig.wait(1).contains(hurry) and rig.app.game.time() == 6550ms
  expect rig.wait(1).contains(alarm) and rig.app.game.time() == 6600ms
  expect Link.note_warning.calls.size == 2
}
