// What generated tests draw from: how slow the connection is, and what befalls the player.
//
// Times are in steps, which are hundredths of a second.
import ./connection { Remote, step }

// A round trip that's too short to bring on the pause for the terminal.
pub type Latency = Int where 0 <= it <= 190

// One that's within the second that leaving waits for.
pub type ShortLatency = Int where 0 <= it <= 95

// One that's too short to slow the game.
pub type FastLatency = Int where 0 <= it <= 45

pub type FreezeLength = Int where 0 <= it <= 600

// All that can befall a player. A test narrows it to the cases that its rule is about.
pub type Event =
  | resize
  | redraw
  | drive
  | drop
  | pause
  | enter
  | suspend
  | lose_answer
  | freeze(FreezeLength)

// The terminal shows nothing meanwhile, so this works at a frozen screen too.
pub fn undergo(edit player: Remote, event: Event) {
  match event {
    :resize => player.program.resize(80, 24)
    :redraw => player.program.type_text("\x0c")
    :drive => player.program.type_text("a")
    :drop => player.program.type_text("s")
    :pause => player.program.type_text("p")
    :enter => player.program.type_text("\r")
    :suspend => {
      player.program.type_text("\x1a")
      player.freeze(1100ms)  // The program waits a second for answers before it stops.
      player.program.signal(:cont)
    }
    :lose_answer => player.answers_to_lose += 1
    :freeze(length) => player.freeze(step * length)
  }
}

pub data Outage { after: u8, length: FreezeLength }
pub type Outages = List<Outage> where 1 <= it.size <= 3

pub fn undergo_outages(edit player: Remote, outages: Outages) {
  for outage in outages {
    player.watch(step * Int(outage.after))
    player.freeze(step * outage.length)
  }
}
