// Keeps the bests in a file under the player's home folder, which other copies may be using too.
import cores
import io
import json { Json }
import settings
import tasks
import ./bests { Bests, Found }
import ./game
import ./market { Day }
import ./traffic { Tonnes }

// The screen stands still during a load or a save. So each gives up on a disk that doesn't answer,
// or on another copy that was stopped in the middle of its own save.
const max_wait = 4s

// Each best has a line of its own, since damage costs every best on its line.
type Entry = endless(Tonnage) | market(Win)
data Tonnage { tonnes: Tonnes }
data Win { day: Day, tenths: Int }

Entry is Json {
  tag = :member("game")
  is_saved = true
}

// A time that's too short would be a best that nobody could ever beat.
fn is_possible(win: Win) -> Bool {
  least_ms = (game.tick_length * market.fewest_ticks(win.day)).ms()
  least_ms / 100 <= win.tenths <= market.sundown(win.day).ms() / 100
}

fn decode_line(line: [u8]) -> Bests? {
  entry = json.decode_saved<Entry>(line) catch _ { return none }
  var one = Bests {}
  match entry {
    :endless(best) => one.tonnes = best.tonnes
    :market(win) if is_possible(win) => one.tenths[win.day - 1] = win.tenths
    :market(_) => return none
  }

  one
}

fn decode(contents: [u8]) -> Found {
  var found = Found {}
  for line in contents.trim_end().split('\n') {
    match decode_line(line) {
      some(one) => found.bests = found.bests.merged(one)
      none => found.is_whole = false
    }
  }

  found
}

fn encode(records: Bests) -> List<u8> {
  var entries = List<Entry>()
  if Tonnes.of(records.tonnes) is some(tonnes) { entries.push(:endless(Tonnage { tonnes })) }
  for day in 1..=market.last_day {
    if records.time(day) is some(tenths) { entries.push(:market(Win { day, tenths })) }
  }

  entries.map(entry => json.encode(entry) + "\n").join("").into_bytes()
}

fn folder() -> Path {
  settings.path("HOME/.local/state/hold-the-arch-up")
    else fail settings.invalid("HOME", "it isn't set")
}

fn read(place: Path) -> Found {
  decode(io.read("{place}/bests.jsonl")) catch io.Error { reason: :missing, .. } { Found {} }
}

// Returns the bests that the file had before.
fn merge_into(place: Path, records: Bests) -> Bests {
  var before = Bests {}
  io.make_folders(place)
  io.update("{place}/bests.jsonl", contents => {
    before = decode(contents else []).bests
    encode(before.merged(records))
  })

  before
}

pub fn load() -> Found {
  tasks.limit_waits(max_wait, () => {
    place = folder()
    cores.without_blocking(() => read(place))
  }) catch _ {
    Found { is_whole: false }
  }
}

// Saves each of these bests that's better than the file's. Returns those that the file had before,
// or none if it couldn't be read or saved. A signal to stop doesn't cut it short.
pub fn save(records: Bests) -> Bests? {
  as_cleanup(() => tasks.limit_waits(max_wait, () => {
    place = folder()
    cores.without_blocking(() => merge_into(place, records))
  })) catch _ {
    none
  }
}
