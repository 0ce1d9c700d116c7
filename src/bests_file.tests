import sim
import system { FakeDisk, FakeEnv }
import tasks
import ./helpers { bests_path, env_with_home }

with Env = env_with_home(), Fs, Disk, FileInfo, FileControl = FakeDisk.new()

fn time_for(day: Day, tenths: Int) -> Bests {
  var records = Bests {}
  records.tenths[day - 1] = tenths
  records
}

test "with no file there are no bests, and nothing is wrong" { expect load() == Found {} }

test "the file has a line for each best" {
  expect save(Bests { ..time_for(3, 345), tonnes: 57 }) == Bests {}
  expect io.read_text(bests_path)
    == `{"game":"endless","tonnes":57}` + "\n" + `{"game":"market","day":3,"tenths":345}` + "\n"
}

// Any day can be won in this many tenths of a second.
type Tenths = Int where 405 <= it <= 500

test "the file keeps the best of all that was ever saved" (saves: List<(u16, Day, Tenths)>) {
  var expected = Bests {}
  for (tonnes, day, tenths) in saves {
    expect save(Bests { ..time_for(day, tenths), tonnes }) == expected
    if tonnes > expected.tonnes { expected.tonnes = tonnes }
    if tenths < (expected.time(day) else 999) { expected.tenths[day - 1] = tenths }
    expect load() == Found { bests: expected }
  }
}

test "just the times that a day can be won in are believed" {
  (day, least, most) =
    each((1, 285, 600), (2, 345, 600), (3, 345, 500), (4, 405, 600), (5, 405, 700))
  tenths = each(Int.min_value(), 0, least - 1, least, most, most + 1, Int.max_value())
  Fs.files[bests_path] = encode(time_for(day, tenths))
  expect load()
    == if least <= tenths <= most {
      Found { bests: time_for(day, tenths) }
    } else {
      Found { is_whole: false }
    }
}

test "junk counts as no bests, and the next save replaces it" (junk: List<u8>) {
  Fs.files[bests_path] = junk
  expect load() == Found { is_whole: false }
  expect save(time_for(3, 345)) == Bests {} and load() == Found { bests: time_for(3, 345) }
}

test "a damaged best doesn't cost the others" {
  damaged = each(
    `{"game":"market","day":1,"tenths":30`,
    `{"game":"market","day":6,"tenths":450}`,
    `{"game":"endless","tonnes":-4}`,
    "\x00\x00",
  )

  Fs.files[bests_path] = concat([encode(time_for(2, 400)), damaged, "\n", encode(time_for(3, 345))])
  kept = time_for(2, 400).merged(time_for(3, 345))
  expect load() == Found { bests: kept, is_whole: false }
  expect save(Bests { tonnes: 9 }) == kept
  expect load() == Found { bests: Bests { ..kept, tonnes: 9 } }
}

test "a file that can't be read is left as it is" {
  _ = save(time_for(3, 345))
  Fs.denied = [bests_path]
  expect load() == Found { is_whole: false } and save(time_for(1, 300)) is none
  Fs.denied = []
  expect load() == Found { bests: time_for(3, 345) }
}

test "with no home folder, nothing can be read or saved" with Env = FakeEnv.new() {
  expect load() == Found { is_whole: false } and save(time_for(1, 300)) is none
}

test "a power cut at any point of a save loses no best" {
  _ = save(time_for(3, 345))
  Disk.power_loss_after = each(0..16)
  is_saved = save(time_for(1, 300)) is not none
  Disk.restart(each(0..10))
  found = load()
  expect found.is_whole and found.bests.time(3) == 345
  expect found.bests.time(1) == 300 or (not is_saved and found.bests.time(1) is none)
}

test "saves at the same time lose no best, whatever fails" {
  _ = save(time_for(3, 400))
  mine = [time_for(3, 345), time_for(3, 355), time_for(1, 300), Bests { tonnes: 57 }]
  outcomes = simulate(() => tasks.map(mine, records => save(records)))
  found = load()
  expect found.is_whole and not found.bests.is_beaten_by(time_for(3, 400))
  for i, outcome in outcomes {
    if outcome is not none { expect not found.bests.is_beaten_by(mine[i]) }
  }
}
