import system { FakeDisk }

const opened = "+---+\n| o |\n+---+\n"
const changed = "+---+\n| O |\n+---+\n"
const changed_again = "+---+\n|[O]|\n+---+\n"

fn disk_with_a_level() -> FakeDisk {
  var disk = FakeDisk.new()
  disk.files["mine"] = copy opened.bytes
  disk
}

with Fs, Disk, FileInfo, FileControl = disk_with_a_level()

test "after a save that may have failed, the next one leaves exactly its own level" {
  var file = LevelFile.open("mine", drawing.parse(opened))
  simulate(() => file.save(drawing.parse(changed)) catch _ {})

  last = drawing.parse(each(opened, changed, changed_again))
  file.save(last)
  expect read("mine") == last
}

test "a save that fails once the file is in place is undone by saving the old level" {
  var file = LevelFile.open("mine", drawing.parse(opened))
  faults = "lost_request(Disk.sync_yielding, 2), errors(Disk.sync, 1, failed(full))"
  simulate(replay: faults, () => expect file.save(drawing.parse(changed)) fails FileError { .. })
  expect Fs.files["mine"] == changed.bytes

  file.save(drawing.parse(opened))
  expect Fs.files["mine"] == opened.bytes
}

test "a failed save is no excuse to overwrite somebody else's change" {
  var file = LevelFile.open("mine", drawing.parse(opened))
  simulate(() => file.save(drawing.parse(changed)) catch _ {})

  theirs = "+---+\n|( )|\n+---+\n"
  io.save("mine", theirs)
  expect file.save(drawing.parse(changed_again)) fails FileError { .. }
  expect Fs.files["mine"] == theirs.bytes
}

// What can happen in a folder that two makers share.
type Event = saves(Maker, Sample) | replaced_by(Sample) | removed
type Maker = Int where 0 <= it < 2
type Sample = Int where 0 <= it < samples.size

const samples = [opened, changed, changed_again]

test "a save only succeeds if a friend would now get that level" (events: List<Event>) {
  var files = List.filled(2, LevelFile.open("mine", drawing.parse(opened)))
  var is_undisturbed = [true, true]
  for event in events.first_items(12) {
    before = copy Fs.files.get("mine")
    match event {
      :saves(maker, sample) => {
        level = drawing.parse(samples[sample])
        files[maker].save(level) catch _ {
          // It may only be refused because of somebody else, whose change it leaves alone.
          expect not is_undisturbed[maker] and Fs.files.get("mine") == before
          continue
        }

        expect read("mine") == level
        is_undisturbed[maker] = true
        if Fs.files.get("mine") != before { is_undisturbed[1 - maker] = false }
      }
      :replaced_by(sample) => {
        io.save("mine", samples[sample])
        is_undisturbed = [false, false]
      }
      :removed => {
        io.remove("mine")
        is_undisturbed = [false, false]
      }
    }
  }
}

test "a level that hasn't changed isn't written" {
  var missing = LevelFile.open("new", drawing.parse(opened))
  missing.save(missing.level)
  expect not Fs.files.has("new")

  // Somebody who only changes the line endings hasn't changed the level.
  var file = LevelFile.open("mine", drawing.parse(opened))
  respelled = opened.replace("\n", "\r\n")
  io.save("mine", respelled)
  file.save(file.level)
  expect Fs.files["mine"] == respelled.bytes
}
