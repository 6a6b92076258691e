import system { FakeDisk }

const opened = "+---+\n| o |\n+---+\n"
const changed = "+---+\n| O |\n+---+\n"
const changed_again = "+---+\n|[O]|\n+---+\n"

fn disk_with_a_level() -> FakeDisk {
  var disk = FakeDisk.new()
  disk.files["mine"] = copy opened.bytes
  disk
}

with Fs, Disk, FileInfo, FileControl = disk_with_a_level()

test "after a save that may have failed, the next one leaves exactly its own level" {
  var file = LevelFile.open("mine", drawing.parse(opened))
  simulate(() => file.save(drawing.parse(changed)) catch _ {})

  last = drawing.parse(each(opened, changed, changed_again))
  file.save(last)
  expect read("mine") == last
}

test "a save that fails once the file is in place is undone by saving the old level" {
  var file = LevelFile.open("mine", drawing.parse(opened))
  faults = "lost_request(Disk.sync_yielding, 2), errors(Disk.sync, 1, failed(full))"
  simulate(replay: faults, () => expect file.save(drawing.parse(changed)) fails FileError { .. })
  expect Fs.files["mine"] == changed.bytes

  file.save(drawing.parse(opened))
  expect Fs.files["mine"] == opened.bytes
}

test "a failed save is no excuse to overwrite somebody else's change" {
  var file = LevelFile.open("mine", drawing.parse(opened))
  simulate(() => file.save(drawing.parse(changed)) catch _ {})

  theirs = "+---+\n|( )|\n+---+\n"
  io.save("mine", theirs)
  expect file.save(drawing.parse(changed_again)) fails FileError { .. }
  expect Fs.files["mine"] == theirs.bytes
}
