import system { FakeDisk }
import ./games { waited }

with Fs, Disk, FileInfo, FileControl = FakeDisk.new()

fn opened() -> SaveFile {
  io.make_private_folders("swapper")
  SaveFile { folder: "swapper", path: "swapper/save.json" }
}

test "a power cut while saving leaves the old game or the new one" {
  (earlier, later) = (waited(1, 1, 0), waited(1, 1, 1))
  var file = opened()
  file.store(Saved.new(earlier))

  Disk.power_loss_after = each(0..12)
  file.store(Saved.new(later)) catch _ {}
  Disk.restart(each(0..4))
  loaded = file.load()
  expect loaded == :game(earlier) or loaded == :game(later)
}

test "a save that failed, however far it got, isn't taken for someone else's" {
  var file = opened()
  file.store(Saved.new(waited(1, 1, 0)))
  for moves in 1..=2 {
    Fs.failing_changes = [Fs.changes_tried + each(0..8)]
    file.store(Saved.new(waited(1, 1, moves))) catch io.Error(_) {}
  }

  Fs.failing_changes = []
  file.store(Saved.new(waited(1, 1, 3)))
  expect file.load() == :game(waited(1, 1, 3))
}

test "a folder, or a file that can't be read, is left alone like any other save" {
  var file = opened()
  if each(false, true) {
    io.make_folders(file.path)
  } else {
    io.save(file.path, "secret")
    Fs.read.answer_next(:failed(:denied))
  }

  expect file.store(Saved.new(waited(1, 1, 0))) fails Displaced {}
}
