import system { FakeDisk }

with Fs, Disk, FileInfo, FileControl = FakeDisk.new()

fn opened() -> SaveFile {
  io.make_private_folders("swapper")
  SaveFile { folder: "swapper", path: "swapper/save.json" }
}

fn after_waits(count: Size) -> Descent {
  var game = Descent.new(1)
  for _ in 0..count {
    game.act(:wait) catch _ { panic("waiting was refused") }
  }

  game
}

test "a power cut while saving leaves the old game or the new one" {
  (earlier, later) = (after_waits(0), after_waits(1))
  var file = opened()
  file.store(Saved.new(earlier))

  Disk.power_loss_after = each(0..12)
  file.store(Saved.new(later)) catch _ {}
  Disk.restart(each(0..4))
  loaded = file.load()
  expect loaded == :game(earlier) or loaded == :game(later)
}

test "a save that failed, however far it got, isn't taken for someone else's" {
  var file = opened()
  file.store(Saved.new(after_waits(0)))
  for waits in 1..=2 {
    Fs.failing_changes = [Fs.changes_tried + each(0..8)]
    file.store(Saved.new(after_waits(waits))) catch io.Error(_) {}
  }

  Fs.failing_changes = []
  file.store(Saved.new(after_waits(3)))
  expect file.load() == :game(after_waits(3))
}

test "a folder, or a file that can't be read, is left alone like any other save" {
  var file = opened()
  if each(false, true) {
    io.make_folders(file.path)
  } else {
    io.save(file.path, "secret")
    Fs.read.answer_next(:failed(:denied))
  }

  expect file.store(Saved.new(after_waits(0))) fails Displaced {}
}
