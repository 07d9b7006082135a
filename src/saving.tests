import system { FakeDisk }

test "a power cut while saving leaves the old game or the new one"
    with Fs, Disk, FileInfo, FileControl = FakeDisk.new() {
  earlier = Descent.new(1)
  var later = copy earlier
  later.act(:wait) catch _ { panic("waiting was refused") }
  store("save.json", earlier.saved())

  Disk.power_loss_after = each(0..8)
  store("save.json", later.saved()) catch _ {}
  Disk.restart(each(0..4))
  loaded = load("save.json")
  expect loaded == :game(earlier) or loaded == :game(later)
}
