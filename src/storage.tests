import system { FakeDisk }

with Fs, Disk, FileInfo, FileControl = FakeDisk.new()

test "a power cut during a save leaves the old record or the new one" {
  var before = Family {}
  before.add("Ada", :child)
  var after = copy before
  after.add("Uncle", :champion)
  io.make_folders("data")
  save("data", before)

  Disk.power_loss_after = each(0..10)
  var is_saved = true
  save("data", after) catch _ { is_saved = false }
  Disk.restart(each(0..10))
  expect load("data") == after or (not is_saved and load("data") == before)
}

test "the players come back in their order" (family: Family) {
  io.make_folders("data")
  save("data", family)
  expect load("data") == family and load("data").players.keys() == family.players.keys()
}
