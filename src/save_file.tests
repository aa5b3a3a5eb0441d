import system { FakeDisk }

with Fs, Disk, FileInfo, FileControl = FakeDisk.new()

test "a save is in use, by any name, until its game lets go" {
  file_details.make_symlink("save", "link")
  var first = SaveFile.open("save")
  expect first.contents is none
  expect SaveFile.open("save") fails InUse {}

  first.write("gears")
  expect SaveFile.open("./save") fails InUse {}
  expect SaveFile.open("link") fails InUse {}
  expect SaveFile.open("another").is_locked()

  _ = take first
  expect SaveFile.open("link").contents == "gears".bytes
}

test "a save that can't be read isn't taken for a missing one" {
  io.make_folders("folder")
  expect SaveFile.open("folder") fails io.Error { reason: :is_folder, .. }

  io.save("save", "gears")
  file_details.chmod("save", 0o200)
  expect SaveFile.open("save") fails io.Error { reason: :denied, .. }
}

// Its folder was either missing at first, or has been removed since.
fn file_without_lock() -> SaveFile {
  if each(true, false) { io.make_folders("home") }
  var file = SaveFile.open("home/save")
  io.remove_tree("home")
  expect file.write("mine") fails io.Error { reason: :missing, .. }
  io.make_folders("home")
  file
}

test "a game that has no lock takes it when it can write again" {
  var file = file_without_lock()
  file.write("mine")
  expect io.read_text("home/save") == "mine"
  expect SaveFile.open("home/save") fails InUse {}
}

test "a game that had no lock doesn't overwrite what another game has saved in the meantime" {
  var file = file_without_lock(), other = SaveFile.open("home/save")
  expect file.write("mine") fails io.Error { reason: :busy, .. }
  other.write("theirs")
  _ = take other
  expect file.write("mine") fails io.Error { reason: :changed, .. }
  expect SaveFile.open("home/save").contents == "theirs".bytes
}
