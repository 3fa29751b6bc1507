import file_details
import system { FakeDisk }
import ./layout
import ./own_file { OwnFile, begun }

with Fs, Disk, FileInfo, FileControl = FakeDisk.new()

test "a save is kept from other games, under any name, until it's closed" {
  var save = begun("one")
  file_details.make_symlink("S", "link")
  save.write("two")
  expect OwnFile.open("S") fails Problem.in_use
  expect OwnFile.open("link") fails Problem.in_use
  _ = take save
  expect OwnFile.open("link").body == "two".bytes
}

test "a save that can be read opens, in one game at a time, and is written once it can be" {
  io.make_folders("d")
  own_file.create("d/S", "one")
  file_details.chmod("d", each(0o755, 0o555))
  file_details.chmod("d/S", each(0o400, 0o444, 0o555, 0o644))
  var save = OwnFile.open("d/S")
  expect save.body == "one".bytes

  for mode in [0o444, 0o644, 0o400, 0o600] {
    file_details.chmod("d/S", mode)
    expect OwnFile.open("d/S") fails Problem.in_use
    if mode >= 0o600 {
      save.write("{mode}")
      expect layout.read_contents(io.open("d/S")).body == "{mode}".bytes
    } else {
      expect save.write("{mode}") fails io.Error { reason: :denied, .. }
    }
  }
}

test "a save opens on a disk that's read-only, or has no locks" {
  own_file.create("S", "one")
  match each(1, 2, 3) {
    1 => Disk.open.answer_next(:failed(:read_only))
    2 => Fs.has_flock = false
    else => {
      // A network disk won't give a lock of its own to a game that may only read.
      file_details.chmod("S", 0o444)
      FileControl.flock.answer_next(:failed(:other))
    }
  }

  expect OwnFile.open("S").body == "one".bytes
}
