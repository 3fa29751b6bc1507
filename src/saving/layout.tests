import system { FakeDisk }
import ./own_file { OwnFile, begun, saved_text }

with Fs, Disk, FileInfo, FileControl = FakeDisk.new()

test "a save holds the last body that was written, and takes no more room" (
  bodies: List<List<u8>>,
) {
  var save = begun("first")
  for body in bodies {
    save.write(body)
    expect read_contents(io.open("S")).body == body and io.read("S").size == header_size + body.size
  }
}

test "a save that's cut anywhere is refused" {
  own_file.create("S", "the body")
  whole = io.read("S")
  for size in 0..whole.size {
    io.save("S", whole[..size])
    if size == 0 {
      expect OwnFile.open("S") fails Problem.empty
    } else {
      expect OwnFile.open("S") fails Problem.cut_short
    }
  }
}

test "a save with any one bit changed is refused" {
  own_file.create("S", "the body")
  whole = io.read("S")
  for at in 0..whole.size {
    for bit in 0..8 {
      var changed = copy whole
      changed[at] ^= u8(1 << bit)
      io.save("S", changed)
      expect OwnFile.open("S") fails Problem.not_a_save | Problem.cut_short | Problem.damaged
    }
  }
}

test "a full disk leaves the save as it was, and it's written once there's room" {
  var save = begun("one")
  before = io.read("S")
  Fs.free_bytes = 2
  expect save.write("a longer one") fails io.Error { reason: :full, .. }
  expect io.read("S") == before
  Fs.free_bytes = 1000
  save.write("a longer one")
  expect saved_text() == "a longer one"
}

test "whichever change to the disk fails, the save is the old or the new, and the next try works" {
  var save = begun("the old body")
  body = each("new", "a new body that's longer")
  Fs.failing_changes = [each(0..9)]
  expect save.write(body) fails io.Error { .. }
  expect saved_text() == "the old body" or saved_text() == body
  save.write("the next")
  expect saved_text() == "the next"
}

test "a power cut at any point leaves the old save or the new" {
  var save = begun("the old body")
  body = each("new", "a new body that's longer")
  Disk.power_loss_after = each(0..10)
  save.write(body) catch _ {}
  _ = take save
  Disk.restart(each(0..10))
  expect saved_text() == "the old body" or saved_text() == body
}

test "a save that works after a failed one survives a power cut" {
  var save = begun("the old body")
  Fs.failing_changes = [each(0..9)]
  expect save.write("a".repeat(9000)) fails io.Error { .. }
  save.write("b".repeat(9000))
  _ = take save
  Disk.restart(each(0..4))
  expect saved_text() == "b".repeat(9000)
}
