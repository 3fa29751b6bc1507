import file_details
import system { FakeDisk }
import ../meddling

with Fs, Disk, FileInfo, FileControl = FakeDisk.new()

fn begun(body: Str) -> OwnFile {
  create("S", body)
  OwnFile.open("S")
}

// What the next game would find, were this one killed now.
fn saved_text() -> Text { read_contents(io.open("S")).body.utf8_lossy() }

test "a save holds the last body that was written, and takes no more room" (
  bodies: List<List<u8>>,
) {
  var save = begun("first")
  for body in bodies {
    save.write("S", body)
    expect read_contents(io.open("S")).body == body and io.read("S").size == header_size + body.size
  }
}

test "creating a save leaves a file that's already there" {
  io.save("S", "hello")
  create("S", "new")
  expect io.read_text("S") == "hello"
  expect OwnFile.open("S") fails Problem.not_a_save
}

test "a save that's cut anywhere is refused" {
  create("S", "the body")
  whole = io.read("S")
  for size in 0..whole.size {
    io.save("S", whole[..size])
    if size == 0 {
      expect OwnFile.open("S") fails Problem.empty
    } else {
      expect OwnFile.open("S") fails Problem.cut_short
    }
  }
}

test "a save with any one bit changed is refused" {
  create("S", "the body")
  whole = io.read("S")
  for at in 0..whole.size {
    for bit in 0..8 {
      var changed = copy whole
      changed[at] ^= u8(1 << bit)
      io.save("S", changed)
      expect OwnFile.open("S") fails Problem.not_a_save | Problem.cut_short | Problem.damaged
    }
  }
}

test "a save is kept from other games, under any name, until it's closed" {
  var save = begun("one")
  file_details.make_symlink("S", "link")
  save.write("S", "two")
  expect OwnFile.open("S") fails Problem.in_use
  expect OwnFile.open("link") fails Problem.in_use
  _ = take save
  expect OwnFile.open("link").body == "two".bytes
}

test "a save that's removed, or swapped for a copy of itself, is written and locked again" {
  var save = begun("one")
  if each(true, false) { io.remove("S") } else { io.save("S", io.read("S")) }
  save.write("S", "two")
  expect saved_text() == "two"
  expect OwnFile.open("S") fails Problem.in_use
}

test "a file that takes the save's place during play is left alone" {
  var save = begun("one")
  match each(1, 2, 3) {
    1 => io.save("S", "hello")
    2 => io.open_to_write("S").write_at(0, "hello")
    else => {
      io.remove("S")
      create("S", "another game's")
    }
  }

  before = io.read("S")
  expect save.write("S", "two") fails Problem.not_a_save | Problem.replaced
  expect io.read("S") == before
}

test "a full disk leaves the save as it was, and it's written once there's room" {
  var save = begun("one")
  before = io.read("S")
  Fs.free_bytes = 2
  expect save.write("S", "a longer one") fails io.Error { reason: :full, .. }
  expect io.read("S") == before
  Fs.free_bytes = 1000
  save.write("S", "a longer one")
  expect saved_text() == "a longer one"
}

test "whichever change to the disk fails, the save is the old or the new, and the next try works" {
  var save = begun("the old body")
  body = each("new", "a new body that's longer")
  Fs.failing_changes = [each(0..9)]
  expect save.write("S", body) fails io.Error { .. }
  expect saved_text() == "the old body" or saved_text() == body
  save.write("S", "the next")
  expect saved_text() == "the next"
}

test "a power cut at any point leaves the old save or the new" {
  var save = begun("the old body")
  body = each("new", "a new body that's longer")
  Disk.power_loss_after = each(0..10)
  save.write("S", body) catch _ {}
  _ = take save
  Disk.restart(each(0..10))
  expect saved_text() == "the old body" or saved_text() == body
}

test "a save that works after a failed one survives a power cut" {
  var save = begun("the old body")
  Fs.failing_changes = [each(0..9)]
  expect save.write("S", "a".repeat(9000)) fails io.Error { .. }
  save.write("S", "b".repeat(9000))
  _ = take save
  Disk.restart(each(0..4))
  expect saved_text() == "b".repeat(9000)
}

// There are few, so that the game and the player often pick the same. Two have one size.
table Sample | body: Str {
  one        | "one"
  two        | "two"
  short      | "3"
  long       | "a longer fourth"
}

type Means = cp | mv

// Returns the bytes that it put there.
fn put_save(body: Str, means: Means) -> List<u8> {
  io.remove("B")
  create("B", body)
  whole = io.read("B")
  match means {
    :cp => meddling.copy_over("S", whole)
    :mv => io.rename("B", "S")
  }

  whole
}

type FewCalls = Int where 0 <= it <= 40

type Step =
  | write(Sample)
  // One call to the disk fails, after this many have worked.
  | write_failing(Sample, FewCalls)
  | put(Sample, Means)
  | remove

// Takes the steps, beside a plain account of whose file it is.
fn check_ownership(steps: [Step]) {
  var save = begun("one"), last_saved = Sample.one
  var foreign: List<u8>? = none
  for step in steps {
    match step {
      :write(sample) | :write_failing(sample, _) => {
        if step is :write_failing(_, calls) { Fs.failing_calls = [calls] }
        has_worked = {
          save.write("S", sample.body)
          true
        } catch _ {
          false
        }

        Fs.failing_calls = []
        if foreign is some(whole) { expect not has_worked and io.read("S") == whole }
        if foreign is none and step is :write(_) { expect has_worked }
        if has_worked {
          expect saved_text() == sample.body
          last_saved = sample
        }
      }
      :put(sample, means) => {
        // A file that's filled with what it already holds hasn't changed hands.
        is_same = means is :cp and io.exists("S") and saved_text() == sample.body
        whole = put_save(sample.body, means)
        is_own = sample == last_saved or (is_same and foreign is none)
        foreign = if is_own { none } else { whole }
      }
      :remove => {
        io.remove("S")
        foreign = none
      }
    }
  }
}

test "the game writes over a save exactly when it's its own" (steps: List<Step>) {
  check_ownership(steps)
}

test "wherever a save fails, the game still knows what's put there afterward" {
  check_ownership([
    each(Step.write(:short), Step.remove),
    :write_failing(:two, each(0..=40)),
    :put(each(Sample.all), each(Means.all)),
    :write(:long),
  ])
}

test "wherever two saves fail in a row, the game still knows its own" {
  check_ownership([
    :write_failing(:long, each(0..=25)),
    :write_failing(:short, each(0..=25)),
    each(Step.write(:two), Step.put(:long, :cp)),
    :write(:two),
  ])
}

test "a save that can be read opens, in one game at a time, and is written once it can be" {
  io.make_folders("d")
  create("d/S", "one")
  file_details.chmod("d", each(0o755, 0o555))
  file_details.chmod("d/S", each(0o400, 0o444, 0o555, 0o644))
  var save = OwnFile.open("d/S")
  expect save.body == "one".bytes

  for mode in [0o444, 0o644, 0o400, 0o600] {
    file_details.chmod("d/S", mode)
    expect OwnFile.open("d/S") fails Problem.in_use
    if mode >= 0o600 {
      save.write("d/S", "{mode}")
      expect read_contents(io.open("d/S")).body == "{mode}".bytes
    } else {
      expect save.write("d/S", "{mode}") fails io.Error { reason: :denied, .. }
    }
  }
}

test "a save opens on a disk that's read-only, or has no locks" {
  create("S", "one")
  match each(1, 2, 3) {
    1 => Disk.open.answer_next(:failed(:read_only))
    2 => Fs.has_flock = false
    else => {
      // A network disk won't give a lock of its own to a game that may only read.
      file_details.chmod("S", 0o444)
      FileControl.flock.answer_next(:failed(:other))
    }
  }

  expect OwnFile.open("S").body == "one".bytes
}

// If such a file is only dropped, the runtime prints a line that's meant for a programmer.
test "a file whose sync has failed is closed" {
  var save = begun("one")
  Fs.syncs_before_failure = each(0..4)
  for _ in 0..2 {
    closed = Disk.close.calls.size
    expect save.write("S", "two") fails io.Error { .. }
    expect Disk.close.calls.size == closed + 1
  }
}
