import system { FakeDisk }
import ../meddling

with Fs, Disk, FileInfo, FileControl = FakeDisk.new()

pub fn begun(body: Str) -> OwnFile {
  create("S", body)
  OwnFile.open("S")
}

// What the next game would find, were this one killed now.
pub fn saved_text() -> Text { layout.read_contents(io.open("S")).body.utf8_lossy() }

test "creating a save leaves a file that's already there" {
  io.save("S", "hello")
  create("S", "new")
  expect io.read_text("S") == "hello"
  expect OwnFile.open("S") fails Problem.not_a_save
}

test "a save that's removed, or swapped for a copy of itself, is written and locked again" {
  var save = begun("one")
  if each(true, false) { io.remove("S") } else { io.save("S", io.read("S")) }
  save.write("two")
  expect saved_text() == "two"
  expect OwnFile.open("S") fails Problem.in_use
}

test "a file that takes the save's place during play is left alone" {
  var save = begun("one")
  match each(1, 2, 3) {
    1 => io.save("S", "hello")
    2 => io.open_to_write("S").write_at(0, "hello")
    else => {
      io.remove("S")
      create("S", "another game's")
    }
  }

  before = io.read("S")
  expect save.write("two") fails Problem.not_a_save | Problem.replaced
  expect io.read("S") == before
}

// There are few, so that the game and the player often pick the same. Two have one size.
table Sample | body: Str {
  one        | "one"
  two        | "two"
  short      | "3"
  long       | "a longer fourth"
}

type Means = cp | mv

// Returns the bytes that it put there.
fn put_save(body: Str, means: Means) -> List<u8> {
  io.remove("B")
  create("B", body)
  whole = io.read("B")
  match means {
    :cp => meddling.copy_over("S", whole)
    :mv => io.rename("B", "S")
  }

  whole
}

type FewCalls = Int where 0 <= it <= 40

type Step =
  | write(Sample)
  // One call to the disk fails, after this many have worked.
  | write_failing(Sample, FewCalls)
  | put(Sample, Means)
  | remove

// Takes the steps, beside a plain account of whose file it is.
fn check_ownership(steps: [Step]) {
  var save = begun("one"), last_saved = Sample.one
  var foreign: List<u8>? = none
  for step in steps {
    match step {
      :write(sample) | :write_failing(sample, _) => {
        if step is :write_failing(_, calls) { Fs.failing_calls = [calls] }
        has_worked = {
          save.write(sample.body)
          true
        } catch _ {
          false
        }

        Fs.failing_calls = []
        if foreign is some(whole) { expect not has_worked and io.read("S") == whole }
        if foreign is none and step is :write(_) { expect has_worked }
        if has_worked {
          expect saved_text() == sample.body
          last_saved = sample
        }
      }
      :put(sample, means) => {
        // A file that's filled with what it already holds hasn't changed hands.
        is_same = means is :cp and io.exists("S") and saved_text() == sample.body
        whole = put_save(sample.body, means)
        is_own = sample == last_saved or (is_same and foreign is none)
        foreign = if is_own { none } else { whole }
      }
      :remove => {
        io.remove("S")
        foreign = none
      }
    }
  }
}

test "the game writes over a save exactly when it's its own" (steps: List<Step>) {
  check_ownership(steps)
}

test "wherever a save fails, the game still knows what's put there afterward" {
  check_ownership([
    each(Step.write(:short), Step.remove),
    :write_failing(:two, each(0..=40)),
    :put(each(Sample.all), each(Means.all)),
    :write(:long),
  ])
}

test "wherever two saves fail in a row, the game still knows its own" {
  check_ownership([
    :write_failing(:long, each(0..=25)),
    :write_failing(:short, each(0..=25)),
    each(Step.write(:two), Step.put(:long, :cp)),
    :write(:two),
  ])
}

// If such a file is only dropped, the runtime prints a line that's meant for a programmer.
test "a file whose sync has failed is closed" {
  var save = begun("one")
  Fs.syncs_before_failure = each(0..4)
  for _ in 0..2 {
    closed = Disk.close.calls.size
    expect save.write("two") fails io.Error { .. }
    expect Disk.close.calls.size == closed + 1
  }
}
